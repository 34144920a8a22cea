// Draws a member's first days, with W for work and K for a kelly day.
fn first_days(pattern: Pattern, days: Size) -> Text {
  var drawing = ""
  for shift in 0..days {
    drawing.add(match pattern.duty(shift) {
      :working => "W"
      :kelly_day => "K"
      :transition_day => "T"
      :off => "."
    })
  }

  drawing
}

test "a group's first kelly day is that shift of its platoon" {
  expect first_days(Pattern { platoon: :a, group: 1, spacing: 9 }, 30)
    == "K..W..W..W..W..W..W..W..W..K.."
  expect first_days(Pattern { platoon: :b, group: 9, spacing: 9 }, 30)
    == ".W..W..W..W..W..W..W..W..K..W."
  expect first_days(Pattern { platoon: :c, group: 2, spacing: 4 }, 30)
    == "..W..K..W..W..W..K..W..W..W..K"
}
