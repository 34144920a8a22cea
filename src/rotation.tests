import ./helpers { draw_days }

fn first_days(pattern: Pattern) -> Text { draw_days(0, 30, shift => pattern.duty(shift)) }

test "a group's first kelly day is that shift of its platoon" {
  expect first_days(Pattern { platoon: :a, group: 1, spacing: 9 })
    == "K..W..W..W..W..W..W..W..W..K.."
  expect first_days(Pattern { platoon: :b, group: 9, spacing: 9 })
    == ".W..W..W..W..W..W..W..W..K..W."
  expect first_days(Pattern { platoon: :c, group: 2, spacing: 4 })
    == "..W..K..W..W..W..K..W..W..W..K"
}
