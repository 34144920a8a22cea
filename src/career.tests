import ./rotation { Group, Platoon }

fn at(platoon: Platoon, group: Group) -> Pattern { Pattern { platoon, group, spacing: 9 } }

// The changes' lines count from 2, as they would below a header.
fn career(start: Pattern?, changes: [(Int, Action)]) -> Career {
  var history = History.new("Ann", start)
  for index, (shift, action) in changes { history.add(Change { shift, action, line: index + 2 }) }
  Career.new(history)
}

// Draws some days, with W for work, K for a kelly day and T for a transition day.
fn Career.drawn(self, from: Shift, until: Shift) -> Text {
  var drawing = ""
  for shift in from..until {
    drawing.add(match @duty(shift) {
      :working => "W"
      :kelly_day => "K"
      :transition_day => "T"
      :off => "."
    })
  }

  drawing
}

test "a change takes effect as its shift begins" {
  expect career(none, [(3, :join(at(:a, 3))), (12, :leave)]).drawn(0, 16) == "...W..K..W......"
  expect career(at(:a, 1), [(0, :move(at(:b, 2)))]).drawn(0, 8) == ".W..K..W"
}

test "a shift that would come under 48 hours after the last is a transition day" {
  expect career(at(:a, 9), [(4, :move(at(:b, 9)))]).drawn(0, 11) == "W..WT..W..W"
  expect career(at(:a, 9), [(4, :move(at(:c, 9)))]).drawn(0, 12) == "W..W.T..W..W"
  expect career(at(:a, 9), [(3, :move(at(:b, 9)))]).drawn(0, 11) == "W...W..W..W"
}

test "rest counts from the last shift that was really worked" {
  twice = career(at(:a, 9), [(4, :move(at(:b, 9))), (5, :move(at(:a, 9)))])
  expect twice.drawn(0, 10) == "W..WT.W..W"
  expect career(at(:a, 2), [(4, :move(at(:b, 9)))]).drawn(0, 8) == "W..KW..W"
}

test "rest counts across a leave, and across the end of a period" {
  expect career(at(:c, 1), [(27, :leave), (28, :join(at(:b, 5)))]).drawn(26, 32) == "W.T..W"
}

test "a kelly day stays one, however soon it follows a shift" {
  expect career(at(:a, 9), [(4, :move(at(:b, 2)))]).drawn(0, 8) == "W..WK..W"
}

test "a ninth shift in a period is a transition day" {
  ann = career(at(:a, 9), [(61, :move(at(:a, 1)))])
  expect ann.drawn(51, 85) == "K..W..W..W..W..W..W..W..W..T..K..W"
  expect [1, 2, 3].map(period => ann.hours(period)) == [192, 192, 192]
}

test "a transition day for the cap can bring the next period's first shift back" {
  ann = career(at(:c, 9), [(7, :move(at(:c, 2))), (27, :move(at(:a, 5)))])
  expect ann.drawn(20, 31) == "W..W..TW..W"
}

test "a change has to fit what the member is by then" {
  expect career(at(:a, 1), [(5, :join(at(:b, 1)))]) fails :already_member
  expect career(at(:a, 1), [(5, :move(at(:a, 1)))]) fails :same_group
  action = each(Action.leave, :move(at(:a, 1)))
  expect career(none, [(5, action)]) fails :not_member
  expect career(at(:a, 1), [(4, :leave), (5, action)]) fails :not_member
}
