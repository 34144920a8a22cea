import ./helpers { at, draw_days }
import ./rotation { Group, Platoon }

// The changes' lines count from 2, as they would below a header.
fn career(start: Pattern?, changes: [(Int, Action)]) -> Career {
  var history = History.new("Ann", start)
  for index, (shift, action) in changes { history.add(Change { shift, action, line: index + 2 }) }
  Career.new(history)
}

fn Career.drawn(self, from: Shift, until: Shift) -> Text {
  draw_days(from, until, shift => @duty(shift))
}

test "a change takes effect as its shift begins" {
  expect career(none, [(3, :join(at(:a, 3))), (12, :leave)]).drawn(0, 16) == "...W..K..W......"
  expect career(at(:a, 1), [(0, :move(at(:b, 2)))]).drawn(0, 8) == ".W..K..W"
}

test "a shift that would come under 48 hours after the last is a transition day" {
  expect career(at(:a, 9), [(4, :move(at(:b, 9)))]).drawn(0, 11) == "W..WT..W..W"
  expect career(at(:a, 9), [(4, :move(at(:c, 9)))]).drawn(0, 12) == "W..W.T..W..W"
  expect career(at(:a, 9), [(3, :move(at(:b, 9)))]).drawn(0, 11) == "W...W..W..W"
}

test "rest counts from the last shift that was really worked" {
  twice = career(at(:a, 9), [(4, :move(at(:b, 9))), (5, :move(at(:a, 9)))])
  expect twice.drawn(0, 10) == "W..WT.W..W"
  expect career(at(:a, 2), [(4, :move(at(:b, 9))), (8, :leave)]).drawn(0, 8) == "W..KW..W"
}

test "rest counts across a leave, and across the end of a period" {
  expect career(at(:c, 1), [(27, :leave), (28, :join(at(:b, 5)))]).drawn(26, 32) == "W.T..W"
}

test "a kelly day stays one, however soon it follows a shift" {
  expect career(at(:a, 9), [(4, :move(at(:b, 2)))]).drawn(0, 8) == "W..WK..W"
}

test "a ninth shift in a period is a transition day" {
  ann = career(at(:a, 9), [(61, :move(at(:a, 1)))])
  expect ann.drawn(51, 85) == "K..W..W..W..W..W..W..W..W..T..K..W"
  expect [1, 2, 3].map(period => ann.hours(period)) == [192, 192, 192]
}

test "a transition day for the cap can bring the next period's first shift back" {
  ann = career(at(:c, 9), [(7, :move(at(:c, 2))), (27, :move(at(:a, 5)))])
  expect ann.drawn(20, 31) == "W..W..TW..W"
}

test "a change has to fit what the member is by then" {
  expect career(at(:a, 1), [(5, :join(at(:b, 1)))]) fails :already_member
  expect career(at(:a, 1), [(5, :move(at(:a, 1)))]) fails :same_group
  action = each(Action.leave, :move(at(:a, 1)))
  expect career(none, [(5, action)]) fails :not_member
  expect career(at(:a, 1), [(4, :leave), (5, action)]) fails :not_member
}

test "kelly days may be 27 days apart at a spacing of 9, but not 26" {
  expect career(at(:b, 1), [(2, :move(at(:a, 1)))]) fails TooClose {
    line: 2,
    earlier: 1,
    later: 27,
  }

  expect career(at(:a, 1), [(2, :move(at(:b, 1)))]).duty(28) is :kelly_day
  back_again = career(at(:a, 1), [(1, :leave), (27, :join(at(:a, 1)))])
  expect back_again.duty(0) is :kelly_day and back_again.duty(27) is :kelly_day
}

test "a closer spacing allows closer kelly days" {
  (a1, b1) = (Pattern { ..at(:a, 1), spacing: 2 }, Pattern { ..at(:b, 1), spacing: 2 })
  expect career(b1, [(2, :move(a1))]) fails TooClose { line: 2, earlier: 1, later: 6 }
  expect career(a1, [(2, :move(b1))]).drawn(0, 8) == "K...W..K"
}

test "a kelly day from before a leave, or from several groups ago, still counts" {
  between = each(Action.leave, :move(at(:b, 9)))
  last = if between is :leave { Action.join(at(:c, 5)) } else { :move(at(:c, 5)) }
  expect career(at(:a, 1), [(1, between), (9, last), (20, :leave)]) fails TooClose {
    line: 3,
    earlier: 0,
    later: 14,
  }
}

test "a kelly day that the member never has isn't too close" {
  expect career(at(:a, 1), [(1, :move(at(:a, 3))), (6, :leave)]).drawn(0, 7) == "K..W..."
  expect career(at(:a, 1), [(1, :move(at(:a, 3))), (7, :leave)]) fails TooClose {
    line: 2,
    earlier: 0,
    later: 6,
  }

  expect career(at(:a, 1), [(0, :move(at(:a, 3)))]).drawn(0, 7) == "W..W..K"
}

test "at a spacing of 9, every period has 192 hours" (
  platoon: Platoon,
  group: Group,
  period: Period,
) {
  expect career(at(platoon, group), []).hours(period) == 192
}

test "at a closer spacing, some periods have two kelly days" {
  ann = career(Pattern { platoon: :a, group: 1, spacing: 7 }, [])
  expect [0, 1, 2, 3, 4].map(period => ann.hours(period)) == [168, 192, 192, 168, 192]
}

test "a recall is worked, and leaves the group and the other kelly days as they were" {
  a1 = Pattern { platoon: :a, group: 1, spacing: 2 }
  ann = career(a1, [(6, :recall), (12, :recall)])
  expect ann.drawn(0, 25) == "K..W..W..W..W..W..K..W..K"
  expect ann.history.pattern_on(each(6, 7, 12, 500)) == a1
  expect ann.hours(0) == 144 and ann.shifts_with(0, :kelly_day) == [0, 18, 24]
}

test "a recall has to be on a kelly day of the group that the member is in that day" {
  expect career(at(:a, 1), [(each(1, 2, 3), :recall)]) fails :not_kelly_day
  expect career(at(:a, 1), [(1, :move(at(:b, 1))), (27, :recall)]) fails :not_kelly_day
  expect career(at(:a, 1), [(2, :move(at(:b, 1))), (28, :recall)]).duty(28) is :working
  expect career(none, [(0, :recall)]) fails :not_member
  expect career(at(:a, 1), [(26, :leave), (27, :recall)]) fails :not_member
}

test "after a recall, a change still has to fit the member's group" {
  expect career(at(:a, 1), [(0, :recall), (1, :move(at(:a, 1)))]) fails :same_group
  expect career(at(:a, 1), [(0, :recall), (1, :join(at(:b, 1)))]) fails :already_member
}

test "a recall that would itself be a period's ninth shift is refused" {
  expect career(at(:a, 9), [(24, :recall)]) fails Overworked { line: 2, limit: :cap }
  expect career(none, [(3, :join(at(:a, 9))), (24, :recall)]).hours(0) == 192

  a1 = Pattern { platoon: :a, group: 1, spacing: 8 }
  expect career(a1, [(each(0, 24), :recall)]).hours(0) == 192
  expect career(a1, [(0, :recall), (24, :recall)]) fails Overworked { line: 3, limit: :cap }
}

test "an earlier recall makes the period's ninth shift a transition day" {
  ann = career(at(:a, 1), [(0, :recall)])
  expect ann.drawn(0, 31) == "W..W..W..W..W..W..W..W..T..K..W"
  expect ann.hours(0) == 192
}

test "a recall under 48 hours after a shift is refused" {
  expect career(at(:a, 9), [(1, :move(at(:b, 2))), (4, :recall)]).drawn(0, 5) == "WT..W"
  expect career(at(:c, 9), [(3, :move(at(:b, 2))), (4, :recall)]) fails Overworked {
    line: 3,
    limit: :rest,
  }

  expect career(at(:a, 9), [(4, :move(at(:c, 2))), (5, :recall)]) fails Overworked {
    line: 3,
    limit: :rest,
  }
}

test "a shift under 48 hours after a recall is a transition day" {
  expect career(at(:a, 1), [(0, :recall), (1, :move(at(:b, 9)))]).drawn(0, 5) == "WT..W"
}

test "a recalled day isn't a kelly day, so it isn't too close to one" {
  move = (1, Action.move(at(:a, 3)))
  expect career(at(:a, 1), [(0, :recall), move]).drawn(0, 7) == "W..W..K"
  expect career(at(:a, 1), [move, (6, :recall)]).drawn(0, 7) == "K..W..W"
}
