import ./career { Action, Change, History }

// Makes a roster from the sizes of each platoon's groups, whose number is the spacing.
// Each change has its member's number, its shift and what happens.
fn roster(sizes: [List<Int>], changes: [(Int, Int, Action)] = []) -> List<Career> {
  var members = List<History>()
  for platoon in Platoon.all {
    groups = sizes[Int(platoon)]
    for index, size in groups {
      pattern = Pattern { platoon, group: index + 1, spacing: groups.size }
      for _ in 0..size { members.push(History.new("Member {members.size}", pattern)) }
    }
  }

  for (member, shift, action) in changes { members[member].add(Change { shift, action, line: 2 }) }
  members.map(history => Career.new(history))
}

test "groups may differ by one member" {
  expect Schedule.new(roster([[2, 2, 2], [2, 3, 2], [3, 3, 3]]), 3).careers.size == 22
  expect Schedule.new(roster([[1, 0, 0], [0, 0, 0], [0, 1, 1]]), 3).careers.size == 3
}

test "groups in one platoon may not differ by two" {
  expect Schedule.new(roster([[2, 2, 2], [2, 2, 2], [2, 1, 3]]), 3) fails Uneven {
    shift: 0,
    largest: GroupSize { platoon: :c, group: 3, size: 3 },
    smallest: GroupSize { platoon: :c, group: 2, size: 1 },
  }
}

test "groups in different platoons may not differ by two" {
  expect Schedule.new(roster([[1, 1], [2, 2], [3, 3]]), 2) fails Uneven {
    shift: 0,
    largest: GroupSize { platoon: :c, group: 1, size: 3 },
    smallest: GroupSize { platoon: :a, group: 1, size: 1 },
  }
}

test "an empty group counts too" {
  expect Schedule.new(roster([[2, 2, 2], [2, 2, 0], [2, 2, 2]]), 3) fails Uneven {
    smallest: GroupSize { platoon: :b, group: 3, size: 0 },
    ..,
  }
}

const a2 = Pattern { platoon: :a, group: 2, spacing: 2 }

test "groups are compared on each date, after all of its changes" {
  sizes: List<List<Int>> = [[2, 1], [1, 1], [1, 1]]
  shift = each(0, 40, 2_000_002)
  _ = Schedule.new(roster(sizes, [(2, shift, :leave), (1, shift, :move(a2))]), 2)

  a_day_apart = roster(sizes, [(2, shift, :leave), (1, shift + 1, :leave)])
  expect Schedule.new(a_day_apart, 2) fails Uneven {
    shift: first,
    largest: GroupSize { platoon: :a, group: 1, size: 2 },
    smallest: GroupSize { platoon: :a, group: 2, size: 0 },
  } and first == shift
}

test "only a change on the first shift can mend an uneven roster" {
  sizes: List<List<Int>> = [[2, 0], [1, 1], [1, 1]]
  _ = Schedule.new(roster(sizes, [(1, 0, :move(a2))]), 2)
  expect Schedule.new(roster(sizes, [(1, 1, :leave)]), 2) fails Uneven { shift: 0, .. }
}
