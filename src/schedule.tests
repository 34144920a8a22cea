// Makes a roster from the sizes of each platoon's groups, whose number is the spacing.
fn roster(sizes: [List<Int>]) -> List<Member> {
  var members = List<Member>()
  for platoon in Platoon.all {
    groups = sizes[Int(platoon)]
    for index, size in groups {
      pattern = Pattern { platoon, group: index + 1, spacing: groups.size }
      for _ in 0..size {
        members.push(Member { name: "Member {members.size}", pattern })
      }
    }
  }

  members
}

test "groups may differ by one member" {
  expect Schedule.new(roster([[2, 2, 2], [2, 3, 2], [3, 3, 3]]), 3).members.size == 22
  expect Schedule.new(roster([[1, 0, 0], [0, 0, 0], [0, 1, 1]]), 3).members.size == 3
}

test "groups in one platoon may not differ by two" {
  expect Schedule.new(roster([[2, 2, 2], [2, 2, 2], [2, 1, 3]]), 3) fails Uneven {
    largest: GroupSize { platoon: :c, group: 3, size: 3 },
    smallest: GroupSize { platoon: :c, group: 2, size: 1 },
  }
}

test "groups in different platoons may not differ by two" {
  expect Schedule.new(roster([[1, 1], [2, 2], [3, 3]]), 2) fails Uneven {
    largest: GroupSize { platoon: :c, group: 1, size: 3 },
    smallest: GroupSize { platoon: :a, group: 1, size: 1 },
  }
}

test "an empty group counts too" {
  expect Schedule.new(roster([[2, 2, 2], [2, 2, 0], [2, 2, 2]]), 3) fails Uneven {
    smallest: GroupSize { platoon: :b, group: 3, size: 0 },
    ..,
  }
}
