// A whole department's rotation, which exists only if its kelly days are spread evenly.
import ./rotation { Group, Pattern, Platoon, Shift, Spacing }

pub data Member { name: Text, pattern: Pattern }

pub type Schedule { pub readonly members: List<Member>, pub readonly spacing: Spacing }
  claim every member in @members { member.pattern.spacing == @spacing }
  claim is_even(@members)

pub data GroupSize { platoon: Platoon, group: Group, size: Size }

// The failure for a roster whose largest and smallest kelly groups differ by more than one member.
pub data Uneven { largest: GroupSize, smallest: GroupSize }

pub fn Uneven.message(self) -> Text {
  sizes = "{@largest.text()}, but {@smallest.text()}"
  "kelly groups may differ in size by one at most: {sizes}"
}

fn GroupSize.text(self) -> Text { "platoon {@platoon.letter}'s group {@group} has {@size}" }

// Every shift has the same number of members off on kelly days, give or take one.
spec fn is_even(members: [Member]) -> Bool {
  every one: Shift, other: Shift { count_off(members, one) <= count_off(members, other) + 1 }
}

spec fn count_off(members: [Member], shift: Shift) -> Int {
  members.count(member => member.pattern.duty(shift) is :kelly_day)
}

spec fn GroupSize.is_true_of(self, members: [Member]) -> Bool {
  @size == members.count(member => {
    member.pattern.platoon == @platoon and member.pattern.group == @group
  })
}

pub fn Schedule.new(members: [Member], spacing: Spacing) -> Schedule {
  proved require every member in members { member.pattern.spacing == spacing }

  claim succeeds == is_even(members)
  claim if succeeds { result.members == members and result.spacing == spacing }

  // A refusal sends the scheduler to two groups that really are too far apart.
  claim if fails Uneven { largest: large, smallest: small } {
    large.is_true_of(members) and small.is_true_of(members) and large.size > small.size + 1
  }

  // Each group has one kelly day in the first cycle, and every later cycle repeats that one.
  var fullest: Shift = 0, emptiest: Shift = 0
  for shift in 0..rotation.platoon_count * spacing {
    invariant every earlier in 0..shift {
      count_off(members, emptiest) <= count_off(members, earlier) <= count_off(members, fullest)
    }

    size = members_off(members, shift)
    if size > members_off(members, fullest) { fullest = shift }
    if size < members_off(members, emptiest) { emptiest = shift }
  }

  largest = group_off(members, spacing, fullest)
  smallest = group_off(members, spacing, emptiest)
  if largest.size > smallest.size + 1 { fail Uneven { largest, smallest } }

  prove every shift: Shift {
    count_off(members, shift) == count_off(members, shift % (3 * spacing))
  } by {
    cycle_repeats(members, spacing, shift)
  }

  Schedule { members, spacing }
}

pub fn Schedule.spacing_days(self) -> Int { rotation.platoon_count * @spacing }

// Returns the platoon's members by kelly group, and within a group in the roster's order.
pub fn Schedule.members_of(self, platoon: Platoon) -> List<Member> {
  // Nobody is left out, listed twice or put with another platoon.
  claim is_permutation(result, @members.filter(member => member.pattern.platoon == platoon))

  in_platoon = @members.filter(member => member.pattern.platoon == platoon)
  in_platoon.sorted_by(member => member.pattern.group)
}

pub fn members_off(members: [Member], shift: Shift) -> Size {
  claim result == count_off(members, shift)

  members.count(member => member.pattern.duty(shift) is :kelly_day)
}

fn group_off(members: [Member], spacing: Spacing, shift: Shift) -> GroupSize {
  GroupSize {
    platoon: rotation.platoon_on(shift),
    group: rotation.group_off(shift, spacing),
    size: members_off(members, shift),
  }
}

proof fn cycle_repeats(members: [Member], spacing: Spacing, shift: Shift) {
  require every member in members { member.pattern.spacing == spacing }

  claim count_off(members, shift) == count_off(members, shift % (3 * spacing))
}
