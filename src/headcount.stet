// The sizes of the kelly groups, which are kept up to date as members change.
import ./rotation { Group, Pattern, Platoon, Shift, Spacing }

// Three platoons have nine kelly groups each at the widest spacing.
const max_groups = 27

pub data GroupSize { platoon: Platoon, group: Group, size: Size }

pub fn GroupSize.text(self) -> Text { "platoon {@platoon.letter}'s group {@group} has {@size}" }

pub spec fn GroupSize.is_true_of(self, patterns: [Pattern?]) -> Bool {
  @size == patterns.count(one => {
    one is some(pattern) and pattern.platoon == @platoon and pattern.group == @group
  })
}

pub spec fn GroupSize.is_largest_of(self, patterns: [Pattern?]) -> Bool {
  @is_true_of(patterns)
    and (any turn: Shift { group_size(patterns, turn) == @size })
    and every turn: Shift { group_size(patterns, turn) <= @size }
}

pub spec fn GroupSize.is_smallest_of(self, patterns: [Pattern?]) -> Bool {
  @is_true_of(patterns)
    and (any turn: Shift { group_size(patterns, turn) == @size })
    and every turn: Shift { group_size(patterns, turn) >= @size }
}

// The kelly groups are the same size, give or take one.
pub spec fn is_even(patterns: [Pattern?]) -> Bool {
  every one: Shift, other: Shift { group_size(patterns, one) <= group_size(patterns, other) + 1 }
}

// The size of the group whose kelly day this shift is. It counts any members who are recalled.
pub spec fn group_size(patterns: [Pattern?], shift: Shift) -> Int {
  patterns.count(one => one is some(pattern) and pattern.duty(shift) is :kelly_day)
}

// Each person's group, if they're in one. A group's size is at the number of its first kelly day.
pub type Headcount {
  pub readonly patterns: List<Pattern?>,
  pub readonly spacing: Spacing,
  sizes: [Int; max_groups],
}
  claim every day in 0..max_groups { @sizes[day] == count_with_first_kelly_day(@patterns, day) }
  claim every one in @patterns { (one?.spacing else @spacing) == @spacing }

spec fn count_with_first_kelly_day(patterns: [Pattern?], day: Int) -> Int {
  patterns.count(one => one is some(pattern) and pattern.first_kelly_day() == day)
}

// Nobody is in a group at first.
pub fn Headcount.new(people: Size, spacing: Spacing) -> Headcount {
  claim result.patterns.size == people and result.spacing == spacing

  Headcount { patterns: List.filled(people, none), spacing, sizes: [0; max_groups] }
}

pub fn Headcount.place(edit self, person: Size, pattern: Pattern?) {
  require person < @patterns.size
  proved require (pattern?.spacing else @spacing) == @spacing

  claim @patterns == (old @patterns).with_item_at(person, pattern) and @spacing == old @spacing

  if @patterns[person] is some(left) { @sizes[left.first_kelly_day()] -= 1 }
  if pattern is some(joined) { @sizes[joined.first_kelly_day()] += 1 }
  @patterns[person] = pattern
}

// Returns the size of the group whose kelly day this shift is.
pub fn Headcount.size_on(self, shift: Shift) -> Int {
  claim result == group_size(@patterns, shift)

  @sizes[shift % (rotation.platoon_count * @spacing)]
}

// Returns the largest group and the smallest.
pub fn Headcount.extremes(self) -> (GroupSize, GroupSize) {
  claim result.0.is_largest_of(@patterns) and result.1.is_smallest_of(@patterns)

  // Each group has one kelly day in the first cycle, and every later cycle repeats that one.
  var fullest: Shift = 0, emptiest: Shift = 0
  for day in 0..rotation.platoon_count * @spacing {
    invariant every earlier in 0..day { @sizes[emptiest] <= @sizes[earlier] <= @sizes[fullest] }

    if @sizes[day] > @sizes[fullest] { fullest = day }
    if @sizes[day] < @sizes[emptiest] { emptiest = day }
  }

  prove every day: Shift { group_size(@patterns, day) == @sizes[day % (3 * @spacing)] }

  prove group_size(@patterns, fullest) == @sizes[fullest]
  prove group_size(@patterns, emptiest) == @sizes[emptiest]
  (@sized_group(fullest), @sized_group(emptiest))
}

// Returns the group whose first kelly day this is.
fn Headcount.sized_group(self, day: Shift) -> GroupSize {
  require day < 3 * @spacing

  claim result.is_true_of(@patterns) and result.size == @sizes[day]

  GroupSize {
    platoon: rotation.platoon_on(day),
    group: rotation.group_off(day, @spacing),
    size: @sizes[day],
  }
}
