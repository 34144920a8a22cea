// The rotation, in whole numbers. There's one shift a day, and the first shift is number 0. The
// claims spell out the department's numbers, so that a wrong constant can't change them too.

pub const shift_hours = 24
pub const period_days = 27
pub const platoon_count = 3

// Work periods follow one another from the first shift, and the first is number 0. Both ranges
// reach beyond the last date that there is, in the year 9999.
pub type Shift = Int where 0 <= it < 27_000_000
pub type Period = Int where 0 <= it < 1_000_000

// The distance from one of a member's kelly days to the next, in their platoon's shifts. A period
// has 9 of those, which is 216 hours, so at a wider spacing some period would go over the cap. At a
// spacing of 1, nobody would ever work.
pub type Spacing = Int where 2 <= it <= 9

// Group 1 is off on its platoon's first shift, group 2 on its second, and so on.
pub type Group = Int where 1 <= it <= 9

pub table Platoon | letter: Str | first_shift: Shift {
  a               | "A"         | 0
  b               | "B"         | 1
  c               | "C"         | 2
}

// A transition day is a shift that a member sits out after a change, and a Pattern alone has none.
pub type Duty = working | kelly_day | transition_day | off

// All that decides which days a member works.
pub data Pattern { platoon: Platoon, group: Group, spacing: Spacing } where group <= spacing

pub fn platoon_on(shift: Shift) -> Platoon {
  claim result.first_shift == shift % 3

  match shift % platoon_count {
    0 => :a
    1 => :b
    else => :c
  }
}

// Returns the group that has its kelly day on this shift, in the platoon that's on.
pub fn group_off(shift: Shift, spacing: Spacing) -> Group { shift / platoon_count % spacing + 1 }

pub fn Pattern.duty(self, shift: Shift) -> Duty {
  // A member works their own platoon's shifts or has a kelly day, and is off on all the others.
  claim (result is :working | :kelly_day) == (shift % 3 == @platoon.first_shift)
  claim result is not :transition_day

  if shift % platoon_count != @platoon.first_shift { return :off }
  if group_off(shift, @spacing) == @group { :kelly_day } else { :working }
}

pub fn Pattern.first_kelly_day(self) -> Shift {
  platoon_count * (@group - 1) + @platoon.first_shift
}

pub fn period_start(period: Period) -> Shift { period * period_days }

// Returns the period's last shift.
pub fn period_end(period: Period) -> Shift { period_start(period) + period_days - 1 }

pub fn period_of(shift: Shift) -> Period { shift / period_days }

pub spec fn Pattern.has(self, duty: Duty, shift: Int) -> Bool {
  Shift.of(shift) is some(known) and @duty(known) == duty
}

pub spec fn Pattern.shifts_worked(self, from: Int, to: Int) -> Int {
  range_list(from, to).count(shift => @has(:working, shift))
}

// The cap holds wherever the department starts its work periods.
pub proof fn any_27_days_keep_the_cap(pattern: Pattern, start: Shift) {
  require Shift.of(start + 26) is not none

  claim 24 * pattern.shifts_worked(start, start + 27) <= 204

  // The platoon has 9 shifts in those days, and the member's next kelly day is one of them.
  next_turn = pattern.platoon.shifts_before(start)
  wait = (pattern.group - 1 - next_turn).floor_mod(pattern.spacing)
  kelly_day = 3 * (next_turn + wait) + pattern.platoon.first_shift
  kelly_day_saves_a_shift(pattern, start, start + 27, kelly_day)
}

spec fn Platoon.shifts_before(self, shift: Int) -> Int { (shift + 2 - @first_shift) / 3 }

proof fn kelly_day_saves_a_shift(pattern: Pattern, from: Int, to: Int, kelly_day: Int) {
  require 0 <= from <= to and pattern.has(:kelly_day, kelly_day)
  decreases to - from

  claim pattern.shifts_worked(from, to) + Int(from <= kelly_day < to)
    <= pattern.platoon.shifts_before(to) - pattern.platoon.shifts_before(from)

  if from < to { kelly_day_saves_a_shift(pattern, from, to - 1, kelly_day) }
}

// With the spacing, this fixes every kelly day that a member has.
pub proof fn first_kelly_day_follows_the_group(pattern: Pattern, shift: Shift) {
  spec first = 3 * (pattern.group - 1) + pattern.platoon.first_shift
  claim if shift <= first { (pattern.duty(shift) is :kelly_day) == (shift == first) }
}

// Nobody who goes by a month's grid misses a shift, or comes in on a kelly day.
pub proof fn group_off_names_those_who_are_off(pattern: Pattern, shift: Shift) {
  require platoon_on(shift) == pattern.platoon

  claim (pattern.duty(shift) is :working) == (group_off(shift, pattern.spacing) != pattern.group)
  claim group_off(shift, pattern.spacing) <= pattern.spacing
}

pub proof fn kelly_days_keep_their_spacing(pattern: Pattern, kelly_day: Shift, later: Shift) {
  require pattern.duty(kelly_day) is :kelly_day

  // None comes early, and the next comes on time.
  claim if kelly_day < later < kelly_day + 3 * pattern.spacing {
    pattern.duty(later) is not :kelly_day
  }

  claim if later == kelly_day + 3 * pattern.spacing { pattern.duty(later) is :kelly_day }
}

pub proof fn every_shift_is_followed_by_48_hours_off(pattern: Pattern, shift: Shift, later: Shift) {
  require pattern.duty(shift) is :working

  claim if shift < later <= shift + 2 { pattern.duty(later) is :off }
}
