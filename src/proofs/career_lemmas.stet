// The lemmas behind a career's claims.
part of career

spec fn is_rising(shifts: [Shift]) -> Bool {
  every later in 0..shifts.size, earlier in 0..later { shifts[earlier] < shifts[later] }
}

// No change was made on this shift, or on the 26 before it.
spec fn is_settled(changes: [Change], shift: Shift) -> Bool {
  every change in changes { not change.shift <= shift < change.shift + 27 }
}

pub proof fn only_a_change_alters_the_group(history: History, earlier: Shift, later: Shift) {
  claim if earlier <= later and every change in history.changes {
    change.action is :recall or not earlier < change.shift <= later
  } {
    history.pattern_on(earlier) == history.pattern_on(later)
  }
}

proof fn settled_is_never_too_close(history: History, earlier: Shift, later: Shift) {
  claim if is_settled(history.changes, later) { not history.are_too_close(earlier, later) }

  // Two days that close have the same group, and one group's kelly days keep the spacing.
  only_a_change_alters_the_group(history, earlier, later)
}

proof fn settled_breaks_no_rule(history: History, days: Set<Shift>, shift: Shift) {
  claim if is_settled(history.changes, shift) and history.due_duty(shift) is :working {
    not breaks_a_rule(history, days, shift)
  }

  if is_settled(history.changes, shift)
      and history.pattern_on(shift) is some(pattern)
      and pattern.duty(shift) is :working {
    prove every day: Shift {
      if shift - 27 < day <= shift { history.pattern_on(day) == pattern }
    }

    start = shift / 27 * 27

    prove count_worked(history, days, start, shift) <= pattern.shifts_worked(start, shift)
    prove pattern.shifts_worked(start, shift + 1) == pattern.shifts_worked(start, shift) + 1
    rotation.any_27_days_keep_the_cap(pattern, start)
  }
}

proof fn rules_look_only_back(
  one: History,
  one_days: Set<Shift>,
  other: History,
  other_days: Set<Shift>,
  shift: Shift,
) {
  require every day in -2..shift { works(one, one_days, day) == works(other, other_days, day) }

  claim breaks_a_rule(one, one_days, shift) == breaks_a_rule(other, other_days, shift)
}

proof fn period_keeps_the_cap(career: Career, period: Period, to: Int) {
  require 27 * period <= to <= 27 * period + 27
  decreases to

  claim 24 * count_worked(career.history, career.transition_days, 27 * period, to) <= 204

  if to > 27 * period { period_keeps_the_cap(career, period, to - 1) }
}

proof fn same_changes_same_group(one: History, other: History, last: Shift, shift: Shift) {
  require one.start == other.start
  require one.changes.filter(change => change.shift <= last)
    == other.changes.filter(change => change.shift <= last)

  claim if shift <= last { one.pattern_on(shift) == other.pattern_on(shift) }

  later_changes_leave_the_group(one.start, one.changes, last, shift)
  later_changes_leave_the_group(other.start, other.changes, last, shift)
}

proof fn later_changes_leave_the_group(
  start: Pattern?,
  changes: [Change],
  last: Shift,
  shift: Shift,
) {
  decreases changes.size

  spec made = changes.filter(change => change.shift <= last)
  claim if shift <= last {
    group_on(start, changes.filter(change => change.action is not :recall), shift)
      == group_on(start, made.filter(change => change.action is not :recall), shift)
  }

  if changes.size > 0 {
    later_changes_leave_the_group(start, changes[..changes.size - 1], last, shift)
  }
}

proof fn same_groups_same_days(one: Career, other: Career, until: Int) {
  require 0 <= until <= 27_000_000
  require every day: Shift {
    if day < until { one.history.due_duty(day) == other.history.due_duty(day) }
  }

  decreases until

  claim every day: Shift {
    if day < until {
      one.transition_days.has(day) == other.transition_days.has(day)
    }
  }

  if until > 0 {
    same_groups_same_days(one, other, until - 1)
    rules_look_only_back(
      one.history,
      one.transition_days,
      other.history,
      other.transition_days,
      until - 1,
    )
  }
}
