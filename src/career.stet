// One member's duty on every shift, through their joins, moves, leaves and recalls.
part proofs/career_lemmas

import ./rotation { Duty, Pattern, Period, Shift, Spacing, period_days, shift_hours }

const cap_hours = 204
const rest_days = 2

// A shift that falls on a date. No two dates are further apart than this.
pub type DatedShift = Int where 0 <= it <= 7_000_000

pub type Action = join(Pattern) | move(Pattern) | leave | recall

// It takes effect as its shift begins. The line is the one that it has in the changes file.
pub data Change { shift: DatedShift, action: Action, line: Size }

// Returns the group that it names.
pub fn Change.pattern(self) -> Pattern? {
  match @action {
    :join(pattern) | :move(pattern) => pattern
    :leave | :recall => none
  }
}

// The groups that a member is in over time. A newcomer has no start, which comes from the roster.
pub type History {
  pub readonly name: Text,
  pub readonly start: Pattern?,
  pub readonly changes: List<Change> = [],

  // The joins, moves and leaves alone, so that finding a group needs no search past their recalls.
  group_changes: List<Change> = [],
}
  claim is_one_a_day(@changes) and is_one_a_day(@group_changes)
  claim @group_changes == @changes.filter(change => change.action is not :recall)
  claim every change in @changes {
    if change.action is :recall {
      group_on(@start, @group_changes, change.shift) is some(own)
        and own.duty(change.shift) is :kelly_day
    }
  }

spec fn is_one_a_day(changes: [Change]) -> Bool {
  every later in 0..changes.size, earlier in 0..later {
    changes[earlier].shift < changes[later].shift
  }
}

spec fn group_on(start: Pattern?, changes: [Change], shift: Shift) -> Pattern? {
  if changes.last_where(change => change.shift <= shift) is some(latest) {
    latest.pattern()
  } else {
    start
  }
}

pub type Misfit = already_member | not_member | same_group | not_kelly_day

pub fn History.new(name: Str, start: Pattern?) -> History { History { name, start } }

// Changes have to be added in date order, and no two on one date.
pub fn History.add(edit self, change: Change) {
  proved require every earlier in @changes { earlier.shift < change.shift }

  claim @name == old @name and @start == old @start
  claim @changes == if succeeds { old @changes + [change] } else { old @changes }

  // A recall has to be on a kelly day of their group. Only someone who isn't a member can join, and
  // a move or a leave has to alter something.
  spec before = (old self).pattern_on(change.shift)
  claim succeeds
    == if change.action is :recall {
      before is some(own) and own.duty(change.shift) is :kelly_day
    } else {
      (change.action is :join(_)) == (before is none) and change.pattern() != before
    }

  match (@pattern_on(change.shift), change.action) {
    (some(_), :join(_)) => fail Misfit.already_member
    (none, :move(_) | :leave | :recall) => fail Misfit.not_member
    (some(current), :move(next)) if next == current => fail Misfit.same_group
    (some(current), :recall) => if current.duty(change.shift) is not :kelly_day {
      fail Misfit.not_kelly_day
    }
    else => @group_changes.push(change)
  }

  @changes.push(change)
}

// Returns none if they aren't a member on that shift.
pub fn History.pattern_on(self, shift: Shift) -> Pattern? {
  // It's the group that their latest join, move or leave gave them, or else the roster's.
  claim if every change in @changes { not change.regroups_by(shift) } { result == @start }
  claim every at, change in @changes {
    if change.regroups_by(shift)
        and every later in at + 1..@changes.size { not @changes[later].regroups_by(shift) } {
      result == change.pattern()
    }
  }

  claim result == group_on(@start, @group_changes, shift)

  made = @group_changes.partition_point(change => change.shift <= shift)
  if made == 0 { @start } else { @group_changes[made - 1].pattern() }
}

spec fn Change.regroups_by(self, shift: Shift) -> Bool {
  @action is not :recall and @shift <= shift
}

pub fn History.is_recalled(self, shift: Shift) -> Bool {
  claim result == any change in @changes { change.shift == shift and change.action is :recall }

  made = @changes.partition_point(change => change.shift <= shift)
  made > 0 and @changes[made - 1].shift == shift and @changes[made - 1].action is :recall
}

// Every group that they're ever in has this setting of the spacing.
pub spec fn History.uses_spacing(self, spacing: Spacing) -> Bool {
  (@start?.spacing else spacing) == spacing
    and every change in @changes { (change.pattern()?.spacing else spacing) == spacing }
}

// Returns each group that they're in on these shifts, once.
pub fn History.patterns_on(self, shifts: [Shift]) -> List<Pattern> {
  claim every pattern: Pattern {
    result.count_of(pattern) == Int(shifts.any(shift => @pattern_on(shift) == pattern))
  }

  var patterns = List<Pattern>()
  for shift in shifts {
    if @pattern_on(shift) is some(pattern) { patterns.push_unique(pattern) }
  }

  patterns
}

pub fn History.first_pattern_on(self, shifts: [Shift]) -> Pattern? {
  claim (result is none) == every shift in shifts { @pattern_on(shift) is none }
  claim every at, shift in shifts {
    if @pattern_on(shift) is not none
        and every earlier in shifts[..at] { @pattern_on(earlier) is none } {
      result == @pattern_on(shift)
    }
  }

  @pattern_on(try shifts.first_where(shift => @pattern_on(shift) is not none))
}

// The duty that their group and their recalls give them, before any transition days.
inline fn History.due_duty(self, shift: Shift) -> Duty {
  duty = @pattern_on(shift)?.duty(shift) else :off

  // Most members have no recalls, and the calendar is measurably faster for asking that first.
  has_recalls = @changes.size > @group_changes.size
  if duty is :kelly_day and has_recalls and @is_recalled(shift) { :working } else { duty }
}

// Returns the shifts in the 27 days from each change, in order. On any other, the member has been
// in one group for all the days that the rules look back on, and one group alone keeps the rules.
fn History.unsettled_shifts(self) -> List<Shift> {
  claim is_rising(result)
  claim every shift: Shift { result.has(shift) or is_settled(@changes, shift) }

  var shifts = List<Shift>(), done: Shift = 0
  for at, change in @changes {
    invariant done == if at == 0 { 0 } else { @changes[at - 1].shift + 27 }

    for shift in max(done, change.shift)..change.shift + period_days { shifts.push(shift) }
    done = change.shift + period_days
  }

  shifts
}

// A history, with the transition days that it calls for.
pub type Career { pub readonly history: History, pub readonly transition_days: Set<Shift> }
  claim every shift: Shift { is_decided(@history, @transition_days, shift) }
  claim @history.has_no_close_kelly_days()
  claim @history.works_every_recall(@transition_days)

// A shift is a transition day if, and only if, it's due to be worked and that would break a rule.
spec fn is_decided(history: History, days: Set<Shift>, shift: Shift) -> Bool {
  days.has(shift) == (history.due_duty(shift) is :working and breaks_a_rule(history, days, shift))
}

spec fn breaks_a_rule(history: History, days: Set<Shift>, shift: Shift) -> Bool {
  works(history, days, shift - 1)
    or works(history, days, shift - 2)
    or 24 * (count_worked(history, days, shift / 27 * 27, shift) + 1) > 204
}

spec fn works(history: History, days: Set<Shift>, shift: Int) -> Bool {
  Shift.of(shift) is some(known) and history.due_duty(known) is :working and not days.has(known)
}

spec fn count_worked(history: History, days: Set<Shift>, from: Int, to: Int) -> Int {
  range_list(from, to).count(shift => works(history, days, shift))
}

spec fn History.works_every_recall(self, days: Set<Shift>) -> Bool {
  every change in @changes {
    if change.action is :recall { not days.has(change.shift) }
  }
}

spec fn History.has_no_close_kelly_days(self) -> Bool {
  every earlier: Shift, later: Shift { not @are_too_close(earlier, later) }
}

spec fn History.are_too_close(self, earlier: Shift, later: Shift) -> Bool {
  @due_duty(earlier) is :kelly_day
    and @due_duty(later) is :kelly_day
    and @pattern_on(later) is some(pattern)
    and 0 < later - earlier < 3 * pattern.spacing
}

// Two kelly days that are closer than the spacing. The line is that of the last change up to the
// later day, which is never a recall. A recall falls on a kelly day of the member's group, so that
// group's next one is a whole spacing away, with none in between.
pub data TooClose { line: Size, earlier: Shift, later: Shift }

pub type Limit = rest | cap

// A recall whose own shift would break a limit.
pub data Overworked { line: Size, limit: Limit }

pub fn Career.new(take history: History) -> Career {
  claim succeeds
    == (history.has_no_close_kelly_days()
      and history.works_every_recall(shifts_to_sit_out(history)))
  claim if succeeds { result.history == history }
  claim if fails TooClose { earlier: one, later: other, .. } { history.are_too_close(one, other) }

  unsettled = history.unsettled_shifts()
  for later in unsettled {
    if history.kelly_day_too_soon_before(later) is some(earlier) {
      cause = history.changes.last_where(change => change.shift <= later)
      fail TooClose { line: cause?.line else panic("a change unsettled it"), earlier, later }
    }
  }

  prove every earlier: Shift, later: Shift { not history.are_too_close(earlier, later) } by {
    settled_is_never_too_close(history, earlier, later)
  }

  // A recall has to be worked, so it's refused where any other shift would be a transition day.
  days = shifts_to_sit_out(history)
  for change in history.changes {
    if change.action is :recall and days.has(change.shift) {
      limit: Limit = if lacks_rest(history, days, change.shift) { :rest } else { :cap }
      fail Overworked { line: change.line, limit }
    }
  }

  Career { history, transition_days: days }
}

fn shifts_to_sit_out(history: History) -> Set<Shift> {
  claim every shift: Shift { is_decided(history, result, shift) }

  unsettled = history.unsettled_shifts()
  var days = Set<Shift>()
  for at, shift in unsettled {
    invariant every day: Shift {
      if days.has(day) { unsettled[..at].has(day) }
    }

    invariant every day in unsettled[..at] { is_decided(history, days, day) }

    spec before = days
    if history.due_duty(shift) is :working and must_rest(history, days, shift) { days.add(shift) }
    prove every day in unsettled[..at + 1] {
      breaks_a_rule(history, days, day) == breaks_a_rule(history, before, day)
    } by {
      rules_look_only_back(history, days, history, before, day)
    }
  }

  prove every shift: Shift { is_decided(history, days, shift) } by {
    settled_breaks_no_rule(history, days, shift)
  }

  days
}

// If this shift is a kelly day, returns an earlier one that's closer to it than the spacing.
fn History.kelly_day_too_soon_before(self, shift: Shift) -> Shift? {
  claim if result is some(found) { @are_too_close(found, shift) }
  claim if result is none {
    every other: Shift { not @are_too_close(other, shift) }
  }

  if @due_duty(shift) is not :kelly_day { return none }
  pattern = try @pattern_on(shift)
  for earlier in max(shift - rotation.platoon_count * pattern.spacing + 1, 0)..shift {
    if @due_duty(earlier) is :kelly_day { return earlier }
  }

  none
}

// Says whether working this shift would break a rule, given the transition days before it.
fn must_rest(history: History, days: Set<Shift>, shift: Shift) -> Bool {
  claim result == breaks_a_rule(history, days, shift)

  period_start = rotation.period_start(rotation.period_of(shift))
  lacks_rest(history, days, shift)
    or hours_worked(history, days, period_start, shift) + shift_hours > cap_hours
}

fn lacks_rest(history: History, days: Set<Shift>, shift: Shift) -> Bool {
  hours_worked(history, days, max(shift - rest_days, 0), shift) > 0
}

fn hours_worked(history: History, days: Set<Shift>, from: Shift, until: Int) -> Int {
  require from <= until <= 27_000_000

  claim result == 24 * count_worked(history, days, from, until)

  var hours = 0
  for shift in from..until {
    if duty_with(history, days, shift) is :working { hours += shift_hours }
  }

  hours
}

// This runs for every cell of the calendar, and is measurably faster inline.
inline fn duty_with(history: History, days: Set<Shift>, shift: Shift) -> Duty {
  duty = history.due_duty(shift)

  // Most members have none, and `has` would hash the shift even so.
  if days.is_empty() { return duty }
  if duty is :working and days.has(shift) { :transition_day } else { duty }
}

pub fn Career.duty(self, shift: Shift) -> Duty {
  // Kelly days are exactly those of that day's group that they aren't recalled on, and only that
  // day's platoon has any duty.
  spec group = @history.pattern_on(shift)
  claim (result is :kelly_day)
    == (group is some(own) and own.duty(shift) is :kelly_day and not @history.is_recalled(shift))
  claim (result is not :off) == (group is some(own) and shift % 3 == own.platoon.first_shift)
  claim (result is :transition_day) == @transition_days.has(shift)

  duty_with(@history, @transition_days, shift)
}

// Returns the period's shifts on which the member has this duty.
pub fn Career.shifts_with(self, period: Period, duty: Duty) -> List<Shift> {
  claim result == range_list(27 * period, 27 * period + 27).filter(shift => @has(duty, shift))

  // The shifts and the hours are printed side by side, so they have to agree.
  claim if duty is :working { 24 * result.size == @hours(period) }

  var shifts = List<Shift>()
  for shift in rotation.period_start(period)..=rotation.period_end(period) {
    if @duty(shift) == duty { shifts.push(shift) }
  }

  // The prover only gets from the list to its count by a long search.
  prove shifts == range_list(27 * period, 27 * period + 27).filter(shift => @has(duty, shift))
  prove if duty is :working { shifts.size == @shifts_worked(27 * period, 27 * period + 27) }
  shifts
}

pub fn Career.hours(self, period: Period) -> Int {
  claim result == 24 * @shifts_worked(27 * period, 27 * period + 27)
  claim result <= 204

  start = rotation.period_start(period)
  proof period_keeps_the_cap(self, period, start + 27)
  hours_worked(@history, @transition_days, start, start + period_days)
}

spec fn Career.has(self, duty: Duty, shift: Int) -> Bool {
  Shift.of(shift) is some(known) and @duty(known) == duty
}

spec fn Career.shifts_worked(self, from: Int, to: Int) -> Int {
  range_list(from, to).count(shift => @has(:working, shift))
}

pub proof fn every_recall_is_a_kelly_day_worked(career: Career, recall: Change) {
  require career.history.changes.has(recall) and recall.action is :recall

  claim career.duty(recall.shift) is :working
  claim career.history.pattern_on(recall.shift) is some(own)
    and own.duty(recall.shift) is :kelly_day
}

pub proof fn everyone_gets_48_hours_off(career: Career, shift: Shift, later: Shift) {
  require career.duty(shift) is :working

  claim if shift < later <= shift + 2 { career.duty(later) is not :working }
}

pub proof fn kelly_days_are_never_too_close(
  career: Career,
  spacing: Spacing,
  earlier: Shift,
  later: Shift,
) {
  require career.history.uses_spacing(spacing) and earlier < later
  require career.duty(earlier) is :kelly_day and career.duty(later) is :kelly_day

  claim later - earlier >= 3 * spacing
}

// So all that's proved of a Pattern holds for a member who has no changes.
pub proof fn without_changes_the_group_decides(career: Career, pattern: Pattern, shift: Shift) {
  require career.history.start == pattern and career.history.changes.is_empty()

  claim career.duty(shift) == pattern.duty(shift)

  settled_breaks_no_rule(career.history, career.transition_days, shift)
}

// Whatever changes are added, removed or edited after a shift, the duty on that shift is the same.
pub proof fn later_changes_leave_the_past(one: Career, other: Career, shift: Shift) {
  require one.history.start == other.history.start
  require one.history.changes.filter(change => change.shift <= shift)
    == other.history.changes.filter(change => change.shift <= shift)

  claim one.duty(shift) == other.duty(shift)

  prove every day: Shift {
    if day <= shift { one.history.pattern_on(day) == other.history.pattern_on(day) }
  } by {
    same_changes_same_group(one.history, other.history, shift, day)
  }

  prove every day: Shift {
    if day <= shift {
      one.history.is_recalled(day) == other.history.is_recalled(day)
    }
  }

  same_groups_same_days(one, other, shift + 1)
}
