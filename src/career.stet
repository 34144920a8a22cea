// One member's duty on every shift, through their joins, moves and leaves.
import ./rotation { Duty, Pattern, Period, Shift, Spacing, period_days, shift_hours }

const cap_hours = 204
const rest_days = 2

// A shift that falls on a date. No two dates are further apart than this.
pub type DatedShift = Int where 0 <= it <= 7_000_000

pub type Action = join(Pattern) | move(Pattern) | leave

// It takes effect as its shift begins. The line is the one that it has in the changes file.
pub data Change { shift: DatedShift, action: Action, line: Size }

pub fn Change.pattern(self) -> Pattern? {
  match @action {
    :join(pattern) | :move(pattern) => pattern
    :leave => none
  }
}

// The groups that a member is in over time. A newcomer has no start, which comes from the roster.
pub type History {
  pub readonly name: Text,
  pub readonly start: Pattern?,
  pub readonly changes: List<Change> = [],
}
  claim every later in 0..@changes.size, earlier in 0..later {
    @changes[earlier].shift <= @changes[later].shift
  }

pub type Misfit = already_member | not_member | same_group

pub fn History.new(name: Str, start: Pattern?) -> History { History { name, start } }

// Changes have to be added in date order.
pub fn History.add(edit self, change: Change) {
  proved require every earlier in @changes { earlier.shift <= change.shift }

  match (@pattern_on(change.shift), change.action) {
    (some(_), :join(_)) => fail Misfit.already_member
    (none, :move(_) | :leave) => fail Misfit.not_member
    (some(current), :move(next)) if next == current => fail Misfit.same_group
    else => @changes.push(change)
  }
}

// Returns none if they aren't a member on that shift.
pub fn History.pattern_on(self, shift: Shift) -> Pattern? {
  made = @changes.partition_point(change => change.shift <= shift)
  if made == 0 { @start } else { @changes[made - 1].pattern() }
}

pub spec fn History.has_spacing(self, spacing: Spacing) -> Bool {
  (@start?.spacing else spacing) == spacing
    and every change in @changes { (change.pattern()?.spacing else spacing) == spacing }
}

// Returns each group that they're in on these shifts, once.
pub fn History.patterns_on(self, shifts: [Shift]) -> List<Pattern> {
  var patterns = List<Pattern>()
  for shift in shifts {
    if @pattern_on(shift) is some(pattern) { patterns.push_unique(pattern) }
  }

  patterns
}

pub fn History.first_pattern_on(self, shifts: [Shift]) -> Pattern? {
  @pattern_on(try shifts.first_where(shift => @pattern_on(shift) is not none))
}

// The duty of the group that they're in, before any transition days.
inline fn History.group_duty(self, shift: Shift) -> Duty {
  @pattern_on(shift)?.duty(shift) else :off
}

// Returns the shifts in the 27 days from each change, in order. On any other, the member has been
// in one group for all the days that the rules look back on, and one group alone keeps the rules.
fn History.unsettled_shifts(self) -> List<Shift> {
  var shifts = List<Shift>(), done: Shift = 0
  for change in @changes {
    for shift in max(done, change.shift)..change.shift + period_days { shifts.push(shift) }
    done = change.shift + period_days
  }

  shifts
}

// A history, with the transition days that it calls for.
pub type Career { pub readonly history: History, pub readonly transition_days: Set<Shift> }

// Two kelly days that are closer than the spacing. The line is of the last change before the later.
pub data TooClose { line: Size, earlier: Shift, later: Shift }

pub fn Career.new(take history: History) -> Career {
  unsettled = history.unsettled_shifts()
  for later in unsettled {
    if history.kelly_day_too_soon_before(later) is some(earlier) {
      cause = history.changes.last_where(change => change.shift <= later)
      fail TooClose { line: cause?.line else panic("a change unsettled it"), earlier, later }
    }
  }

  var days = Set<Shift>()
  for shift in unsettled {
    if history.group_duty(shift) is :working and must_rest(history, days, shift) { days.add(shift) }
  }

  Career { history, transition_days: days }
}

// If this shift is a kelly day, returns an earlier one that's closer to it than the spacing.
fn History.kelly_day_too_soon_before(self, shift: Shift) -> Shift? {
  pattern = try @pattern_on(shift)
  if pattern.duty(shift) is not :kelly_day { return none }
  for earlier in max(shift - rotation.platoon_count * pattern.spacing + 1, 0)..shift {
    if @group_duty(earlier) is :kelly_day { return earlier }
  }

  none
}

// Says whether working this shift would break a rule, given the transition days before it.
fn must_rest(history: History, days: Set<Shift>, shift: Shift) -> Bool {
  period_start = rotation.period_start(rotation.period_of(shift))
  hours_worked(history, days, max(shift - rest_days, 0), shift) > 0
    or hours_worked(history, days, period_start, shift) + shift_hours > cap_hours
}

fn hours_worked(history: History, days: Set<Shift>, from: Shift, until: Int) -> Int {
  var hours = 0
  for shift in from..until {
    if duty_with(history, days, shift) is :working { hours += shift_hours }
  }

  hours
}

// This runs for every cell of the calendar, and is measurably faster inline.
inline fn duty_with(history: History, days: Set<Shift>, shift: Shift) -> Duty {
  duty = history.group_duty(shift)

  // Most members have none, and `has` would hash the shift even so.
  if days.is_empty() { return duty }
  if duty is :working and days.has(shift) { :transition_day } else { duty }
}

pub fn Career.duty(self, shift: Shift) -> Duty { duty_with(@history, @transition_days, shift) }

// Returns the period's shifts on which the member has this duty.
pub fn Career.shifts_with(self, period: Period, duty: Duty) -> List<Shift> {
  claim result == range_list(27 * period, 27 * period + 27).filter(shift => @has(duty, shift))

  // The shifts and the hours are printed side by side, so they have to agree.
  claim if duty is :working { 24 * result.size == @hours(period) }

  var shifts = List<Shift>()
  for shift in rotation.period_start(period)..=rotation.period_end(period) {
    if @duty(shift) == duty { shifts.push(shift) }
  }

  shifts
}

pub fn Career.hours(self, period: Period) -> Int {
  claim result == 24 * @shifts_worked(27 * period, 27 * period + 27)
  claim result <= 204

  start = rotation.period_start(period)
  hours_worked(@history, @transition_days, start, start + period_days)
}

spec fn Career.has(self, duty: Duty, shift: Int) -> Bool {
  Shift.of(shift) is some(known) and @duty(known) == duty
}

spec fn Career.shifts_worked(self, from: Int, to: Int) -> Int {
  range_list(from, to).count(shift => @has(:working, shift))
}
