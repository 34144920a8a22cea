// A slow model of a department with changes, for drawn_changes.tests. It follows the
// scheduler's own words a day at a time, and uses none of the program's code.
import time { Date }
import ./read_back { Row, letters, short_date }

// A row of the changes. Days count from the first shift, and a group is written like B4, or is
// empty for a leave or a recall.
pub data Change { day: Int, name: Text, kind: Text, group: Text }

pub data Department { first_shift: Date, spacing: Int, roster: List<Row>, changes: List<Change> }

// One person's group and mark on every day. The mark is 24, K, T, or empty for a day off. The
// overwork is the refusal of their first recall that breaks the 48 hours or the cap.
data Person { name: Text, groups: List<Text> = [], marks: List<Text> = [], overwork: Text? = none }

// The model works out the days before this one, so a test's changes have to end a month sooner.
pub const horizon = 620

pub fn Department.date(self, day: Int) -> Date {
  @first_shift.plus_days(day) else panic("that's a date")
}

// Returns the group whose kelly day this is.
pub fn Department.group_off(self, day: Int) -> Text { "{letters[day % 3]}{day / 3 % @spacing + 1}" }

fn Department.blame(self, change: Change, reason: Str) -> Text {
  "line {2 + (@changes.find(change) else panic("it's one of them"))}: {reason}"
}

fn Department.person(self, name: Str) -> Person {
  row = @roster.first_where(row => row.name == name)
  var group = row.map(known => "{letters[known.platoon]}{known.group}") else ""
  var person = Person { name }, last_worked = -99, hours = 0
  own = @changes.filter(change => change.name == name)
  for day in 0..horizon {
    today = own.first_where(change => change.day == day)
    is_recalled = today is some(made) and made.kind == "recall"
    if today is some(change) and not is_recalled { group = change.group }
    if day % 27 == 0 { hours = 0 }

    hours_off = 24 * (day - last_worked - 1)
    if today is some(recall) and is_recalled and person.overwork is none {
      if hours_off < 48 {
        person.overwork = @blame(recall, "this recall would leave the member under 48 hours off")
      } else if hours + 24 > 204 {
        reason = "this recall would put the member over 204 hours in the work period"
        person.overwork = @blame(recall, reason)
      }
    }

    mark = if is_recalled {
      "24"
    } else if not group.starts_with(letters[day % 3]) {
      ""
    } else if group == @group_off(day) {
      "K"
    } else if hours_off < 48 or hours + 24 > 204 {
      "T"
    } else {
      "24"
    }

    if mark == "24" {
      last_worked = day
      hours += 24
    }

    person.groups.push(group)
    person.marks.push(mark)
  }

  person
}

fn Department.people(self) -> List<Person> {
  joins = @changes.filter(change => change.kind == "join").sorted_by(change => change.day)
  names = Set.of(@roster.map(row => row.name) + joins.map(change => change.name))
  names.keys().map(name => @person(name))
}

pub fn Department.group_of(self, name: Str, day: Int) -> Text { @person(name).groups[day] }

fn Person.days_marked(self, mark: Str, from: Int, until: Int) -> List<Int> {
  List.filled_by(until - from, at => from + at).filter(day => @marks[day] == mark)
}

fn Person.hours(self, period: Int) -> Int {
  24 * @days_marked("24", 27 * period, 27 * period + 27).size
}

// Says why the changes have to be refused, if each join, move and leave fits its member.
pub fn Department.refusal(self) -> Text? {
  people = @people()
  for recall in @changes.filter(change => change.kind == "recall").sorted_by(change => change.day) {
    group = people.first_where(person => person.name == recall.name)?.groups[recall.day] else ""
    if group.is_empty() {
      return @blame(recall, "this person isn't a member on that date")
    }

    if group != @group_off(recall.day) {
      return @blame(recall, "that date isn't one of this member's kelly days")
    }
  }

  for person in people {
    days = person.days_marked("K", 0, horizon)
    for at in 1..days.size {
      if days[at] - days[at - 1] >= 3 * @spacing { continue }
      own = @changes.filter(change => {
        change.name == person.name and change.day <= days[at] and change.kind != "recall"
      })

      cause = own.max_by(change => change.day) else panic("only a change can do that")
      dates = "{@date(days[at - 1])} and {@date(days[at])}"
      return @blame(cause, "kelly days on {dates} would be closer than the spacing")
    }

    if person.overwork is some(reason) { return reason }
  }

  var too_few_off: Text? = none
  for day in 0..horizon {
    var sizes = Map.of_pairs(List.filled_by(3 * @spacing, turn => (@group_off(turn), 0)))
    for person in people {
      if not person.groups[day].is_empty() { sizes.increment(person.groups[day]) }
    }

    largest = sizes.values().max() else 0
    if largest > (sizes.values().min() else 0) + 1 { return "uneven on {day}" }

    off = people.count(person => person.marks[day] == "K")
    if too_few_off is none and sizes.any((_, size) => (size - off).abs() > 1) {
      too_few_off = "{off} off on {day}, against {largest}"
    }
  }

  too_few_off
}

// Returns each platoon table's rows of members and its two totals, without the bars.
pub fn Department.tables(self, days: [Int]) -> List<Text> {
  people = @people()
  var lines = List<Text>()
  for month in days.chunks_by(day => @date(day).year_month()) {
    periods = Set.of(month.map(day => day / 27)).keys()
    for platoon, letter in letters {
      shifts = month.filter(day => day % 3 == platoon)
      lines_before = lines.size
      for number in 1..=@spacing {
        group = "{letter}{number}"
        for person in people.filter(person => shifts.any(day => person.groups[day] == group)) {
          hours = periods.map(period => "{person.hours(period)}")
          marks =
            shifts.map(day => if person.groups[day] == group { person.marks[day] } else { "-" })
          lines.push("{person.name} {number} {hours.join(" ")} {marks.join(" ")}")
        }
      }

      if lines.size == lines_before { continue }
      counts = shifts.map(day => "{people.count(person => person.marks[day] == "K")}")
      lines.push("Off on kelly {counts.join(" ")}")
      on_duty = shifts.map(day => {
        people.count(person => person.groups[day].starts_with(letter) and person.marks[day] == "24")
      })

      lines.push("On duty {on_duty.map(count => "{count}").join(" ")}")
    }
  }

  lines
}

// Returns the lines below "Member by member" that aren't blank, with one space between words.
pub fn Department.member_pages(self, days: [Int]) -> List<Text> {
  periods = Set.of(days.map(day => day / 27)).keys()
  listed = @people().filter_map(person => {
    (person.groups[try days.first_where(day => not person.groups[day].is_empty())], person)
  })

  var summary: List<Text> = ["Name {periods.map(period => "P{period + 1}").join(" ")}"]
  var pages = List<Text>()
  for (group, person) in listed.sorted_by(pair => pair.0[..]) {
    summary.push("{person.name} {periods.map(period => "{person.hours(period)}").join(" ")}")
    pages.push("{person.name}, platoon {group[..1]}, kelly group {group[1..]}")
    pages.push("Period Dates Shifts Hours Kelly days")
    for period in periods { pages.push(@period_row(person, period)) }
    for day in days {
      for change in @changes.filter(change => change.name == person.name and change.day == day) {
        pages.push("{@date(day)} {change.kind} {change.group}".trim())
      }

      if person.marks[day] == "T" { pages.push("{@date(day)} transition day") }
    }
  }

  summary + pages
}

fn Department.period_row(self, person: Person, period: Int) -> Text {
  (first, hours) = (27 * period, person.hours(period))
  kelly_days = person.days_marked("K", first, first + 27).map(day => short_date(@date(day)))
  dates = "{@date(first)} to {@date(first + 26)}"
  "P{period + 1} {dates} {hours / 24} {hours} {kelly_days.join(", ")}".trim()
}
