// These tests draw joins, moves, leaves and recalls, and hold the program's refusals and its
// calendar to those of the slow model in model.tests.
import random
import ./calendar { even_roster, print, roster_text }
import ./helpers { day }
import ./model { Change, Department, horizon }
import ./plan { Plan }
import ./read_back { Row, letters }
import ./rotation { Group, Spacing }
import ./year { Year }

// The calendar's year begins this many days after the first shift.
fn plan_of(department: Department, days_later: Int = 0) -> Plan {
  var changes = "date,name,change,platoon,kelly_group\n"
  for Change { day: shift, name, kind, group } in department.changes {
    cells = "{name},{kind},{group.first_bytes(1)},{group.last_bytes(1)}"
    changes.add("{department.date(shift)},{cells}\n")
  }

  dates = Year.new(department.first_shift, department.date(days_later))
  Plan.new(roster_text(department.roster), changes, Spacing(department.spacing), dates)
}

// Words the program's refusal as the model does.
fn refusal_of(department: Department) -> Text? {
  _ = plan_of(department) catch plan.Refusal(refusal) {
    return match refusal {
      :bad_changes(invalid) => invalid.message()
      :uneven_after_changes(_, uneven) => "uneven on {uneven.shift}"
      :too_few_off(_, few) => "{few.off} off on {few.shift}, against {few.largest.size}"
      else => panic("the roster is good")
    }
  }

  none
}

// Returns a recall after this day, which is usually on the person's next kelly day.
fn drawn_recall(department: Department, name: Str, after: Int, edit rng: random.Rng) -> Change {
  group = department.group_of(name, after)
  days = List.filled_by(3 * department.spacing, at => after + 1 + at)
  kelly_day = days.first_where(day => department.group_off(day) == group)
  chosen = if kelly_day is some(next) and rng.below(6) > 0 {
    next
  } else {
    days[rng.below(days.size)]
  }

  Change { day: chosen, name, kind: "recall", group: "" }
}

// The changes are by so few people that each has many, often only days apart.
const people: List<Text> = ["member0", "member1", "new0", "new1"]

fn drawn_people(count: Int, edit rng: random.Rng) -> Set<Text> {
  Set.of(List.filled_by(count, _ => people[rng.below(people.size)]))
}

// Returns a join or a move into the group that's off on the turn's day, or else a leave.
fn drawn_regrouping(
  department: Department,
  name: Str,
  today: Int,
  turn: Int,
  edit rng: random.Rng,
) -> Change {
  (current, drawn) = (department.group_of(name, today), department.group_off(turn))
  (kind, group) = if current.is_empty() {
    ("join", drawn)
  } else if drawn == current or rng.below(5) == 0 {
    ("leave", "")
  } else {
    ("move", drawn)
  }

  Change { day: today, name, kind, group }
}

fn add_on_any_line(edit department: Department, change: Change, edit rng: random.Rng) {
  department.changes.insert(rng.below(department.changes.size + 1), change)
}

// Adds some changes, from today on, that are to be tried together. Returns the last one's day.
type Draw = fn(edit Department, Int, edit random.Rng) -> Int

fn draw_regroupings(edit department: Department, today: Int, edit rng: random.Rng) -> Int {
  for name in drawn_people(1 + rng.below(3), edit rng) {
    turn = rng.below(3 * department.spacing)
    change = drawn_regrouping(department, name, today, turn, edit rng)
    add_on_any_line(edit department, change, edit rng)
  }

  today
}

// A recall is tried along with the changes before it, so that it can mend them or clash with them.
fn draw_with_recalls(edit department: Department, today: Int, edit rng: random.Rng) -> Int {
  for name in drawn_people(rng.below(3), edit rng) {
    // A recall can only come too soon after a shift if the new group's kelly day is at once.
    turn = if rng.below(3) == 0 { today + 1 } else { rng.below(3 * department.spacing) }
    change = drawn_regrouping(department, name, today, turn, edit rng)
    add_on_any_line(edit department, change, edit rng)
  }

  if rng.below(3) == 0 { return today }
  recall = drawn_recall(department, people[rng.below(people.size)], today, edit rng)
  add_on_any_line(edit department, recall, edit rng)
  recall.day
}

// The model has to see all that a draw leads to before its horizon. A recall can be 27 days after
// its draw, and a change can lead to a refusal or a transition day up to 27 days after that.
const end_of_draws = horizon - 60

// Keeps the draws that the model accepts. The program has to agree about each.
fn with_drawn_changes(take start: Department, draw: Draw, edit rng: random.Rng) -> Department {
  var department = start, today = rng.below(2)
  while today < end_of_draws {
    var next = copy department
    last_day = draw(edit next, today, edit rng)
    refusal = next.refusal()
    expect refusal_of(next) == refusal
    if refusal is none { department = next }
    today = last_day + 1 + rng.below(if rng.below(4) == 0 { 50 } else { 3 })
  }

  department
}

fn check_against_model(draw: Draw, spacing: Spacing, smallest: Int, days_later: Int, seed: Int) {
  first_shift = day("2027-01-01")
  rows = even_roster(spacing, smallest, [[1], [2], []], seed)
  var rng = random.new(seed)
  department = with_drawn_changes(
    Department { first_shift, spacing, roster: rows, changes: [] },
    draw,
    edit rng,
  )

  text = print(plan_of(department, days_later))
  expect not text.contains(" \n")

  (months, some(pages)) = text.cut_text("\nMember by member\n================\n") else {
    panic("the calendar goes member by member")
  }

  first = days_later / 27 * 27
  days = List.filled_by((days_later + 365) / 27 * 27 + 27 - first, at => first + at)
  table_rows = months.lines().filter(line => {
    line.has('|') and not line.starts_with(" ") and not line.starts_with("Platoon")
  })

  expect table_rows.map(bare_words) == department.tables(days)
  expect pages.lines().filter(line => not line.is_blank()).map(bare_words)
    == department.member_pages(days)
}

fn bare_words(line: Str) -> Text { line.words().filter(word => word != "|").join(" ") }

// A calendar that begins this late still ends before the model's horizon.
type DaysLater = Int where 0 <= it <= 180

test "with drawn changes, the refusals and the calendar match a slow model's" (
  spacing: Spacing,
  is_staffed: Bool,
  days_later: DaysLater,
  seed: Int,
) {
  check_against_model(draw_regroupings, spacing, Int(is_staffed), days_later, seed)
}

test "at every spacing, the first year and a later one match the slow model" {
  (spacing, days_later) = (Spacing(each(2..=9)), each(0, 100))
  check_against_model(draw_regroupings, spacing, 0, days_later, seed: spacing + days_later)
}

test "with drawn recalls too, the refusals and the calendar match the slow model's" (
  spacing: Spacing,
  is_staffed: Bool,
  days_later: DaysLater,
  seed: Int,
) {
  check_against_model(draw_with_recalls, spacing, Int(is_staffed), days_later, seed)
}

test "at every spacing, recalls match the slow model" {
  (spacing, seed) = (Spacing(each(2..=9)), each(0..3))
  check_against_model(draw_with_recalls, spacing, 0, 0, seed: 10 * spacing + seed)
}

// Crowds recalls, leaves and joins onto three dates, and checks them only once they're all in. So a
// shift can have several recalls, the groups can change under them, and several dates can be bad.
fn with_crowded_dates(spacing: Spacing, seed: Int) -> Department {
  var rng = random.new(seed)
  larger = List.filled_by(3, _ => [Group(1), 2].filter(_ => rng.below(2) == 0))
  rows = even_roster(spacing, 1 + rng.below(2), larger, seed)
  var department = Department { first_shift: day("2027-01-01"), spacing, roster: rows, changes: [] }
  var staying = copy rows, today = rng.below(2)
  for _ in 0..3 {
    var made = List<Change>()
    if rng.below(3) == 0 {
      name = staying.remove(rng.below(staying.size)).name
      made.push(Change { day: today, name, kind: "leave", group: "" })
    }

    if rng.below(3) == 0 {
      group = department.group_off(today + rng.below(2))
      made.push(Change { day: today, name: "new{today}", kind: "join", group })
    }

    for Row { name, platoon, group } in staying {
      if "{letters[platoon]}{group}" == department.group_off(today) and rng.below(3) == 0 {
        made.push(Change { day: today, name, kind: "recall", group: "" })
      }
    }

    for change in made { add_on_any_line(edit department, change, edit rng) }
    today += 1 + rng.below(150)
  }

  department
}

test "with many changes on one date, the refusals match the slow model's" (
  spacing: Spacing,
  seed: Int,
) {
  department = with_crowded_dates(spacing, seed)
  expect refusal_of(department) == department.refusal()
}

test "at narrow spacings, crowded dates are refused as the slow model refuses them" {
  department = with_crowded_dates(Spacing(each(2, 3)), each(0..60))
  expect refusal_of(department) == department.refusal()
}
