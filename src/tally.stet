// Counts the kelly groups, and the members who are off, on each shift where those can change.
part proofs/tally_lemmas

import ./career { Career, only_a_change_alters_the_group }
import ./headcount { GroupSize, Headcount }
import ./rotation { Pattern, Shift, Spacing }

// The largest group, the smallest and the number off on kelly, after all of a shift's changes.
pub data Tally { shift: Shift, largest: GroupSize, smallest: GroupSize, off: Int }

pub spec fn Tally.is_true_of(self, careers: [Career]) -> Bool {
  @largest.is_largest_of(standing(careers, @shift))
    and @smallest.is_smallest_of(standing(careers, @shift))
    and @off == number_off(careers, @shift)
}

// The group that each person is in on this date, if any.
pub spec fn standing(careers: [Career], date: Shift) -> List<Pattern?> {
  careers.map(career => career.history.pattern_on(date))
}

pub spec fn number_off(careers: [Career], date: Shift) -> Int {
  careers.count(career => career.duty(date) is :kelly_day)
}

pub spec fn number_recalled(careers: [Career], date: Shift) -> Int {
  careers.count(career => career.history.is_recalled(date))
}

// A quiet date is any after the first shift on which nobody has a change.
pub spec fn is_quiet(careers: [Career], date: Shift) -> Bool {
  date > 0 and every career in careers, change in career.history.changes { change.shift != date }
}

// The tallies are true and in date order, and only quiet dates are left out.
pub spec fn are_tallies_of(tallies: [Tally], careers: [Career]) -> Bool {
  (every tally in tallies { tally.is_true_of(careers) })
    and (every later in 0..tallies.size, earlier in 0..later {
      tallies[earlier].shift < tallies[later].shift
    })
    and every date: Shift {
      is_quiet(careers, date) or any tally in tallies { tally.shift == date }
    }
}

// Returns a tally for the first shift, and for each later one that has a change.
pub fn tally_changes(careers: [Career], spacing: Spacing) -> List<Tally> {
  proved require every career in careers { career.history.uses_spacing(spacing) }

  claim are_tallies_of(result, careers)

  days = changes_by_shift(careers)
  shifts = days.keys().sorted()
  var count = Headcount.new(careers.size, spacing), tallies = List<Tally>()
  for at, shift in shifts {
    invariant count.patterns.size == careers.size and count.spacing == spacing
    invariant if at > 0 { count.patterns == standing(careers, shifts[at - 1]) }
    invariant tallies.size == at
    invariant every done, tally in tallies {
      tally.shift == shifts[done] and tally.is_true_of(careers)
    }

    day = days.get(shift) else panic("that's one of its keys")
    if at > 0 {
      proof only_those_listed_have_moved(careers, days, shifts[at - 1], shift)
    }

    place_all(edit count, careers, day.to_place, shift)

    proof only_recalls_alter_the_number_off(careers, shift)
    (largest, smallest) = count.extremes()
    tallies.push(Tally { shift, largest, smallest, off: count.size_on(shift) - day.recalls })
  }

  prove tallies.map(tally => tally.shift) == shifts
  prove every date: Shift { is_quiet(careers, date) or shifts.has(date) }
  tallies
}

// Puts these people in the groups that they have on this shift. Everyone else is there already.
fn place_all(edit count: Headcount, careers: [Career], people: [Size], shift: Shift) {
  proved require count.patterns.size == careers.size
  proved require every career in careers { career.history.uses_spacing(count.spacing) }
  proved require every person, career in careers {
    people.has(person) or count.patterns[person] == career.history.pattern_on(shift)
  }

  proved require every person in people { person < careers.size }

  claim count.patterns == standing(careers, shift) and count.spacing == old count.spacing

  for at, person in people {
    invariant every other, career in careers {
      people[at..].has(other) or count.patterns[other] == career.history.pattern_on(shift)
    }

    count.place(person, careers[person].history.pattern_on(shift))
  }
}

// One shift's changes: who joins, moves or leaves, by their place in the careers, and how many are
// recalled. On the first shift, everyone has to be placed.
data Day { to_place: List<Size> = [], recalls: Size = 0 }

fn changes_by_shift(careers: [Career]) -> Map<Shift, Day> {
  claim result.has(0) and lists_all(result, careers) and lists_only(result, careers.size)
  claim every shift: Shift { recalls_on(result, shift) == number_recalled(careers, shift) }

  var days = Map<Shift, Day>()
  days[0] = Day {}
  for person, career in careers {
    invariant days.has(0) and lists_all(days, careers[..person]) and lists_only(days, careers.size)
    invariant every shift: Shift {
      recalls_on(days, shift) == number_recalled(careers[..person], shift)
    }

    days.get_or_insert(0, Day {}).to_place.push(person)
    for at, change in career.history.changes {
      invariant lists_all(days, careers[..person]) and lists_only(days, careers.size)
      invariant is_listed(days, 0, person)
      invariant every made in career.history.changes[..at] { lists_change(days, made, person) }
      invariant every shift: Shift {
        recalls_on(days, shift)
          == number_recalled(careers[..person], shift)
            + Int(any made in career.history.changes[..at] {
              made.shift == shift and made.action is :recall
            })
      }

      edit day = days.get_or_insert(change.shift, Day {})
      if change.action is :recall { day.recalls += 1 } else { day.to_place.push(person) }
    }
  }

  days
}
