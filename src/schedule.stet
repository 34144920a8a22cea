// A whole department's rotation, which exists only if its kelly days are spread evenly.
import ./career { Career, only_a_change_alters_the_group }
import ./headcount { Headcount, TooFewOff, Uneven }
import ./rotation { Pattern, Platoon, Shift, Spacing }

// A row of the roster.
pub data Member { name: Text, pattern: Pattern }

// Within a kelly group, members are listed in the order of their careers here.
pub type Schedule { pub readonly careers: List<Career>, pub readonly spacing: Spacing }
  claim every career in @careers { career.history.uses_spacing(@spacing) }
  claim is_always_even(@careers)
  claim every date: Shift { has_even_number_off(@careers, date) }

// On every date, the kelly groups are the same size, give or take one.
spec fn is_always_even(careers: [Career]) -> Bool {
  every date: Shift { headcount.is_even(standing(careers, date)) }
}

// The number who really have a kelly day on this date is within one of every group's size.
spec fn has_even_number_off(careers: [Career], date: Shift) -> Bool {
  opaque
  every turn: Shift {
    -1 <= headcount.group_size(standing(careers, date), turn) - number_off(careers, date) <= 1
  }
}

spec fn number_off(careers: [Career], date: Shift) -> Int {
  careers.count(career => career.duty(date) is :kelly_day)
}

spec fn standing(careers: [Career], date: Shift) -> List<Pattern?> {
  careers.map(career => career.history.pattern_on(date))
}

pub fn Schedule.new(careers: [Career], spacing: Spacing) -> Schedule {
  proved require every career in careers { career.history.uses_spacing(spacing) }

  claim succeeds
    == (is_always_even(careers) and every date: Shift { has_even_number_off(careers, date) })
  claim if succeeds { result.careers == careers and result.spacing == spacing }

  // A refusal sends the scheduler to two groups that really are too far apart on that date.
  claim if fails Uneven { shift: date, largest: large, smallest: small } {
    large.is_true_of(standing(careers, date))
      and small.is_true_of(standing(careers, date))
      and large.size > small.size + 1
  }

  // Recalls are only blamed if the groups are even on every date, and then at the first bad one.
  claim if fails TooFewOff(found) {
    is_always_even(careers) and is_first_with_too_few(found, careers)
  }

  recalls = recalls_by_shift(careers)
  placed_on = people_to_place(careers)
  last = placed_on.keys().max() else 0
  prove every shift: Shift {
    if placed_on.has(shift) { shift <= last }
  }

  prove every person, career in careers {
    every change in career.history.changes {
      is_listed(placed_on, change.shift, person) and change.shift <= last
    }
  }

  var count = Headcount.new(careers.size, spacing), too_few: TooFewOff? = none
  for shift in 0..last + 1 {
    invariant count.patterns.size == careers.size and count.spacing == spacing
    invariant if shift > 0 { count.patterns == standing(careers, shift - 1) }
    invariant every date in 0..shift { headcount.is_even(standing(careers, date)) }
    invariant if too_few is some(found) {
      is_first_with_too_few(found, careers)
    } else {
      every date in 0..shift { has_even_number_off(careers, date) }
    }

    prove every person, career in careers {
      is_listed(placed_on, shift, person)
        or count.patterns[person] == career.history.pattern_on(shift)
    } by {
      if shift > 0 {
        only_a_change_alters_the_group(careers[person].history, shift - 1, shift)
      }
    }

    people = placed_on.get(shift) else {
      prove count.patterns == standing(careers, shift)
      prove number_recalled(careers, shift) == 0
      proof only_recalls_alter_the_number_off(careers, shift)
      continue
    }

    for at, person in people {
      invariant count.patterns.size == careers.size and count.spacing == spacing
      invariant every other, career in careers {
        people[at..].has(other) or count.patterns[other] == career.history.pattern_on(shift)
      }

      count.place(person, careers[person].history.pattern_on(shift))
    }

    prove count.patterns == standing(careers, shift)
    count.check(shift)
    proof only_recalls_alter_the_number_off(careers, shift)

    // This refusal waits until the end, since uneven groups on a later date come ahead of it.
    if too_few is none and recalls.get(shift) is some(recalled) {
      too_few = count.too_few_off(shift, recalled)
    }
  }

  prove every date: Shift {
    if date > last { standing(careers, date) == standing(careers, last) }
  } by {
    groups_stay_after_the_last_change(careers, last, date)
  }

  if too_few is some(found) { fail found }
  prove every date: Shift {
    if date > last { has_even_number_off(careers, date) }
  } by {
    prove number_recalled(careers, date) == 0
    only_recalls_alter_the_number_off(careers, date)
  }

  Schedule { careers, spacing }
}

spec fn is_first_with_too_few(found: TooFewOff, careers: [Career]) -> Bool {
  opaque
  found.off == number_off(careers, found.shift)
    and found.largest.is_largest_of(standing(careers, found.shift))
    and not has_even_number_off(careers, found.shift)
    and every date in 0..found.shift { has_even_number_off(careers, date) }
}

// Counts the members who are recalled, for each shift that has any.
fn recalls_by_shift(careers: [Career]) -> Map<Shift, Size> {
  claim every shift: Shift {
    (result.get(shift) else 0) == number_recalled(careers, shift)
  }

  var recalls = Map<Shift, Size>()
  for person, career in careers {
    invariant every shift: Shift {
      (recalls.get(shift) else 0) == number_recalled(careers[..person], shift)
    }

    for at, change in career.history.changes {
      invariant every shift: Shift {
        (recalls.get(shift) else 0)
          == number_recalled(careers[..person], shift)
            + Int(any made in career.history.changes[..at] {
              made.shift == shift and made.action is :recall
            })
      }

      if change.action is :recall { recalls.get_or_insert(change.shift, 0) += 1 }
    }
  }

  recalls
}

spec fn number_recalled(careers: [Career], date: Shift) -> Int {
  careers.count(career => career.history.is_recalled(date))
}

proof fn only_recalls_alter_the_number_off(careers: [Career], date: Shift) {
  spec groups = standing(careers, date)
  spec off = headcount.group_size(groups, date) - number_recalled(careers, date)
  claim number_off(careers, date) == off
  claim if headcount.is_even(groups) and number_recalled(careers, date) == 0 {
    has_even_number_off(careers, date)
  }

  claim if headcount.is_even(groups) {
    has_even_number_off(careers, date)
      == every turn: Shift { headcount.group_size(groups, turn) <= off + 1 }
  }
}

// Lists everyone under the first shift, and then under each shift on which they have a change.
fn people_to_place(careers: [Career]) -> Map<Shift, List<Size>> {
  claim lists_all(result, careers)
  claim every _, listed in result {
    every person in listed { person < careers.size }
  }

  var people = Map<Shift, List<Size>>()
  for person, career in careers {
    invariant lists_all(people, careers[..person])
    invariant every _, listed in people {
      every one in listed { one < careers.size }
    }

    people.get_or_insert(0, []).push(person)
    for at, change in career.history.changes {
      invariant lists_all(people, careers[..person]) and is_listed(people, 0, person)
      invariant every made in career.history.changes[..at] { is_listed(people, made.shift, person) }
      invariant every _, listed in people {
        every one in listed { one < careers.size }
      }

      people.get_or_insert(change.shift, []).push(person)
    }
  }

  people
}

spec fn lists_all(people: Map<Shift, List<Size>>, careers: [Career]) -> Bool {
  every person, career in careers {
    is_listed(people, 0, person)
      and every change in career.history.changes { is_listed(people, change.shift, person) }
  }
}

spec fn is_listed(people: Map<Shift, List<Size>>, shift: Shift, person: Int) -> Bool {
  people.get(shift) is some(listed) and any one in listed { one == person }
}

proof fn groups_stay_after_the_last_change(careers: [Career], last: Shift, date: Shift) {
  require every career in careers, change in career.history.changes { change.shift <= last }

  claim if date > last { standing(careers, date) == standing(careers, last) }
}

pub fn Schedule.spacing_days(self) -> Int { rotation.platoon_count * @spacing }

// A member, and a group that they're listed under.
pub data Place { career: read Career, pattern: Pattern }

// Returns a place for each member and each of the platoon's groups that they're in on these shifts.
pub fn Schedule.places_in(self, platoon: Platoon, shifts: [Shift]) -> List<Place> {
  // Nobody is left out, listed twice or put with another platoon.
  claim is_permutation(result, @careers.flat_map(career => {
    in_platoon = career.history.patterns_on(shifts).filter(pattern => pattern.platoon == platoon)
    in_platoon.map(pattern => Place { career, pattern })
  }))

  var places = List<Place>()
  for career in @careers {
    for pattern in career.history.patterns_on(shifts) {
      if pattern.platoon == platoon { places.push(Place { career, pattern }) }
    }
  }

  places.sorted_by(place => place.pattern.group)
}

// Returns everyone who's a member on any of these shifts, in the first group that they're in.
pub fn Schedule.first_places(self, shifts: [Shift]) -> List<Place> {
  claim is_permutation(result, @careers.filter_map(career => {
    career.history.first_pattern_on(shifts).map(pattern => Place { career, pattern })
  }))

  places = @careers.filter_map(career => {
    Place { career, pattern: try career.history.first_pattern_on(shifts) }
  })

  places.sorted_by(place => (place.pattern.platoon.first_shift, place.pattern.group))
}

pub fn Schedule.members_off(self, shift: Shift) -> Size {
  claim result
    == headcount.group_size(standing(@careers, shift), shift)
      - @careers.count(career => career.history.is_recalled(shift))

  @careers.count(career => career.duty(shift) is :kelly_day)
}

pub fn Schedule.members_on_duty(self, shift: Shift) -> Size {
  // It's the members of that day's platoon, less those who have a kelly day or a transition day.
  claim result == @careers.count(career => {
    career.history.pattern_on(shift) is some(own)
      and own.platoon.first_shift == shift % 3
      and career.duty(shift) is not :kelly_day
      and not career.transition_days.has(shift)
  })

  @careers.count(career => career.duty(shift) is :working)
}

// Whoever is recalled, shifts with the same groups have the same number off, give or take one.
pub proof fn shifts_have_the_same_number_off(plan: Schedule, one: Shift, other: Shift) {
  require standing(plan.careers, one) == standing(plan.careers, other)

  claim plan.members_off(one) <= plan.members_off(other) + 1
}

// This is what the rule costs the scheduler.
pub proof fn only_one_of_a_largest_group_is_recalled(plan: Schedule, date: Shift, turn: Shift) {
  require number_recalled(plan.careers, date) > 0

  spec groups = standing(plan.careers, date)
  claim number_recalled(plan.careers, date) == 1
  claim headcount.group_size(groups, turn) <= headcount.group_size(groups, date)

  only_recalls_alter_the_number_off(plan.careers, date)
}
