// A whole department's rotation, which exists only if its kelly days are spread evenly.
part proofs/schedule_lemmas

import ./career { Career }
import ./headcount { GroupSize }
import ./rotation { Pattern, Platoon, Shift, Spacing }
import ./tally { Tally, are_tallies_of, is_quiet, number_off, number_recalled, standing }

// Within a kelly group, members are listed in the order of their careers here.
pub type Schedule { pub readonly careers: List<Career>, pub readonly spacing: Spacing }
  claim every career in @careers { career.history.uses_spacing(@spacing) }
  claim is_always_even(@careers)
  claim every date: Shift { has_even_number_off(@careers, date) }

// On every date, the kelly groups are the same size, give or take one.
spec fn is_always_even(careers: [Career]) -> Bool {
  every date: Shift { headcount.is_even(standing(careers, date)) }
}

// The number who really have a kelly day on this date is within one of every group's size.
spec fn has_even_number_off(careers: [Career], date: Shift) -> Bool {
  opaque
  every turn: Shift {
    -1 <= headcount.group_size(standing(careers, date), turn) - number_off(careers, date) <= 1
  }
}

// The largest and smallest kelly groups on a shift when they differ by more than one member.
pub data Uneven { shift: Shift, largest: GroupSize, smallest: GroupSize }

pub fn Uneven.message(self) -> Text {
  sizes = "{@largest.text()}, but {@smallest.text()}"
  "kelly groups may differ in size by one at most: {sizes}"
}

// A shift whose recalls leave the number off on kelly more than one below the largest group's size.
pub data TooFewOff { shift: Shift, off: Int, largest: GroupSize }

pub fn TooFewOff.message(self) -> Text {
  numbers = "recalls leave {@off} off, but {@largest.text()}"
  "the number off on kelly may be one below the largest group at most: {numbers}"
}

// A refusal sends the scheduler to two groups that really are too far apart on that date.
spec fn Uneven.is_true_of(self, careers: [Career]) -> Bool {
  @largest.is_true_of(standing(careers, @shift))
    and @smallest.is_true_of(standing(careers, @shift))
    and @largest.size > @smallest.size + 1
}

spec fn is_first_with_too_few(found: TooFewOff, careers: [Career]) -> Bool {
  opaque
  found.off == number_off(careers, found.shift)
    and found.largest.is_largest_of(standing(careers, found.shift))
    and not has_even_number_off(careers, found.shift)
    and every date in 0..found.shift { has_even_number_off(careers, date) }
}

pub fn Schedule.new(take careers: List<Career>, spacing: Spacing) -> Schedule {
  proved require every career in careers { career.history.uses_spacing(spacing) }

  claim succeeds
    == (is_always_even(careers) and every date: Shift { has_even_number_off(careers, date) })
  claim if succeeds { result.careers == careers and result.spacing == spacing }
  claim if fails Uneven(found) { found.is_true_of(careers) }

  // Recalls are only blamed if the groups are even on every date, and then at the first bad one.
  claim if fails TooFewOff(found) {
    is_always_even(careers) and is_first_with_too_few(found, careers)
  }

  tallies = tally.tally_changes(careers, spacing)
  check_groups_are_even(tallies, proof_only(careers))
  check_enough_are_off(tallies, proof_only(careers))
  Schedule { careers, spacing }
}

// No group may have two members more than another.
fn check_groups_are_even(tallies: [Tally], careers: ProofOnly<[Career]>) {
  proved require are_tallies_of(tallies, careers)

  claim succeeds == is_always_even(careers)
  claim if fails Uneven(found) { found.is_true_of(careers) }

  for Tally { shift, largest, smallest, .. } in tallies {
    if largest.size > smallest.size + 1 { fail Uneven { shift, largest, smallest } }
  }

  prove every date: Shift { headcount.is_even(standing(careers, date)) } by {
    quiet_dates_stay_even(careers, date)
  }
}

// Recalls may not leave a shift with two fewer off than the largest group has members.
fn check_enough_are_off(tallies: [Tally], careers: ProofOnly<[Career]>) {
  proved require are_tallies_of(tallies, careers) and is_always_even(careers)

  claim succeeds == every date: Shift { has_even_number_off(careers, date) }
  claim if fails TooFewOff(found) { is_first_with_too_few(found, careers) }

  prove every date: Shift {
    if is_quiet(careers, date) { has_even_number_off(careers, date) }
  } by {
    quiet_dates_have_enough_off(careers, date)
  }

  for at, Tally { shift, largest, off, .. } in tallies {
    proof largest_group_decides(tallies[at], careers)
    if off < largest.size - 1 { fail TooFewOff { shift, off, largest } }
  }
}

pub fn Schedule.spacing_days(self) -> Int { rotation.platoon_count * @spacing }

// A member, and a group that they're listed under.
pub data Place { career: read Career, pattern: Pattern }

// Returns a place for each member and each of the platoon's groups that they're in on these shifts.
pub fn Schedule.places_in(self, platoon: Platoon, shifts: [Shift]) -> List<Place> {
  // Nobody is left out, listed twice or put with another platoon.
  claim is_permutation(result, @careers.flat_map(career => {
    in_platoon = career.history.patterns_on(shifts).filter(pattern => pattern.platoon == platoon)
    in_platoon.map(pattern => Place { career, pattern })
  }))

  var places = List<Place>()
  for career in @careers {
    for pattern in career.history.patterns_on(shifts) {
      if pattern.platoon == platoon { places.push(Place { career, pattern }) }
    }
  }

  places.sorted_by(place => place.pattern.group)
}

// Returns everyone who's a member on any of these shifts, in the first group that they're in.
pub fn Schedule.first_places(self, shifts: [Shift]) -> List<Place> {
  claim is_permutation(result, @careers.filter_map(career => {
    career.history.first_pattern_on(shifts).map(pattern => Place { career, pattern })
  }))

  places = @careers.filter_map(career => {
    Place { career, pattern: try career.history.first_pattern_on(shifts) }
  })

  places.sorted_by(place => (place.pattern.platoon.first_shift, place.pattern.group))
}

pub fn Schedule.members_off(self, shift: Shift) -> Size {
  claim result
    == headcount.group_size(standing(@careers, shift), shift)
      - @careers.count(career => career.history.is_recalled(shift))

  @careers.count(career => career.duty(shift) is :kelly_day)
}

pub fn Schedule.members_on_duty(self, shift: Shift) -> Size {
  // It's the members of that day's platoon, less those who have a kelly day or a transition day.
  claim result == @careers.count(career => {
    career.history.pattern_on(shift) is some(own)
      and own.platoon.first_shift == shift % 3
      and career.duty(shift) is not :kelly_day
      and not career.transition_days.has(shift)
  })

  @careers.count(career => career.duty(shift) is :working)
}

// Whoever is recalled, shifts with the same groups have the same number off, give or take one.
pub proof fn shifts_have_the_same_number_off(schedule: Schedule, one: Shift, other: Shift) {
  require standing(schedule.careers, one) == standing(schedule.careers, other)

  claim schedule.members_off(one) <= schedule.members_off(other) + 1
}

// This is what the rule costs the scheduler.
pub proof fn only_one_of_a_largest_group_is_recalled(schedule: Schedule, date: Shift, turn: Shift) {
  require number_recalled(schedule.careers, date) > 0

  spec groups = standing(schedule.careers, date)
  claim number_recalled(schedule.careers, date) == 1
  claim headcount.group_size(groups, turn) <= headcount.group_size(groups, date)

  tally.only_recalls_alter_the_number_off(schedule.careers, date)
}
