// A whole department's rotation, which exists only if its kelly days are spread evenly.
import ./career { Career }
import ./headcount { Headcount, Uneven }
import ./rotation { Pattern, Platoon, Shift, Spacing }

// A row of the roster.
pub data Member { name: Text, pattern: Pattern }

// Within a kelly group, members are listed in the order of their careers here.
pub type Schedule { pub readonly careers: List<Career>, pub readonly spacing: Spacing }
  claim every career in @careers { career.history.has_spacing(@spacing) }
  claim is_always_even(@careers)

// With the groups as they stand on any date, every shift has the same number of members off on
// kelly days, give or take one.
spec fn is_always_even(careers: [Career]) -> Bool {
  every date: Shift { headcount.is_even(standing(careers, date)) }
}

spec fn standing(careers: [Career], date: Shift) -> List<Pattern?> {
  careers.map(career => career.history.pattern_on(date))
}

pub fn Schedule.new(careers: [Career], spacing: Spacing) -> Schedule {
  proved require every career in careers { career.history.has_spacing(spacing) }

  claim succeeds == is_always_even(careers)
  claim if succeeds { result.careers == careers and result.spacing == spacing }

  // A refusal sends the scheduler to two groups that really are too far apart on that date.
  claim if fails Uneven { shift: date, largest: large, smallest: small } {
    large.is_true_of(standing(careers, date))
      and small.is_true_of(standing(careers, date))
      and large.size > small.size + 1
  }

  placed_on = people_to_place(careers)
  var count = Headcount.new(careers.size, spacing)
  for shift in 0..=(placed_on.keys().max() else 0) {
    people = placed_on.get(shift) else continue
    for person in people {
      count.place(person, careers[person].history.pattern_on(shift))
    }

    count.check(shift)
  }

  Schedule { careers, spacing }
}

// Lists everyone under the first shift, and then under each shift on which they have a change.
fn people_to_place(careers: [Career]) -> Map<Shift, List<Size>> {
  var people = Map<Shift, List<Size>>()
  for person, career in careers {
    people.get_or_insert(0, []).push(person)
    for change in career.history.changes { people.get_or_insert(change.shift, []).push(person) }
  }

  people
}

pub fn Schedule.spacing_days(self) -> Int { rotation.platoon_count * @spacing }

// A member, and a group that they're listed under.
pub data Place { career: read Career, pattern: Pattern }

// Returns a place for each member and each of the platoon's groups that they're in on these shifts.
pub fn Schedule.places_in(self, platoon: Platoon, shifts: [Shift]) -> List<Place> {
  // Nobody is left out, listed twice or put with another platoon.
  claim is_permutation(result, @careers.flat_map(career => {
    in_platoon = career.history.patterns_on(shifts).filter(pattern => pattern.platoon == platoon)
    in_platoon.map(pattern => Place { career, pattern })
  }))

  var places = List<Place>()
  for career in @careers {
    for pattern in career.history.patterns_on(shifts) {
      if pattern.platoon == platoon { places.push(Place { career, pattern }) }
    }
  }

  places.sorted_by(place => place.pattern.group)
}

// Returns everyone who's a member on any of these shifts, in the first group that they're in.
pub fn Schedule.first_places(self, shifts: [Shift]) -> List<Place> {
  places = @careers.filter_map(career => {
    Place { career, pattern: try career.history.first_pattern_on(shifts) }
  })

  places.sorted_by(place => (place.pattern.platoon.first_shift, place.pattern.group))
}

pub fn Schedule.members_off(self, shift: Shift) -> Size {
  claim result == @careers.count(career => career.duty(shift) is :kelly_day)

  @careers.count(career => career.duty(shift) is :kelly_day)
}
