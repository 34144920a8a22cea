// The lemmas behind the tallies' claims.
part of tally

spec fn lists_all(days: Map<Shift, Day>, careers: [Career]) -> Bool {
  every person, career in careers {
    is_listed(days, 0, person)
      and every change in career.history.changes { lists_change(days, change, person) }
  }
}

spec fn lists_change(days: Map<Shift, Day>, change: career.Change, person: Int) -> Bool {
  days.has(change.shift) and (change.action is :recall or is_listed(days, change.shift, person))
}

spec fn is_listed(days: Map<Shift, Day>, shift: Shift, person: Int) -> Bool {
  days.get(shift) is some(day) and any one in day.to_place { one == person }
}

spec fn lists_only(days: Map<Shift, Day>, people: Int) -> Bool {
  every _, day in days {
    every person in day.to_place { person < people }
  }
}

spec fn recalls_on(days: Map<Shift, Day>, shift: Shift) -> Int { days.get(shift)?.recalls else 0 }

proof fn only_those_listed_have_moved(
  careers: [Career],
  days: Map<Shift, Day>,
  earlier: Shift,
  later: Shift,
) {
  require lists_all(days, careers) and earlier < later
  require every shift: Shift {
    if days.has(shift) { not earlier < shift < later }
  }

  claim every person, career in careers {
    is_listed(days, later, person)
      or career.history.pattern_on(earlier) == career.history.pattern_on(later)
  } by {
    only_a_change_alters_the_group(careers[person].history, earlier, later)
  }
}

pub proof fn only_recalls_alter_the_number_off(careers: [Career], date: Shift) {
  claim number_off(careers, date)
    == headcount.group_size(standing(careers, date), date) - number_recalled(careers, date)
}

pub proof fn a_quiet_date_alters_nothing(careers: [Career], date: Shift) {
  require is_quiet(careers, date)

  claim standing(careers, date) == standing(careers, date - 1)
  claim number_recalled(careers, date) == 0

  prove every career in careers {
    career.history.pattern_on(date - 1) == career.history.pattern_on(date)
  } by {
    only_a_change_alters_the_group(career.history, date - 1, date)
  }
}
