// The lemmas behind a schedule's claims.
part of schedule

proof fn quiet_dates_stay_even(careers: [Career], date: Shift) {
  require every other: Shift {
    is_quiet(careers, other) or headcount.is_even(standing(careers, other))
  }

  decreases date

  claim headcount.is_even(standing(careers, date))

  if is_quiet(careers, date) {
    tally.a_quiet_date_alters_nothing(careers, date)
    quiet_dates_stay_even(careers, date - 1)
  }
}

proof fn quiet_dates_have_enough_off(careers: [Career], date: Shift) {
  require is_always_even(careers)

  claim if is_quiet(careers, date) { has_even_number_off(careers, date) }

  if is_quiet(careers, date) {
    tally.a_quiet_date_alters_nothing(careers, date)
    tally.only_recalls_alter_the_number_off(careers, date)
  }
}

proof fn largest_group_decides(counted: Tally, careers: [Career]) {
  require is_always_even(careers) and counted.is_true_of(careers)

  claim has_even_number_off(careers, counted.shift) == (counted.off >= counted.largest.size - 1)

  tally.only_recalls_alter_the_number_off(careers, counted.shift)
}
