// Why a year that's taken from a table has all its months and days.
part of lunar

// The months of one year lie side by side in the table, so filtering by year leaves no hole.
proof fn one_year_so_far(months: [Month], year: Int) {
  require run_from_new_year(months)
  decreases months.size

  spec kept = months.filter(month => month.year == year)
  spec last = months[months.size - 1]

  claim if kept.size == 0 {
    last.year != year
  } else {
    run_from_new_year(kept)
      and if last.year == year {
        kept[kept.size - 1] == last
      } else {
        last.year > year
          and kept[kept.size - 1].number == 12
          and kept[kept.size - 1].last_day() <= last.last_day()
      }
  }

  if months.size > 1 {
    before = months[..months.size - 1]
    one_year_so_far(before, year)
  }
}

proof fn one_year_is_whole(months: [Month], year: Int) {
  require are_whole_years(months)

  spec kept = months.filter(month => month.year == year)

  claim kept.size == 0 or are_whole_years(kept)

  one_year_so_far(months, year)
}

proof fn year_has_every_month_and_day(months: [Month]) {
  require run_from_new_year(months)
  decreases months.size

  spec first_day = months[0].first_day
  spec last = months[months.size - 1]

  claim every wanted in 1..=last.number {
    months.any(month => month.number == wanted and not month.leap)
  }

  claim every day: Day {
    if first_day <= day <= last.last_day() { months.any(month => month.has(day)) }
  }

  claim every month in months {
    first_day <= month.first_day and month.last_day() <= last.last_day()
  }

  claim every month in months {
    if month.first_day == first_day { month.number == 1 }
  }

  claim last.last_day() - first_day + 1 >= 29 * last.number

  if months.size > 1 {
    before = months[..months.size - 1]
    year_has_every_month_and_day(before)
  }
}
