// That the figures on a sheet's lines account for every minute.
import ../definitions/counting { as_it_stands, counted_before, is_true }
import ../lemmas/one_stay { a_minute_adds_up }
import ../rows { grouped, rows_of }
import ../shares { shares_per_minute }
import ../stay { Stay }
import ../stretches { Stretch, divide }

// Each running total is what counting minute by minute from the arrival comes to.
pub proof fn totals_are_true(stay: Stay) {
  claim if divide(stay) returns stretches and rows_of(stretches) returns rows {
    every row in rows { row.total == counted_before(stay, row.stretch.to) }
  }
}

// Rule 1: However many hatches are open, what a minute adds to the count and what the sheet takes
// off it come to exactly one minute, and neither is negative.
pub proof fn each_minute_adds_up(stay: Stay, stretch: Stretch, minute: Int) {
  require is_true(stay, stretch), stay.from <= stretch.from <= minute < stretch.to

  spec counted = counted_before(stay, minute + 1) - counted_before(stay, minute)
  spec length = stretch.to - stretch.from
  claim 0 <= counted <= shares_per_minute
  claim if grouped(stretch) returns groups {
    length * counted + groups.sum(less => less.shares) == length * shares_per_minute
  }

  a_minute_adds_up(
    as_it_stands(stay, stretch.is_late),
    stretch.deductions,
    stretch.open_hatches,
    minute,
  )
}
