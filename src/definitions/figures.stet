// What the figures on a sheet have to be. Only claims use this.
import ../rows { Less, Row }
import ../stay { Deduction }
import ../stretches { Stretch }
import ./counting { counted_in }

pub spec fn is_row_for(stretches: [Stretch], index: Int, row: Row) -> Bool {
  stretches.get(index) == row.stretch
    and row.total == counted_in(stretches[..index + 1])
    and row.is_first_late
      == (row.stretch.is_late and every earlier in stretches[..index] { not earlier.is_late })
}

// Each deduction that's made is listed once, and no other is.
pub spec fn are_groups_of(deductions: [Deduction?], per_percent: Int, groups: [Less]) -> Bool {
  (every place in deductions {
    place is none or any less in groups { place == less.deduction }
  })
    and (every later in 0..groups.size {
      every earlier in 0..later { groups[earlier].deduction != groups[later].deduction }
    })
    and every less in groups { is_group_of(deductions, per_percent, less) }
}

// It names just the hatches where its deduction is made, once each, and takes off their time.
spec fn is_group_of(deductions: [Deduction?], per_percent: Int, less: Less) -> Bool {
  (every hatch in less.hatches {
    1 <= hatch <= deductions.size and deductions[hatch - 1] == less.deduction
  })
    and (every index, place in deductions {
      if place == less.deduction {
        any hatch in less.hatches { hatch == index + 1 }
      }
    })
    and less.hatches.size > 0
    and less.hatches.size == deductions.count_of(less.deduction)
    and less.shares == per_percent * less.deduction.percent * less.hatches.size
}

// `cents` is the whole number that's nearest to the fraction, and the higher one in a tie.
pub spec fn is_nearest(cents: Int, numerator: Int, denominator: Int) -> Bool {
  -denominator < 2 * (cents * denominator - numerator) <= denominator
}
