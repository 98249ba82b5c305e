// Works out the figures on each line of a time sheet. sheet_text.stet puts them into words.
import ./definitions/counting { counted_in, left_by, one_percent, percent_in }
import ./definitions/figures { are_groups_of, is_row_for }
import ./shares { shares_per_minute, shares_per_percent }
import ./stay { Deduction }
import ./stretches { Stretch }

// What one deduction takes off a stretch, at all the hatches where it's made.
pub data Less { deduction: Deduction, hatches: List<Int>, shares: Int }

pub data Row {
  stretch: Stretch,
  is_first_late: Bool,
  total: Int,  // The shares that are counted up to its end.
}

pub fn rows_of(stretches: [Stretch]) -> List<Row> {
  claim result.size == stretches.size
  claim every index, row in result { is_row_for(stretches, index, row) }

  var rows = List<Row>(), total = 0, was_late = false
  for index, stretch in stretches {
    invariant rows.size == index and total == counted_in(stretches[..index])
    invariant was_late == any earlier in stretches[..index] { earlier.is_late }

    total += stretch.counted()
    rows.push(Row { stretch, is_first_late: stretch.is_late and not was_late, total })
    was_late = was_late or stretch.is_late
  }

  rows
}

// A stretch's different deductions.
pub fn grouped(stretch: Stretch) -> List<Less> {
  spec length = stretch.to - stretch.from
  claim are_groups_of(stretch.deductions, length * one_percent(stretch.open_hatches), result)

  // Rule 2: What's counted and what's taken off add up to the whole stretch, so nothing is taken
  // off twice.
  claim length * left_by(stretch.deductions, stretch.open_hatches) + result.sum(less => less.shares)
    == length * shares_per_minute

  per_percent = (stretch.to - stretch.from) * shares_per_percent(stretch.open_hatches)
  var groups = List<Less>()
  for index, place in stretch.deductions {
    invariant are_groups_of(stretch.deductions[..index], per_percent, groups)
    invariant groups.sum(less => less.shares)
      == per_percent * percent_in(stretch.deductions[..index])

    deduction = place else continue
    shares = per_percent * deduction.percent
    if groups.find_where(less => less.deduction == deduction) is some(at) {
      groups[at].hatches.push(index + 1)
      groups[at].shares += shares
    } else {
      groups.push(Less { deduction, hatches: [index + 1], shares })
    }
  }

  groups
}
