// Divides a stay into stretches, in each of which time counts at one pace.
import ./clock { Minute }
import ./definitions/counting {
  are_due, are_in_order, counted_before, counted_in, is_late_at, is_true, left_by, open_among,
  when_late,
}
import ./lemmas/one_stay { late_stays_late, steady_pace }
import ./shares { shares_per_minute, shares_per_percent }
import ./stay { Deduction, Stay, percent_of }
import ./terms { Hatch }

pub data Stretch {
  from: Minute,
  to: Minute,
  is_late: Bool,  // Whether the allowance had run out when it began.
  deductions: List<Deduction?>,  // There's one place for each hatch, so two can't add up.
  open_hatches: Hatch,  // How many are open at first, and throughout if anything is deducted.
} where from < to

pub type Kind = counted | partly | excused

pub fn Stretch.kind(self) -> Kind {
  claim (result is :counted) == (left_by(@deductions, @open_hatches) == shares_per_minute)
  claim (result is :excused) == (left_by(@deductions, @open_hatches) == 0)

  if @deductions.all(deduction => deduction is none) { return :counted }
  if @pace() == 0 { :excused } else { :partly }
}

// The shares that count in each of its minutes.
pub fn Stretch.pace(self) -> Int { pace_of(@deductions, @open_hatches) }

pub fn Stretch.counted(self) -> Int { (@to - @from) * @pace() }

fn pace_of(deductions: [Deduction?], open_hatches: Hatch) -> Int {
  claim result == left_by(deductions, open_hatches)

  shares_per_minute
    - deductions.sum(deduction => percent_of(deduction)) * shares_per_percent(open_hatches)
}

pub fn divide(stay: Stay) -> List<Stretch> {
  // Rule 1: Every minute of the stay is in exactly one stretch, and no other minute is in any.
  claim every minute: Int {
    result.count(it => it.from <= minute < it.to)
      == if stay.from <= minute < stay.to { 1 } else { 0 }
  }

  claim are_in_order(result)
  claim every stretch in result { is_true(stay, stretch) }
  claim counted_in(result) == counted_before(stay, stay.to)
  claim every index, stretch in result {
    counted_in(result[..index + 1]) == counted_before(stay, stretch.to)
  }

  late_stay = stay.once_late()
  var stretches = List<Stretch>(), from = stay.from, used = 0
  while from < stay.to {
    // Counting a stretch at a time keeps pace with counting each minute.
    invariant used == counted_before(stay, from)
    invariant every done in stretches { done.to <= from }

    stretch = stretch_from(stay, late_stay, from, used)
    used += stretch.counted()
    from = stretch.to
    stretches.push(stretch)
  }

  stretches
}

// `used` is the shares that were counted before `from`.
fn stretch_from(stay: Stay, late_stay: Stay, from: Minute, used: Int) -> Stretch {
  proved require stay.from <= from < stay.to and used == counted_before(stay, from)
  proved require late_stay == when_late(stay)
  claim result.from == from and result.to <= stay.to and is_true(stay, result)
  claim counted_before(stay, result.to)
    == used + (result.to - from) * left_by(result.deductions, result.open_hatches)

  left = stay.allowed_shares - used
  is_late = left <= 0
  open_hatches = stay.open_at(from)

  // No excuse is left, so there's no need to look at each edge.
  if is_late and stay.excuses_term is :end {
    deductions: List<Deduction?> = List.filled(stay.hatches, none)
    proof late_stays_late(stay, from, stay.to)
    return Stretch { from, to: stay.to, is_late, deductions, open_hatches }
  }

  standing = if is_late { late_stay } else { stay }
  deductions = deductions_at(standing, from)
  var to = steady_until(standing, from, deductions, open_hatches)

  // The minute in which the allowance runs out is the last of its stretch.
  pace = pace_of(deductions, open_hatches)
  if not is_late and (to - from) * pace > left { to = from + left.ceil_div(pace) }
  proof steady_pace(stay, deductions, open_hatches, from, to)
  prove every minute in from..to { is_late or not is_late_at(stay, minute) } by {
    steady_pace(stay, deductions, open_hatches, from, minute)
  }

  Stretch { from, to, is_late, deductions, open_hatches }
}

fn deductions_at(stay: Stay, minute: Minute) -> List<Deduction?> {
  claim are_due(stay, result, open_among(stay, stay.hatches, minute), minute)

  List.filled_by(stay.hatches, index => stay.deduction_at(index + 1, minute))
}

// The first minute after `from` with other deductions than these, or at which fewer hatches share
// them, or else the end of the stay.
fn steady_until(stay: Stay, from: Minute, deductions: [Deduction?], open_hatches: Hatch) -> Minute {
  proved require from < stay.to and are_due(stay, deductions, open_hatches, from)
  claim from < result <= stay.to
  claim every minute in from..result { are_due(stay, deductions, open_hatches, minute) }

  is_all_counted = deductions.all(deduction => deduction is none)
  var to = stay.next_edge(from)
  while to < stay.to
      and deductions_at(stay, to) == deductions
      and (is_all_counted or stay.open_at(to) == open_hatches) {
    // Nothing changes between two edges, so it's enough to look at each edge.
    invariant every minute in from..to { are_due(stay, deductions, open_hatches, minute) }

    to = stay.next_edge(to)
  }

  to
}
