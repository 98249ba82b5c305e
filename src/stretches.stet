// Divides a stay into stretches, in each of which time counts at one pace.
import ./clock { Minute }
import ./stay { Deduction, Stay, percent_of }

pub data Stretch {
  from: Minute,
  to: Minute,
  is_late: Bool,                 // Whether the allowance had run out when it began.
  deductions: List<Deduction?>,  // There's one place for each hatch, so two can't add up.
} where from < to

pub type Kind = counted | partly | excused

pub fn Stretch.kind(self) -> Kind {
  if @deductions.all(deduction => deduction is none) { return :counted }
  if @pace() == 0 { :excused } else { :partly }
}

// The shares that count in each of its minutes.
pub fn Stretch.pace(self) -> Int { pace_of(@deductions) }

pub fn Stretch.counted(self) -> Int { (@to - @from) * @pace() }

fn pace_of(deductions: [Deduction?]) -> Int {
  deductions.sum(deduction => 100 - percent_of(deduction))
}

pub fn divide(stay: Stay) -> List<Stretch> {
  var stretches = List<Stretch>(), from = stay.from, used = 0
  while from < stay.to {
    stretch = stretch_from(stay, from, used)
    used += stretch.counted()
    from = stretch.to
    stretches.push(stretch)
  }

  stretches
}

// `used` is the shares that were counted before `from`.
fn stretch_from(stay: Stay, from: Minute, used: Int) -> Stretch {
  left = stay.allowed_shares - used
  is_late = left <= 0
  if is_late and stay.excuses_end {
    deductions: List<Deduction?> = List.filled(stay.hatches, none)
    return Stretch { from, to: stay.to, is_late, deductions }
  }

  deductions = deductions_at(stay, from)
  var to = steady_until(stay, from, deductions)

  // The minute in which the allowance runs out is the last of its stretch.
  pace = pace_of(deductions)
  if not is_late and (to - from) * pace > left { to = from + left.ceil_div(pace) }
  Stretch { from, to, is_late, deductions }
}

fn deductions_at(stay: Stay, minute: Minute) -> List<Deduction?> {
  List.filled_by(stay.hatches, index => stay.deduction_at(index + 1, minute))
}

// The first minute after `from` with other deductions than these, or else the end of the stay.
fn steady_until(stay: Stay, from: Minute, deductions: [Deduction?]) -> Minute {
  var to = stay.next_edge(from)
  while to < stay.to and deductions_at(stay, to) == deductions { to = stay.next_edge(to) }

  to
}
