// Drawn steps that enter, remove, restore and answer about rain, in either version.
import ../diary { Verdict }
import ../port_call { Side }
import ./helpers { enter, send, start_with }
import ./ships { mahaweli }

// Two spells that don't overlap each other, before the allowance runs out.
pub table Shift | spell: Str {
  day           | "all 2027-02-01 14:00 2027-02-01 16:00"
  night         | "all 2027-02-01 20:00 2027-02-01 22:00"
}

// The entries that `after_steps` begins with, and the next two.
pub type Recent = Int where 7 <= it <= 12

pub type Step =
  | work(Shift)
  | rain(Shift)
  | remove(Recent)
  | restore(Recent)
  | answer(Recent, Verdict)

pub fn Step.line(self) -> Text {
  match self {
    :work(shift) => "WORK {shift.spell}"
    :rain(shift) => "STOP rain {shift.spell}"
    :remove(id) => "REMOVE E{id}"
    :restore(id) => "RESTORE E{id}"
    :answer(id, verdict) => "ANSWER E{id} {verdict.name}"
  }
}

pub fn turn_to(side: Side) {
  enter(if side is :ours { "OURS" } else { "DISPUTE" })
}

// Starts a sheet with answered rain in both shifts, and takes these steps, which may be refused.
pub fn after_steps(steps: [(Side, Step)]) {
  _ = start_with(mahaweli)
  for shift in Shift.all {
    _ = send("agent", "STOP rain {shift.spell}\nWORK {shift.spell}")
  }

  enter("ANSWER E7 worked\nANSWER E9 stopped")
  for (side, step) in steps {
    turn_to(side)
    _ = send("agent", step.line())
  }
}
