// These tests run the real main on a simulated network, disk and clock.
import tasks
import server/scenarios { power_loss, start }
import ./diary { Verdict }
import ./port_call { Side }
import ./scenes/helpers {
  charge_in, deductions_in, enter, reopen, send, start_diary, start_sheet, start_with, with_server,
}
import ./scenes/ships {
  drizzle, kelani, mahaweli, mahaweli_sheet, serendib, their_answer, their_question,
}

with scenarios

test "dispute mode prices their version, while another clerk carries on with ours" {
  with_server(() => {
    key = start_diary("agent")
    _ = send("agent", "{serendib}\nANSWER E5 worked")
    reopen("clerk", key)
    ours = send("clerk", "SHEET")

    expect send("agent", "DISPUTE").starts_with("OK You're in their version.")
    expect send("agent", "REMOVE E4") == "OK In their version: Removed E4."
    expect send("agent", "SHEET")
      .ends_with("OK In their version: Late charge USD 20,250.00, which the charterer pays.")
    expect send("clerk", "SHEET") == ours

    _ = send("agent", each("OURS", "OPEN {key}"))
    expect send("agent", "SHEET") == ours
  })
}

test "the comparison shows what they dispute, and its knock-on effects" {
  with_server(() => {
    _ = start_diary("agent")
    _ = send("agent", "{serendib}\nANSWER E5 worked")
    expect send("agent", "COMPARE").ends_with("\nOK Both versions come to the same.")

    _ = send("agent", "DISPUTE\nSTOP rain all 2027-01-05 19:00 2027-01-06 01:00")
    expect send("agent", "COMPARE").ends_with("ERR unsettled Settle these in their version first.")

    _ = send("agent", "ANSWER E12 stopped")
    expect send("agent", "COMPARE") == """
        They add E12 STOP rain all 2027-01-05 19:00 2027-01-06 01:00
        They say ANSWER E12 stopped
        2027-01-05 19:00 to 2027-01-06 01:00 we count 6h, they count 0m
          theirs: E12 under term rain, 100% at hatch 1,2
        2027-01-06 09:00 to 2027-01-06 11:00 we count 2h, they count 0m
          ours: the allowance has run out
          theirs: E9 under term rain, 100% at hatch 1,2
        Ours: Counted 1d10h15m of 1d allowed: 10h15m late at USD 24,000.00 a day.
          Late charge USD 10,250.00, which the charterer pays.
        Theirs: Counted 1d2h15m of 1d allowed: 2h15m late at USD 24,000.00 a day.
          Late charge USD 2,250.00, which the charterer pays.
      OK Their version is USD 8,000.00 better for the charterer.
      """
  })
}

// ## Rain that was worked through

test "rain that was worked through doesn't excuse a wait for cargo within it" {
  with_server(() => {
    _ = start_with(drizzle)
    sheet = send("agent", "SHEET")
    expect deductions_in(sheet) == []
    expect charge_in(sheet) == "4,000.00"
    expect sheet.contains("Nothing is deducted for E4, E5.\n  Counted 10h of 6h")
  })
}

test "a stoppage within rain that was worked through is deducted under its own term" {
  (cause, deduction, charge) = each(
    ("breakdown", "1h: E5 under term breakdown, 50% at hatch 1", "3,000.00"),
    ("rain", "2h: E5 under term rain, 100% at hatch 1", "2,000.00"),
  )
  lines = "{drizzle.replace("other", cause)}\nTERM breakdown excused 50%"
  with_server(() => {
    _ = start_with(lines)
    sheet = send("agent", "SHEET")
    expect deductions_in(sheet) == [deduction]
    expect charge_in(sheet) == charge
  })
}

test "rain that was worked through still excuses a hatch that has no work" {
  lines = drizzle
    .replace("weather 1", "weather 2")
    .replace("WORK all", "WORK 1")
    .replace("rain all 2027-01-04 08:00 18:00", "rain all 2027-01-04 08:00 12:00")
  with_server(() => {
    _ = start_with(lines)
    sheet = send("agent", "SHEET")
    expect deductions_in(sheet) == ["2h: E4 under term rain, 100% at hatch 2"]
    expect charge_in(sheet) == "2,000.00"
  })
}

test "rain that was worked through still excuses a gap in the work" {
  lines = drizzle
    .replace("WORK all 2027-01-04 08:00 18:00", "WORK all 2027-01-04 08:00 10:00")
    .replace("COMPLETED", "WORK all 2027-01-04 12:00 18:00\nCOMPLETED")
    .replace("\nANSWER E5 stopped", "")
  with_server(() => {
    _ = start_with(lines)
    sheet = send("agent", "SHEET")
    expect deductions_in(sheet) == ["2h: E4 under term rain, 100% at hatch 1"]
    expect charge_in(sheet) == "2,000.00"
  })
}

test "a holiday that was worked is still excused where a stoppage is upheld" {
  lines = drizzle
    .replace("weather", "working")
    .replace("STOP rain", "STOP holiday")
    .replace("\nANSWER E4 worked", "")
  with_server(() => {
    _ = start_with(lines)
    sheet = send("agent", "SHEET")
    expect deductions_in(sheet) == ["2h: E4 under term holiday, 100% at hatch 1"]
    expect charge_in(sheet) == "2,000.00"
  })
}

test "each version goes by its own answer about the rain" {
  with_server(() => {
    _ = start_sheet("agent")
    _ = send("agent", "{drizzle}\nDISPUTE\nANSWER E4 stopped")
    expect send("agent", "COMPARE").ends_with("""
        Ours: Counted 10h of 6h allowed: 4h late at USD 24,000.00 a day.
          Late charge USD 4,000.00, which the charterer pays.
        Theirs: Counted 0m of 6h allowed: 6h saved at USD 12,000.00 a day.
          Early bonus USD 3,000.00, which the owner pays.
      OK Their version is USD 7,000.00 better for the charterer.
      """)
  })
}

// ## Cargo, and hatches that finish

test "the comparison shows a dispute about when a hatch finished" {
  with_server(() => {
    _ = start_with(kelani)
    enter("DISPUTE\nREMOVE E5\nLOADED 3 3000t 2027-01-05 12:00")
    expect send("agent", "COMPARE") == """
        They leave out E5 LOADED 3 3000t 2027-01-05 06:00
        They add E11 LOADED 3 3000t 2027-01-05 12:00
        2027-01-05 10:00 to 2027-01-05 12:00 we count 0m, they count 1h
          ours: E9 under term breakdown, 100% at hatch 4, with 1 of 4 hatches open
          theirs: E9 under term breakdown, 100% at hatch 4, with 2 of 4 hatches open
        Ours: Counted 2d4h56.67m of 2d allowed: 4h56.67m late at USD 24,000.00 a day.
          Late charge USD 4,944.44, which the charterer pays.
        Theirs: Counted 2d5h56.67m of 2d allowed: 5h56.67m late at USD 24,000.00 a day.
          Late charge USD 5,944.44, which the charterer pays.
      OK Their version is USD 1,000.00 better for the owner.
      """
  })
}

test "each version's own cargo gives its allowance, and decides when its excuses end" {
  with_server(() => {
    _ = start_with(kelani)
    enter("STOP rain all 2027-01-06 12:00 15:00")
    ours = send("agent", "SHEET")
    expect charge_in(ours) == "4,944.44"

    enter("DISPUTE\nREMOVE E6\nLOADED 4 6250.125t 2027-01-06 14:00")
    theirs = send("agent", "SHEET")
    expect theirs.starts_with("  Allowance 2d5h1m: 13250.125t at 6000t a day.\n")
    expect deductions_in(theirs).last()
      == "3h: E11 under term rain, 100% at hatch 4, with 1 of 4 hatches open"
    expect send("agent", "COMPARE").ends_with("""
        Ours: Counted 2d4h56.67m of 2d allowed: 4h56.67m late at USD 24,000.00 a day.
          Late charge USD 4,944.44, which the charterer pays.
        Theirs: Counted 2d1h56.67m of 2d5h1m allowed: 3h4.33m saved at USD 12,000.00 a day.
          Early bonus USD 1,536.11, which the owner pays.
      OK Their version is USD 6,480.55 better for the charterer.
      """)

    enter("OURS")
    expect send("agent", "SHEET") == ours
  })
}

test "their version can't borrow the cargo that it leaves out" {
  with_server(() => {
    _ = start_with(kelani)
    enter("DISPUTE\nREMOVE E5\nREMOVE E4")
    expect send("agent", each("SHEET", "COMPARE")) == """
        ASK What was loaded at hatch 2,3? Enter LOADED hatch tonnes date time for each.
      ERR unsettled Settle these in their version first.
      """
  })
}

// ## A breakdown after the allowance has run out

test "the comparison shows a dispute about a late breakdown" {
  with_server(() => {
    _ = start_with(mahaweli)
    enter("DISPUTE\nREMOVE E4\nSTOP breakdown 2 2027-02-02 12:00 16:00")
    expect send("agent", "COMPARE") == """
        They leave out E4 STOP breakdown 2 2027-02-02 12:00 2027-02-03 00:00
        They add E7 STOP breakdown 2 2027-02-02 12:00 2027-02-02 16:00
        2027-02-02 16:00 to 2027-02-03 00:00 we count 6h, they count 8h
          ours: E4 under term breakdown, 100% at hatch 2
          ours: the allowance has run out
          theirs: the allowance has run out
        Ours: Counted 1d20h of 1d allowed: 20h late at USD 24,000.00 a day.
          Late charge USD 20,000.00, which the charterer pays.
        Theirs: Counted 1d22h of 1d allowed: 22h late at USD 24,000.00 a day.
          Late charge USD 22,000.00, which the charterer pays.
      OK Their version is USD 2,000.00 better for the owner.
      """
  })
}

// ## A stoppage that runs outside the stay

test "each version checks a stoppage against its own stay" {
  with_server(() => {
    _ = start_with(mahaweli)
    enter("""
      DISPUTE
      REMOVE E1
      REMOVE E2
      REMOVE E6
      ARRIVED 2027-02-01 09:00
      READY all 2027-02-01 09:00
      COMPLETED 2027-02-01 11:30
      """)
    expect send("agent", "SHEET").lines().last_items(4)[..2] == [
      "  Check E3: it begins 1h before the arrival.",
      "  Check E3: it ends 30m after the completion.",
    ]

    enter("OURS")
    expect send("agent", "SHEET") == mahaweli_sheet
  })
}

// ## Answers that are reversed

const unsettled_theirs = "ERR unsettled Settle these in their version first."

test "COMPARE says how to reach the version that it asks about" {
  with_server(() => {
    _ = start_with(their_question)
    expect send("agent", "COMPARE").ends_with("\n{unsettled_theirs}")
    enter("OURS")
    expect send("agent", "COMPARE").ends_with("\n{unsettled_theirs} Enter DISPUTE.")

    enter("REMOVE E6")
    unsettled_ours = "ERR unsettled Settle these in our version first."
    expect send("agent", "COMPARE").ends_with("\n{unsettled_ours}")
    enter("DISPUTE")
    expect send("agent", "COMPARE").ends_with("\n{unsettled_ours} Enter OURS.")
  })
}

test "ANSWER says that it reverses an answer, even one that was taken from ours" {
  with_server(() => {
    _ = start_with(their_question)
    enter("OURS")
    stands = "The work stands where it overlaps E7."
    expect send("agent", "ANSWER E7 worked")
      == "  This replaces ANSWER E7 stopped, and covers the work in E8.\nOK {stands}"
    expect send("agent", "ANSWER E7 worked") == "OK {stands}"
    expect charge_in(send("agent", "SHEET")) == "18,000.00"

    enter("ANSWER E7 stopped\nDISPUTE")
    expect send("agent", "ANSWER E7 worked") == """
        This replaces ANSWER E7 stopped, and covers the work in E8, E9.
      OK In their version: {stands}
      """
    expect send("agent", "COMPARE").ends_with("""
        Ours: Counted 1d16h of 1d allowed: 16h late at USD 24,000.00 a day.
          Late charge USD 16,000.00, which the charterer pays.
        Theirs: Counted 1d20h of 1d allowed: 20h late at USD 24,000.00 a day.
          Late charge USD 20,000.00, which the charterer pays.
      OK Their version is USD 4,000.00 better for the owner.
      """)
  })
}

test "of clerks who answer at once, just the one who overrules the others is told" {
  with_server(() => {
    key = start_with(their_question)
    for i in 0..3 { reopen("clerk-{i}", key) }
    replies = simulate(only: [], () => {
      tasks.map_index(3, i => send("clerk-{i}", "ANSWER E7 worked"))
    })

    stands = "OK The work stands where it overlaps E7."
    expect replies.sorted()
      == ["  This replaces ANSWER E7 stopped, and covers the work in E8.\n{stands}", stands, stands]
  })
}

// Two spells that don't overlap each other, before the allowance runs out.
table Shift | spell: Str {
  day       | "all 2027-02-01 14:00 2027-02-01 16:00"
  night     | "all 2027-02-01 20:00 2027-02-01 22:00"
}

// The entries that `after_steps` begins with, and the next two.
type Recent = Int where 7 <= it <= 12

type Step = work(Shift) | rain(Shift) | remove(Recent) | restore(Recent) | answer(Recent, Verdict)

fn Step.line(self) -> Text {
  match self {
    :work(shift) => "WORK {shift.spell}"
    :rain(shift) => "STOP rain {shift.spell}"
    :remove(id) => "REMOVE E{id}"
    :restore(id) => "RESTORE E{id}"
    :answer(id, verdict) => "ANSWER E{id} {verdict.name}"
  }
}

fn turn_to(side: Side) {
  enter(if side is :ours { "OURS" } else { "DISPUTE" })
}

// Starts a sheet with answered rain in both shifts, and takes these steps, which may be refused.
fn after_steps(steps: [(Side, Step)]) {
  _ = start_with(mahaweli)
  for shift in Shift.all {
    _ = send("agent", "STOP rain {shift.spell}\nWORK {shift.spell}")
  }

  enter("ANSWER E7 worked\nANSWER E9 stopped")
  for (side, step) in steps {
    turn_to(side)
    _ = send("agent", step.line())
  }
}

// The work in a listing of the diary that's in the same shift as this stoppage.
fn work_during(listing: Str, stoppage: Int) -> Text {
  shift = Shift.all.first_where(it => listing.contains("  E{stoppage} STOP rain {it.spell}\n"))
    else panic("it's a stoppage")
  listing.lines().filter_map(line => line.trim().strip_suffix(" WORK {shift.spell}")).join(", ")
}

test "ANSWER warns just when the diary's answer turns into the other one" (
  steps: [(Side, Step); 6],
  side: Side,
  verdict: Verdict,
) {
  with_server(() => {
    after_steps(steps)
    turn_to(side)
    for id in 7..=12 {
      before = send("agent", "DIARY").lines().map(line => "{line.trim()}")
      reply = send("agent", "ANSWER E{id} {verdict.name}")
      after = send("agent", "DIARY")
      expected = before
        .filter(line => not after.contains(line))
        .map(lost => "  This replaces {lost}, and covers the work in {work_during(after, id)}.")
      expect reply.lines().filter(line => line.starts_with(" ")).join("\n") == expected.join("\n")
    }
  })
}

test "an agent who does as COMPARE says is in the version that has its questions" (
  steps: [(Side, Step); 6],
  side: Side,
) {
  with_server(() => {
    after_steps(steps)
    turn_to(side)
    reply = send("agent", "COMPARE")
    (asked, some(last)) = reply.cut_text("ERR unsettled ") else return
    if last.cut_text(" Enter ").1 is some(move) { enter(move.trim_suffix(".")) }
    expect send("agent", "QUESTIONS").starts_with("{asked}OK ")
    expect last.contains(" Enter ") != last.contains(" {side.possessive()} version ")
  })
}

// ## Correcting an entry that they dispute

fn disputed_removal(id: Int) -> Text {
  "  They disputed E{id}. Their version will take whatever you enter in its place.\nOK Removed E{id}."
}

test "REMOVE says that they had left the entry out, and their objection can be entered again" {
  with_server(() => {
    _ = start_with(mahaweli)
    enter("DISPUTE\nREMOVE E4\nSTOP breakdown 2 2027-02-02 12:00 16:00\nOURS")
    expect send("agent", "REMOVE E4") == disputed_removal(4)

    enter("STOP breakdown 2 2027-02-02 12:00 24:00 # crane 2")
    expect send("agent", "COMPARE").ends_with("\nOK Both versions come to the same.")
    enter("DISPUTE\nREMOVE E8")
    expect send("agent", "COMPARE")
      .ends_with("\nOK Their version is USD 2,000.00 better for the owner.")

    enter("OURS")
    expect send("agent", "REMOVE E3") == "OK Removed E3."
  })
}

test "REMOVE says that they had their own answer about the entry, even if it's the same as ours" {
  with_server(() => {
    _ = start_with(their_question)
    enter("ANSWER E7 {each("worked", "stopped")}\nOURS")
    expect send("agent", "REMOVE E8") == "OK Removed E8."
    expect send("agent", "REMOVE E7") == disputed_removal(7)
  })
}

test "REMOVE has no warning if they only follow our answer, or have restored the entry" {
  with_server(() => {
    _ = start_with(their_question)
    enter("{each("DISPUTE", "REMOVE E7\nRESTORE E7")}\nOURS")
    expect send("agent", "REMOVE E7") == "OK Removed E7."
  })
}

// ## Restoring an entry that they had answered about

test "their answer is hidden while its entry is left out, and comes back with it after a restart" {
  with_server(() => {
    key = start_with(their_answer)
    before = send("agent", "DIARY\nCOMPARE")
    expect before.ends_with("\nOK Their version is USD 4,000.00 better for the charterer.")

    expect send("agent", "REMOVE E8") == "OK In their version: Removed E8."
    expect not send("agent", "DIARY").contains("ANSWER")
    compared = send("agent", "COMPARE")
    expect not compared.contains("They say")
    expect compared.ends_with("\nOK Both versions come to the same.")

    power_loss()
    start([])
    reopen("later", key)
    expect send("later", "DISPUTE\nRESTORE E8").ends_with("\nOK In their version: Restored E8.")
    expect send("later", "DIARY\nCOMPARE") == before
    _ = send("later", "OURS")
    expect send("later", "REMOVE E8") == disputed_removal(8)
  })
}

test "a restored answer doesn't cover work that was entered while it was left out" {
  with_server(() => {
    _ = start_with(their_answer)
    enter("REMOVE E8\nWORK 1 2027-02-01 15:00 16:00\nRESTORE E8")
    expect send("agent", "SHEET").lines() == [
      "  ASK Did the work in E7, E9 go on during "
        + "(E8 STOP rain all 2027-02-01 14:00 2027-02-01 18:00)? ANSWER E8 worked or stopped.",
      unsettled_theirs,
    ]
    expect send("agent", "ANSWER E8 stopped")
      == "OK In their version: E8 stands where it overlaps work."
    expect send("agent", "SHEET").ends_with("Late charge USD 16,000.00, which the charterer pays.")
  })
}

test "a restored entry that they had no answer of their own about has our latest" {
  with_server(() => {
    _ = start_with(their_question)
    enter("REMOVE E7\nOURS\nANSWER E7 worked\nDISPUTE\nRESTORE E7")
    expect send("agent", "DIARY").contains("\n  ANSWER E7 worked\nOK ")
  })
}

test "they agree with us again by answering as we did" {
  with_server(() => {
    _ = start_with(their_answer)
    enter("ANSWER E8 worked")
    expect send("agent", "COMPARE").ends_with("\nOK Both versions come to the same.")
  })
}
