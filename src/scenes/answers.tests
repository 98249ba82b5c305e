// ANSWER, which says whether work went on during a stoppage.
import tasks
import server/scenarios
import ../diary { Verdict }
import ../port_call { Side }
import ./helpers { charge_in, deductions_in, enter, reopen, send, start_with, with_server }
import ./ships { drizzle, their_question }
import ./steps { Shift, Step, after_steps, turn_to }

with scenarios

// ## Rain that was worked through

test "rain that was worked through doesn't excuse a wait for cargo within it" {
  with_server(() => {
    _ = start_with(drizzle)
    sheet = send("agent", "SHEET")
    expect deductions_in(sheet) == []
    expect charge_in(sheet) == "4,000.00"
    expect sheet.contains("Nothing is deducted for E4, E5.\n  Counted 10h of 6h")
  })
}

test "a stoppage within rain that was worked through is deducted under its own term" {
  (cause, deduction, charge) = each(
    ("breakdown", "1h: E5 under term breakdown, 50% at hatch 1", "3,000.00"),
    ("rain", "2h: E5 under term rain, 100% at hatch 1", "2,000.00"),
  )
  lines = "{drizzle.replace("other", cause)}\nTERM breakdown excused 50%"
  with_server(() => {
    _ = start_with(lines)
    sheet = send("agent", "SHEET")
    expect deductions_in(sheet) == [deduction]
    expect charge_in(sheet) == charge
  })
}

test "rain that was worked through still excuses a hatch that has no work" {
  lines = drizzle
    .replace("weather 1", "weather 2")
    .replace("WORK all", "WORK 1")
    .replace("rain all 2027-01-04 08:00 18:00", "rain all 2027-01-04 08:00 12:00")
  with_server(() => {
    _ = start_with(lines)
    sheet = send("agent", "SHEET")
    expect deductions_in(sheet) == ["2h: E4 under term rain, 100% at hatch 2"]
    expect charge_in(sheet) == "2,000.00"
  })
}

test "rain that was worked through still excuses a gap in the work" {
  lines = drizzle
    .replace("WORK all 2027-01-04 08:00 18:00", "WORK all 2027-01-04 08:00 10:00")
    .replace("COMPLETED", "WORK all 2027-01-04 12:00 18:00\nCOMPLETED")
    .replace("\nANSWER E5 stopped", "")
  with_server(() => {
    _ = start_with(lines)
    sheet = send("agent", "SHEET")
    expect deductions_in(sheet) == ["2h: E4 under term rain, 100% at hatch 1"]
    expect charge_in(sheet) == "2,000.00"
  })
}

test "a holiday that was worked is still excused where a stoppage is upheld" {
  lines = drizzle
    .replace("weather", "working")
    .replace("STOP rain", "STOP holiday")
    .replace("\nANSWER E4 worked", "")
  with_server(() => {
    _ = start_with(lines)
    sheet = send("agent", "SHEET")
    expect deductions_in(sheet) == ["2h: E4 under term holiday, 100% at hatch 1"]
    expect charge_in(sheet) == "2,000.00"
  })
}

// ## Answers that are reversed

test "ANSWER says that it reverses an answer, even one that was taken from ours" {
  with_server(() => {
    _ = start_with(their_question)
    enter("OURS")
    stands = "The work stands where it overlaps E7."
    expect send("agent", "ANSWER E7 worked")
      == "  This replaces ANSWER E7 stopped, and covers the work in E8.\nOK {stands}"
    expect send("agent", "ANSWER E7 worked") == "OK {stands}"
    expect charge_in(send("agent", "SHEET")) == "18,000.00"

    enter("ANSWER E7 stopped\nDISPUTE")
    expect send("agent", "ANSWER E7 worked") == """
        This replaces ANSWER E7 stopped, and covers the work in E8, E9.
      OK In their version: {stands}
      """
    expect send("agent", "COMPARE").ends_with("""
        Ours: Counted 1d16h of 1d allowed: 16h late at USD 24,000.00 a day.
          Late charge USD 16,000.00, which the charterer pays.
        Theirs: Counted 1d20h of 1d allowed: 20h late at USD 24,000.00 a day.
          Late charge USD 20,000.00, which the charterer pays.
      OK Their version is USD 4,000.00 better for the owner.
      """)
  })
}

test "of clerks who answer at once, just the one who overrules the others is told" {
  with_server(() => {
    key = start_with(their_question)
    for i in 0..3 { reopen("clerk-{i}", key) }
    replies = simulate(only: [], () => {
      tasks.map_index(3, i => send("clerk-{i}", "ANSWER E7 worked"))
    })

    stands = "OK The work stands where it overlaps E7."
    expect replies.sorted()
      == ["  This replaces ANSWER E7 stopped, and covers the work in E8.\n{stands}", stands, stands]
  })
}

// The work in a listing of the diary that's in the same shift as this stoppage.
fn work_during(listing: Str, stoppage: Int) -> Text {
  shift = Shift.all.first_where(it => listing.contains("  E{stoppage} STOP rain {it.spell}\n"))
    else panic("it's a stoppage")
  listing.lines().filter_map(line => line.trim().strip_suffix(" WORK {shift.spell}")).join(", ")
}

test "ANSWER warns just when the diary's answer turns into the other one" (
  steps: [(Side, Step); 6],
  side: Side,
  verdict: Verdict,
) {
  with_server(() => {
    after_steps(steps)
    turn_to(side)
    for id in 7..=12 {
      before = send("agent", "DIARY").lines().map(line => "{line.trim()}")
      reply = send("agent", "ANSWER E{id} {verdict.name}")
      after = send("agent", "DIARY")
      expected = before
        .filter(line => not after.contains(line))
        .map(lost => "  This replaces {lost}, and covers the work in {work_during(after, id)}.")
      expect reply.lines().filter(line => line.starts_with(" ")).join("\n") == expected.join("\n")
    }
  })
}
