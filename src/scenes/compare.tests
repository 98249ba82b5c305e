// COMPARE, which sets the two versions side by side.
import server/scenarios
import ../port_call { Side }
import ./helpers {
  enter, send, start_diary, start_with, unsettled_ours, unsettled_theirs, with_server,
}
import ./ships { kelani, mahaweli, serendib, their_question }
import ./steps { Step, after_steps, turn_to }

with scenarios

test "the comparison shows what they dispute, and its knock-on effects" {
  with_server(() => {
    _ = start_diary("agent")
    _ = send("agent", "{serendib}\nANSWER E5 worked")
    expect send("agent", "COMPARE").ends_with("\nOK Both versions come to the same.")

    _ = send("agent", "DISPUTE\nSTOP rain all 2027-01-05 19:00 2027-01-06 01:00")
    expect send("agent", "COMPARE").ends_with(unsettled_theirs)

    _ = send("agent", "ANSWER E12 stopped")
    expect send("agent", "COMPARE") == """
        They add E12 STOP rain all 2027-01-05 19:00 2027-01-06 01:00
        They say ANSWER E12 stopped
        2027-01-05 19:00 to 2027-01-06 01:00 we count 6h, they count 0m
          theirs: E12 under term rain, 100% at hatch 1,2
        2027-01-06 09:00 to 2027-01-06 11:00 we count 2h, they count 0m
          ours: the allowance has run out
          theirs: E9 under term rain, 100% at hatch 1,2
        Ours: Counted 1d10h15m of 1d allowed: 10h15m late at USD 24,000.00 a day.
          Late charge USD 10,250.00, which the charterer pays.
        Theirs: Counted 1d2h15m of 1d allowed: 2h15m late at USD 24,000.00 a day.
          Late charge USD 2,250.00, which the charterer pays.
      OK Their version is USD 8,000.00 better for the charterer.
      """
  })
}

test "the comparison shows a dispute about when a hatch finished" {
  with_server(() => {
    _ = start_with(kelani)
    enter("DISPUTE\nREMOVE E5\nLOADED 3 3000t 2027-01-05 12:00")
    expect send("agent", "COMPARE") == """
        They leave out E5 LOADED 3 3000t 2027-01-05 06:00
        They add E11 LOADED 3 3000t 2027-01-05 12:00
        2027-01-05 10:00 to 2027-01-05 12:00 we count 0m, they count 1h
          ours: E9 under term breakdown, 100% at hatch 4, with 1 of 4 hatches open
          theirs: E9 under term breakdown, 100% at hatch 4, with 2 of 4 hatches open
        Ours: Counted 2d4h56.67m of 2d allowed: 4h56.67m late at USD 24,000.00 a day.
          Late charge USD 4,944.44, which the charterer pays.
        Theirs: Counted 2d5h56.67m of 2d allowed: 5h56.67m late at USD 24,000.00 a day.
          Late charge USD 5,944.44, which the charterer pays.
      OK Their version is USD 1,000.00 better for the owner.
      """
  })
}

test "the comparison shows a dispute about a late breakdown" {
  with_server(() => {
    _ = start_with(mahaweli)
    enter("DISPUTE\nREMOVE E4\nSTOP breakdown 2 2027-02-02 12:00 16:00")
    expect send("agent", "COMPARE") == """
        They leave out E4 STOP breakdown 2 2027-02-02 12:00 2027-02-03 00:00
        They add E7 STOP breakdown 2 2027-02-02 12:00 2027-02-02 16:00
        2027-02-02 16:00 to 2027-02-03 00:00 we count 6h, they count 8h
          ours: E4 under term breakdown, 100% at hatch 2
          ours: the allowance has run out
          theirs: the allowance has run out
        Ours: Counted 1d20h of 1d allowed: 20h late at USD 24,000.00 a day.
          Late charge USD 20,000.00, which the charterer pays.
        Theirs: Counted 1d22h of 1d allowed: 22h late at USD 24,000.00 a day.
          Late charge USD 22,000.00, which the charterer pays.
      OK Their version is USD 2,000.00 better for the owner.
      """
  })
}

// ## When a version has questions

test "COMPARE says how to reach the version that it asks about" {
  with_server(() => {
    _ = start_with(their_question)
    expect send("agent", "COMPARE").ends_with("\n{unsettled_theirs}")
    enter("OURS")
    expect send("agent", "COMPARE").ends_with("\n{unsettled_theirs} Enter DISPUTE.")

    enter("REMOVE E6")
    expect send("agent", "COMPARE").ends_with("\n{unsettled_ours}")
    enter("DISPUTE")
    expect send("agent", "COMPARE").ends_with("\n{unsettled_ours} Enter OURS.")
  })
}

test "an agent who does as COMPARE says is in the version that has its questions" (
  steps: [(Side, Step); 6],
  side: Side,
) {
  with_server(() => {
    after_steps(steps)
    turn_to(side)
    reply = send("agent", "COMPARE")
    (asked, some(last)) = reply.cut_text("ERR unsettled ") else return
    if last.cut_text(" Enter ").1 is some(move) { enter(move.trim_suffix(".")) }
    expect send("agent", "QUESTIONS").starts_with("{asked}OK ")
    expect last.contains(" Enter ") != last.contains(" {side.possessive()} version ")
  })
}
