// The other party's version, and how it follows ours.
import server/scenarios { power_loss, start }
import ./helpers {
  charge_in, deductions_in, enter, reopen, send, start_diary, start_sheet, start_with,
  unsettled_theirs, with_server,
}
import ./ships { drizzle, kelani, mahaweli, mahaweli_sheet, serendib, their_answer, their_question }

with scenarios

test "dispute mode prices their version, while another clerk carries on with ours" {
  with_server(() => {
    key = start_diary("agent")
    _ = send("agent", "{serendib}\nANSWER E5 worked")
    reopen("clerk", key)
    ours = send("clerk", "SHEET")

    expect send("agent", "DISPUTE").starts_with("OK You're in their version.")
    expect send("agent", "REMOVE E4") == "OK In their version: Removed E4."
    expect send("agent", "SHEET")
      .ends_with("OK In their version: Late charge USD 20,250.00, which the charterer pays.")
    expect send("clerk", "SHEET") == ours

    _ = send("agent", each("OURS", "OPEN {key}"))
    expect send("agent", "SHEET") == ours
  })
}

test "RESTORE is only for an entry of ours, and only in their version" {
  with_server(() => {
    _ = start_with(mahaweli)
    enter("DISPUTE\nSTOP rain all 2027-02-01 14:00 18:00\nREMOVE E7")
    expect send("agent", "RESTORE E7") == "ERR entry They haven't left out an E7 of ours."

    enter("REMOVE E4\nOURS")
    expect send("agent", "RESTORE E4") == "ERR order RESTORE is for their version, after DISPUTE."
    expect send("agent", "COMPARE")
      .ends_with("\nOK Their version is USD 3,000.00 better for the owner.")
  })
}

test "each version goes by its own answer about the rain" {
  with_server(() => {
    _ = start_sheet("agent")
    _ = send("agent", "{drizzle}\nDISPUTE\nANSWER E4 stopped")
    expect send("agent", "COMPARE").ends_with("""
        Ours: Counted 10h of 6h allowed: 4h late at USD 24,000.00 a day.
          Late charge USD 4,000.00, which the charterer pays.
        Theirs: Counted 0m of 6h allowed: 6h saved at USD 12,000.00 a day.
          Early bonus USD 3,000.00, which the owner pays.
      OK Their version is USD 7,000.00 better for the charterer.
      """)
  })
}

test "each version's own cargo gives its allowance, and decides when its excuses end" {
  with_server(() => {
    _ = start_with(kelani)
    enter("STOP rain all 2027-01-06 12:00 15:00")
    ours = send("agent", "SHEET")
    expect charge_in(ours) == "4,944.44"

    enter("DISPUTE\nREMOVE E6\nLOADED 4 6250.125t 2027-01-06 14:00")
    theirs = send("agent", "SHEET")
    expect theirs.starts_with("  Allowance 2d5h1m: 13250.125t at 6000t a day.\n")
    expect deductions_in(theirs).last()
      == "3h: E11 under term rain, 100% at hatch 4, with 1 of 4 hatches open"
    expect send("agent", "COMPARE").ends_with("""
        Ours: Counted 2d4h56.67m of 2d allowed: 4h56.67m late at USD 24,000.00 a day.
          Late charge USD 4,944.44, which the charterer pays.
        Theirs: Counted 2d1h56.67m of 2d5h1m allowed: 3h4.33m saved at USD 12,000.00 a day.
          Early bonus USD 1,536.11, which the owner pays.
      OK Their version is USD 6,480.55 better for the charterer.
      """)

    enter("OURS")
    expect send("agent", "SHEET") == ours
  })
}

test "their version can't borrow the cargo that it leaves out" {
  with_server(() => {
    _ = start_with(kelani)
    enter("DISPUTE\nREMOVE E5\nREMOVE E4")
    expect send("agent", each("SHEET", "COMPARE")) == """
        ASK What was loaded at hatch 2,3? Enter LOADED hatch tonnes date time for each.
      ERR unsettled Settle these in their version first.
      """
  })
}

test "each version checks a stoppage against its own stay" {
  with_server(() => {
    _ = start_with(mahaweli)
    enter("""
      DISPUTE
      REMOVE E1
      REMOVE E2
      REMOVE E6
      ARRIVED 2027-02-01 09:00
      READY all 2027-02-01 09:00
      COMPLETED 2027-02-01 11:30
      """)
    expect send("agent", "SHEET").lines().last_items(4)[..2] == [
      "  Check E3: it begins 1h before the arrival.",
      "  Check E3: it ends 30m after the completion.",
    ]

    enter("OURS")
    expect send("agent", "SHEET") == mahaweli_sheet
  })
}

// ## Correcting an entry that they dispute

fn disputed_removal(id: Int) -> Text {
  "  They disputed E{id}. Their version will take whatever you enter in its place.\nOK Removed E{id}."
}

test "REMOVE says that they had left the entry out, and their objection can be entered again" {
  with_server(() => {
    _ = start_with(mahaweli)
    enter("DISPUTE\nREMOVE E4\nSTOP breakdown 2 2027-02-02 12:00 16:00\nOURS")
    expect send("agent", "REMOVE E4") == disputed_removal(4)

    enter("STOP breakdown 2 2027-02-02 12:00 24:00 # crane 2")
    expect send("agent", "COMPARE").ends_with("\nOK Both versions come to the same.")
    enter("DISPUTE\nREMOVE E8")
    expect send("agent", "COMPARE")
      .ends_with("\nOK Their version is USD 2,000.00 better for the owner.")

    enter("OURS")
    expect send("agent", "REMOVE E3") == "OK Removed E3."
  })
}

test "REMOVE says that they had their own answer about the entry, even if it's the same as ours" {
  with_server(() => {
    _ = start_with(their_question)
    enter("ANSWER E7 {each("worked", "stopped")}\nOURS")
    expect send("agent", "REMOVE E8") == "OK Removed E8."
    expect send("agent", "REMOVE E7") == disputed_removal(7)
  })
}

test "REMOVE has no warning if they only follow our answer, or have restored the entry" {
  with_server(() => {
    _ = start_with(their_question)
    enter("{each("DISPUTE", "REMOVE E7\nRESTORE E7")}\nOURS")
    expect send("agent", "REMOVE E7") == "OK Removed E7."
  })
}

// ## Their own answers

test "they agree with us again by answering as we did" {
  with_server(() => {
    _ = start_with(their_answer)
    enter("ANSWER E8 worked")
    expect send("agent", "COMPARE").ends_with("\nOK Both versions come to the same.")
  })
}

test "an answer that they gave doesn't follow ours, even if it was the same" {
  with_server(() => {
    _ = start_with("""
      {mahaweli}
      WORK all 2027-02-01 13:00 20:00
      STOP rain all 2027-02-01 14:00 18:00
      ANSWER E8 worked
      DISPUTE
      ANSWER E8 worked
      OURS
      ANSWER E8 stopped
      """)
    compared = send("agent", "COMPARE")
    expect compared.starts_with("  They say ANSWER E8 worked\n")
    expect compared.ends_with("""
        Ours: Counted 1d16h of 1d allowed: 16h late at USD 24,000.00 a day.
          Late charge USD 16,000.00, which the charterer pays.
        Theirs: Counted 1d20h of 1d allowed: 20h late at USD 24,000.00 a day.
          Late charge USD 20,000.00, which the charterer pays.
      OK Their version is USD 4,000.00 better for the owner.
      """)
  })
}

test "their answer is hidden while its entry is left out, and comes back with it after a restart" {
  with_server(() => {
    key = start_with(their_answer)
    before = send("agent", "DIARY\nCOMPARE")
    expect before.ends_with("\nOK Their version is USD 4,000.00 better for the charterer.")

    expect send("agent", "REMOVE E8") == "OK In their version: Removed E8."
    expect not send("agent", "DIARY").contains("ANSWER")
    compared = send("agent", "COMPARE")
    expect not compared.contains("They say")
    expect compared.ends_with("\nOK Both versions come to the same.")

    power_loss()
    start([])
    reopen("later", key)
    expect send("later", "DISPUTE\nRESTORE E8").ends_with("\nOK In their version: Restored E8.")
    expect send("later", "DIARY\nCOMPARE") == before
    _ = send("later", "OURS")
    expect send("later", "REMOVE E8") == disputed_removal(8)
  })
}

test "a restored answer doesn't cover work that was entered while it was left out" {
  with_server(() => {
    _ = start_with(their_answer)
    enter("REMOVE E8\nWORK 1 2027-02-01 15:00 16:00\nRESTORE E8")
    expect send("agent", "SHEET").lines() == [
      "  ASK Did the work in E7, E9 go on during "
        + "(E8 STOP rain all 2027-02-01 14:00 2027-02-01 18:00)? ANSWER E8 worked or stopped.",
      unsettled_theirs,
    ]
    expect send("agent", "ANSWER E8 stopped")
      == "OK In their version: E8 stands where it overlaps work."
    expect send("agent", "SHEET").ends_with("Late charge USD 16,000.00, which the charterer pays.")
  })
}

test "a restored entry that they had no answer of their own about has our latest" {
  with_server(() => {
    _ = start_with(their_question)
    enter("REMOVE E7\nOURS\nANSWER E7 worked\nDISPUTE\nRESTORE E7")
    expect send("agent", "DIARY").contains("\n  ANSWER E7 worked\nOK ")
  })
}
