// The time sheet, and what it points out.
import server/scenarios
import ./helpers { charge_in, enter, send, start_diary, start_with, with_server }
import ./ships { mahaweli, serendib }

with scenarios

test "a diary becomes a time sheet once its contradiction is settled" {
  with_server(() => {
    _ = start_diary("agent")
    expect not send("agent", serendib).contains("ERR")
    refused = send("agent", "SHEET")
    expect refused.starts_with("  ASK Did the work in E7 go on during (E5 STOP rain")
    expect refused.ends_with("\nERR unsettled Settle these in our version first.")

    _ = send("agent", "ANSWER E5 worked")
    expect send("agent", "SHEET") == """
        2027-01-04 06:00 to 2027-01-04 08:00 excused 0m of 2h, total 0m
          less 2h: E2 under term readiness, 100% at hatch 1,2
        2027-01-04 08:00 to 2027-01-04 14:00 excused 0m of 6h, total 0m
          less 6h: E2 under term notice, 100% at hatch 1,2
        2027-01-04 14:00 to 2027-01-05 00:00 counted 10h of 10h, total 10h
        2027-01-05 00:00 to 2027-01-05 12:00 excused 0m of 12h, total 10h
          less 12h: E4 under term holiday, 100% at hatch 1,2
        2027-01-05 12:00 to 2027-01-05 13:30 excused 0m of 1h30m, total 10h
          less 1h30m: E5 under term rain, 100% at hatch 1,2
        2027-01-05 13:30 to 2027-01-05 14:00 partly 15m of 30m, total 10h15m
          less 15m: E5 under term rain, 100% at hatch 2
        2027-01-05 14:00 to 2027-01-05 18:00 partly 3h of 4h, total 13h15m
          less 1h: E6 under term breakdown, 50% at hatch 2
        2027-01-05 18:00 to 2027-01-06 04:45 counted 10h45m of 10h45m, total 1d
        The allowance has run out.
        2027-01-06 04:45 to 2027-01-06 15:00 counted 10h15m of 10h15m, total 1d10h15m
        Nothing is deducted for E9.
        Counted 1d10h15m of 1d allowed: 10h15m late at USD 24,000.00 a day.
      OK Late charge USD 10,250.00, which the charterer pays.
      """

    _ = send("agent", "TERM allowance 36h")
    expect send("agent", "SHEET").ends_with("""
        Counted 1d8h15m of 1d12h allowed: 3h45m saved at USD 12,000.00 a day.
      OK Early bonus USD 1,875.00, which the owner pays.
      """)
  })
}

// ## A stoppage that runs outside the stay

test "the sheet points out a rain whose month was mistyped" {
  with_server(() => {
    _ = start_with(mahaweli)
    enter("STOP rain all 2027-02-01 22:00 2027-03-02 02:00")
    expect send("agent", "QUESTIONS") == "OK 0 questions."
    sheet = send("agent", "SHEET")
    expect sheet.contains("\n  Check E7: it ends 26d20h after the completion.\n  Counted ")
    expect sheet.ends_with("\nOK Early bonus USD 4,500.00, which the owner pays.")
    expect not send("agent", "COMPARE").contains("Check")

    enter("REMOVE E7\nSTOP rain all 2027-02-01 22:00 2027-02-02 02:00")
    corrected = send("agent", "SHEET")
    expect charge_in(corrected) == "16,000.00" and not corrected.contains("Check")
  })
}

test "a stoppage is pointed out only if it's deducted, and goes past an end of the stay" {
  with_server(() => {
    _ = start_with(mahaweli)
    enter("""
      STOP rain all 2027-01-01 05:00 2027-02-01 07:00
      STOP rain all 2027-02-03 05:00 2027-03-03 07:00
      STOP breakdown 3 2027-02-03 05:00 06:00
      STOP breakdown 4 2027-02-03 05:00 06:01
      """)
    expect send("agent", "SHEET").ends_with("""
        Nothing is deducted for E5, E8.
        Check E7: it begins 31d1h before the arrival.
        Check E10: it ends 1m after the completion.
        Counted 1d18h30m of 1d allowed: 18h30m late at USD 24,000.00 a day.
      OK Late charge USD 18,500.00, which the charterer pays.
      """)
  })
}
