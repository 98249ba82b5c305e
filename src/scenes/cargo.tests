// Cargo, loading rates, and hatches that finish.
import server/scenarios { kill, power_loss, start }
import ./helpers {
  charge_in, deductions_in, enter, reopen, send, start_with, unsettled_ours, with_server,
}
import ./ships { kelani }

with scenarios

test "a hatch's cargo is saved, and can be disputed and restored" {
  with_server(() => {
    key = start_with(kelani)
    enter("DISPUTE\nREMOVE E5\nREMOVE E6\nRESTORE E5\nLOADED 4 7.500t 2027-01-06 14:00 # Survey")
    power_loss()
    start([])
    reopen("reader", key)
    expect send("reader", "DIARY").contains("\n  E6 LOADED 4 5000t 2027-01-06 14:00\n")
    theirs = send("reader", "DISPUTE\nDIARY")
    expect theirs.contains("\n  E5 LOADED 3 3000t 2027-01-05 06:00\n  E7 ")
    expect theirs.contains("\n  E11 LOADED 4 7.5t 2027-01-06 14:00 # Survey\n")
  })
}

test "LOADED takes plainly written tonnes, at one hatch that the ship has" {
  with_server(() => {
    _ = start_with(kelani)
    before = send("agent", "DIARY")
    for tonnes in ["1500", "0t", "1,500t", ".5t", "1.2345t", "100000.001t"] {
      expect send("agent", "LOADED 1 {tonnes} 2027-01-05 06:00")
        == "ERR syntax Write tonnes as 1500t or 1500.125t, above 0 and up to 100000t."
    }

    for hatch in ["all", "1,2"] {
      expect send("agent", "LOADED {hatch} 10t 2027-01-05 06:00")
        == "ERR syntax Name one hatch, by its number."
    }

    expect send("agent", "LOADED 5 10t 2027-01-05 06:00")
      == "ERR hatch The ship's last hatch is number 4."
    expect send("agent", "DIARY") == before
  })
}

test "a repeated LOADED is harmless, and there's no figure while one clashes" {
  with_server(() => {
    _ = start_with(kelani)
    sheet = send("agent", "SHEET")
    expect send("agent", "LOADED 1 1500.000t 2027-01-04 18:00")
      == "OK E11 LOADED 1 1500t 2027-01-04 18:00"
    expect send("agent", "SHEET") == sheet

    heavier = "E12 LOADED 2 2600t 2027-01-05 06:00"
    clash =
      "  ASK Which is wrong, (E4 LOADED 2 2500t 2027-01-05 06:00) or ({heavier})? REMOVE E4 or E12."
    expect send("agent", "LOADED 2 2600t 2027-01-05 06:00") == "{clash}\nOK {heavier}"
    expect send("agent", "SHEET") == "{clash}\n{unsettled_ours}"

    enter("REMOVE E12")
    expect send("agent", "WORK all 2027-01-04 18:00 19:00")
      .starts_with("  ASK Which is wrong, (E3 LOADED 1 1500t 2027-01-04 18:00) or (E13 WORK all ")
    expect send("agent", "SHEET").ends_with(unsettled_ours)

    enter("REMOVE E13\nWORK 3 2027-01-05 00:00 06:00")
    expect send("agent", "SHEET") == sheet
  })
}

// ## Open hatches

const kelani_deductions: List<Text> = [
  "30m: E7 under term breakdown, 100% at hatch 1",
  "33.33m: E8 under term breakdown, 100% at hatch 2, with 3 of 4 hatches open",
  "4h: E9 under term breakdown, 100% at hatch 4, with 1 of 4 hatches open",
]

test "each minute is shared among the hatches that are still open" {
  with_server(() => {
    key = start_with(kelani)
    sheet = send("agent", "SHEET")
    expect sheet == """
        Allowance 2d: 12000t at 6000t a day.
        2027-01-04 06:00 to 2027-01-04 16:00 counted 10h of 10h, total 10h
        2027-01-04 16:00 to 2027-01-04 18:00 partly 1h30m of 2h, total 11h30m
          less {kelani_deductions[0]}
        2027-01-04 18:00 to 2027-01-04 20:00 counted 2h of 2h, total 13h30m
        2027-01-04 20:00 to 2027-01-04 21:40 partly 1h6.67m of 1h40m, total 14h36.67m
          less {kelani_deductions[1]}
        2027-01-04 21:40 to 2027-01-05 10:00 counted 12h20m of 12h20m, total 1d2h56.67m
        2027-01-05 10:00 to 2027-01-05 14:00 excused 0m of 4h, total 1d2h56.67m
          less {kelani_deductions[2]}
        2027-01-05 14:00 to 2027-01-06 11:04 counted 21h4m of 21h4m, total 2d0.67m
        The allowance has run out.
        2027-01-06 11:04 to 2027-01-06 16:00 counted 4h56m of 4h56m, total 2d4h56.67m
        Counted 2d4h56.67m of 2d allowed: 4h56.67m late at USD 24,000.00 a day.
      OK Late charge USD 4,944.44, which the charterer pays.
      """

    kill()
    start([])
    reopen("later", key)
    expect send("later", "SHEET") == sheet
  })
}

test "a stoppage is deducted only at the hatches that are open" {
  with_server(() => {
    _ = start_with(kelani)
    enter("STOP strike 1,2,3 2027-01-05 06:00 24:00")
    closed = send("agent", "SHEET")
    expect closed.contains("\n  Nothing is deducted for E11.\n")
    expect charge_in(closed) == "4,944.44"

    enter("STOP rain all 2027-01-05 00:00 08:00")
    wet = send("agent", "SHEET")
    expect deductions_in(wet)[2..4] == [
      "6h: E12 under term rain, 100% at hatch 2,3,4, with 3 of 4 hatches open",
      "2h: E12 under term rain, 100% at hatch 4, with 1 of 4 hatches open",
    ]
    expect wet.ends_with("\nOK Early bonus USD 1,527.78, which the owner pays.")
  })
}

// ## Loading rates

test "a rate per workable hatch goes by the largest hatch's cargo" {
  with_server(() => {
    _ = start_with(kelani)
    expect send("agent", "TERMS").contains("\n  allowance 6000t\n")
    enter("TERM allowance 2000t/workable")
    expect send("agent", "TERMS").contains("\n  allowance 2000t/workable\n")

    sheet = send("agent", "SHEET")
    expect sheet.starts_with("  Allowance 2d12h: 5000t in the largest hatch at 2000t a day.\n")
    expect deductions_in(sheet).join("\n") == kelani_deductions.join("\n")
    expect sheet.ends_with("\nOK Early bonus USD 3,527.78, which the owner pays.")
  })
}

test "a loading rate needs every hatch's cargo, and a length doesn't" {
  with_server(() => {
    _ = start_with(kelani)
    enter("REMOVE E4")
    question = "  ASK What was loaded at hatch 2? Enter LOADED hatch tonnes date time for each.\n"
    expect send("agent", "QUESTIONS") == "{question}OK 1 question."
    expect send("agent", each("SHEET", "COMPARE")) == "{question}{unsettled_ours}"

    enter("TERM allowance 2d")
    sheet = send("agent", "SHEET")
    expect not sheet.contains("Allowance")
    expect deductions_in(sheet).last()
      == "2h: E9 under term breakdown, 100% at hatch 4, with 2 of 4 hatches open"
    expect charge_in(sheet) == "6,944.44"
  })
}
