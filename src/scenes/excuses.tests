// What's still deducted once the allowance has run out.
import server/scenarios
import ./helpers { charge_in, deductions_in, enter, send, start_with, with_server }
import ./ships { mahaweli, mahaweli_sheet }

with scenarios

test "a breakdown is still deducted once the allowance has run out, and a strike isn't" {
  with_server(() => {
    _ = start_with(mahaweli)
    expect send("agent", "SHEET") == mahaweli_sheet
    enter("TERM excuses end")
    expect charge_in(send("agent", "SHEET")) == "23,000.00"
    enter("TERM excuses continue")
    expect charge_in(send("agent", "SHEET")) == "18,000.00"
  })
}

test "a late breakdown takes off just what its own term allows" {
  with_server(() => {
    _ = start_with(mahaweli)
    enter("TERM breakdown excused 50%")
    halved = send("agent", "SHEET")
    expect charge_in(halved) == "22,000.00"
    expect deductions_in(halved) == [
      "30m: E3 under term breakdown, 50% at hatch 1",
      "1h30m: E4 under term breakdown, 50% at hatch 2",
    ]

    enter("TERM breakdown counts")
    unexcused = send("agent", "SHEET")
    expect charge_in(unexcused) == "24,000.00" and deductions_in(unexcused) == []
  })
}

test "a breakdown in which the allowance runs out is deducted on both sides of that line" {
  with_server(() => {
    _ = start_with(mahaweli)
    enter("STOP breakdown 3,4 2027-02-02 06:00 10:00")
    sheet = send("agent", "SHEET")
    expect charge_in(sheet) == "18,000.00"
    expect sheet.lines()[4..9] == [
      "  2027-02-02 06:00 to 2027-02-02 08:00 partly 1h of 2h, total 1d",
      "    less 1h: E7 under term breakdown, 100% at hatch 3,4",
      "  The allowance has run out.",
      "  2027-02-02 08:00 to 2027-02-02 10:00 partly 1h of 2h, total 1d1h",
      "    less 1h: E7 under term breakdown, 100% at hatch 3,4",
    ]
    expect sheet.count("The allowance has run out.") == 1
  })
}

test "a late breakdown's share grows as other hatches close" {
  with_server(() => {
    _ = start_with(mahaweli)
    enter("LOADED 1 900t 2027-02-02 18:00\nLOADED 3 900t 2027-02-02 18:00")
    sheet = send("agent", "SHEET")
    expect charge_in(sheet) == "18,500.00"
    expect sheet.lines()[6..10] == [
      "  2027-02-02 12:00 to 2027-02-02 18:00 partly 4h30m of 6h, total 1d9h30m",
      "    less 1h30m: E4 under term breakdown, 100% at hatch 2",
      "  2027-02-02 18:00 to 2027-02-03 00:00 partly 3h of 6h, total 1d12h30m",
      "    less 3h: E4 under term breakdown, 100% at hatch 2, with 2 of 4 hatches open",
    ]
  })
}

test "a ship that completes in time has every excuse, however they end" {
  with_server(() => {
    _ = start_with(mahaweli)
    enter("TERM allowance 3d")
    sheet = send("agent", "SHEET")
    expect deductions_in(sheet) == [
      "1h: E3 under term breakdown, 100% at hatch 1",
      "3h: E4 under term breakdown, 100% at hatch 2",
      "2h: E5 under term strike, 100% at hatch 1,2,3,4",
    ]
    expect sheet.ends_with("\nOK Early bonus USD 15,000.00, which the owner pays.")

    enter("TERM excuses {each("end", "continue")}")
    expect send("agent", "SHEET") == sheet
  })
}
