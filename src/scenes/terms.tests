// Selecting and amending the terms.
import server/scenarios { kill, start }
import ./helpers { connect, enter, reopen, send, start_diary, start_sheet, start_with, with_server }
import ./ships { drizzle, kelani, mahaweli, mahaweli_sheet }

with scenarios

test "terms are selected for a sheet, and then amended" {
  with_server(() => {
    connect("stranger")
    expect send("stranger", "TERMS") == "ERR order Begin with NEW vessel or OPEN key."

    _ = start_sheet("agent")
    expect send("agent", "TERM rain counts").starts_with("ERR order Select the terms first")
    expect send("agent", "TERMS weather 4 72h 12000").contains("\n  rain excused\n")
    expect send("agent", "TERM Rain excused 50%") == "OK Amended."
    expect send("agent", "TERMS") == """
        hatches 4
        allowance 3d
        demurrage 12000.00
        despatch half
        currency USD
        notice 6h
        early-work counts
        rain excused 50%
        holiday counts
        holiday-work counts
        breakdown excused
        strike counts
        excuses end
      OK The terms for MV Serendib.
      """
  })
}

// ## Rates

test "a rate that could be misread is refused, and changes nothing" {
  with_server(() => {
    _ = start_sheet("agent")
    _ = send("agent", drizzle)
    before = send("agent", "TERMS")
    request = each("TERM demurrage", "TERM despatch", "TERMS weather 1 6h")
    for rate in ["24.000", "12.500", "24,000", "1e3", "-0", "+5", ".5", "5."] {
      expect send("agent", "{request} {rate}")
        == "ERR syntax Write a day's rate as 12000 or 12000.50, up to 1000000000."
    }

    expect send("agent", "TERMS") == before
    expect send("agent", "SHEET").ends_with("Late charge USD 4,000.00, which the charterer pays.")
  })
}

test "a rate with up to two places is taken as it's written" {
  with_server(() => {
    _ = start_diary("agent")
    for (typed, shown) in [
      ("0", "0.00"),
      ("24000", "24000.00"),
      ("24000.5", "24000.50"),
      ("24000.05", "24000.05"),
      ("24000.50", "24000.50"),
      ("0000000000000000000000024", "24.00"),
      ("1000000000.00", "1000000000.00"),
    ] {
      expect send("agent", "TERM demurrage {typed}") == "OK Amended."
      expect send("agent", "TERMS").contains("\n  demurrage {shown}\n")
    }
  })
}

test "half of demurrage is rounded down to a cent a day, and a bonus to the nearest cent" {
  with_server(() => {
    _ = start_with(mahaweli)
    enter("TERM allowance 3d\nTERM demurrage 24000.01\nTERM currency lkr")
    expect send("agent", "SHEET").ends_with(
      " 1d6h saved at LKR 12,000.00 a day.\nOK Early bonus LKR 15,000.00, which the owner pays."
    )

    enter("TERM despatch 9000.5")
    expect send("agent", "SHEET").ends_with("\nOK Early bonus LKR 11,250.63, which the owner pays.")
  })
}

test "a loading rate that's malformed or out of range is refused, and changes nothing" {
  with_server(() => {
    _ = start_with(kelani)
    before = send("agent", "TERMS")
    for rate in ["0t", "6.000t", "1000001t", "2000t/hatch"] {
      for request in ["TERM allowance {rate}", "TERMS working 4 {rate} 1"] {
        expect send("agent", request).starts_with("ERR syntax Write a loading rate as 6000t or ")
      }
    }

    expect send("agent", "TERMS") == before
  })
}

// ## The term `excuses`

test "the exception for a breakdown is saved, until the terms are selected afresh" {
  with_server(() => {
    key = start_with(mahaweli)
    kill()
    start([])
    reopen("later", key)
    expect send("later", "TERMS").contains("\n  excuses end except breakdown\n")
    expect send("later", "SHEET") == mahaweli_sheet

    expect send("later", "TERMS working 4 1d 24000").contains("\n  excuses end\n")
    expect send("later", "TERMS").contains("\n  excuses end\n")
  })
}

test "any other exception is refused, and changes nothing" {
  with_server(() => {
    _ = start_with(mahaweli)
    before = send("agent", "TERMS")
    for value in ["end except", "end except strike", "continue except breakdown"] {
      expect send("agent", "TERM excuses {value}").starts_with("ERR syntax ")
    }

    expect send("agent", "TERMS") == before
  })
}
