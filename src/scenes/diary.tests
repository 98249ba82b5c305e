// Entering the diary, and the questions about its gaps and contradictions.
import tasks
import server/scenarios { kill, start }
import ./helpers {
  charge_in, enter, reopen, send, start_diary, start_sheet, start_with, unsettled_ours, with_server,
}
import ./ships { kelani, mahaweli }

with scenarios

test "the diary comes after the terms, and names only the ship's own hatches" {
  with_server(() => {
    _ = start_sheet("hasty")
    expect send("hasty", "ARRIVED 2027-01-04 06:00").starts_with("ERR order Select the terms")

    _ = start_diary("agent")
    beyond = each(
      "READY 3 2027-01-04 08:00",
      "WORK 1,3 2027-01-04 08:00 09:00",
      "STOP rain 3 2027-01-04 08:00 09:00",
    )
    expect send("agent", beyond) == "ERR hatch The ship's last hatch is number 2."
    expect send("agent", "READY 2 2027-01-04 08:00").ends_with("OK E1 READY 2 2027-01-04 08:00")
    expect send("agent", each("TERM hatches 1", "TERMS working 1 24h 1"))
      == "ERR hatch E1 names a hatch that the ship would no longer have."
  })
}

test "a removed entry's number isn't used again" {
  with_server(() => {
    _ = start_diary("agent")
    _ = send("agent", "ARRIVED 2027-01-04 06:00")
    expect send("agent", "REMOVE E1") == "OK Removed E1."
    expect send("agent", "REMOVE E1") == "ERR entry This diary has no E1."
    _ = send("agent", "ARRIVED 2027-01-04 07:00")
    expect send("agent", "DIARY") == "  E2 ARRIVED 2027-01-04 07:00\nOK 1 entry."
  })
}

test "a remark's limit is in bytes, and one that fits is kept whole" {
  with_server(() => {
    key = start_with(mahaweli)
    rain = "STOP rain all 2027-02-01 14:00 2027-02-01 18:00"
    letter = "ක"  // This is three bytes.
    expect send("agent", "{rain} # {letter.repeat(41)}")
      == "ERR syntax A name or a remark is up to 120 bytes of plain text."
    expect send("agent", "{rain} # {letter.repeat(40)}") == "OK E7 {rain} # {letter.repeat(40)}"

    kill()
    start([])
    reopen("later", key)
    expect send("later", "DIARY").ends_with("\n  E7 {rain} # {letter.repeat(40)}\nOK 7 entries.")
  })
}

test "clerks who write in one diary at once each get their own entry" {
  with_server(() => {
    key = start_diary("agent")
    for i in 0..3 { reopen("clerk-{i}", key) }
    replies = simulate(only: [], () => {
      tasks.map_index(3, i => send("clerk-{i}", "WORK 1 2027-01-04 0{i}:00 09:00"))
    })

    expect replies.map(reply => "{reply.first_bytes(5)}").sorted() == ["OK E1", "OK E2", "OK E3"]
    listing = send("agent", "DIARY")
    expect replies.all(reply => listing.contains(reply.trim_prefix("OK")))
  })
}

// ## Questions

test "a diary with no contradiction is entered with no question" {
  with_server(() => {
    _ = start_sheet("agent")
    enter(each(kelani, mahaweli))
  })
}

test "the server asks about a contradiction as soon as it's entered" {
  with_server(() => {
    _ = start_diary("agent")
    _ = send("agent", "WORK all 2027-01-04 08:00 12:00")
    expect send("agent", "STOP rain 1 2027-01-04 09:00 10:00")
      .starts_with("  ASK Did the work in E1")
    expect send("agent", "QUESTIONS").ends_with("OK 4 questions.")
    expect send("agent", "ANSWER E2 worked") == "OK The work stands where it overlaps E2."
    expect send("agent", "ANSWER E2 stopped") == """
        This replaces ANSWER E2 worked, and covers the work in E1.
      OK E2 stands where it overlaps work.
      """
    expect send("agent", "DIARY").ends_with("10:00\n  ANSWER E2 stopped\nOK 2 entries.")
    expect send("agent", "QUESTIONS") == """
        ASK When did the ship arrive? Enter ARRIVED date time.
        ASK When was the ship ready to load at hatch 1,2? Enter READY 1,2 date time.
        ASK When was loading completed? Enter COMPLETED date time.
      OK 3 questions.
      """
  })
}

test "there's no figure while entries clash or a hatch has no readiness" {
  with_server(() => {
    _ = start_diary("agent")
    _ = send("agent", "ARRIVED 2027-01-04 06:00\nREADY 1 2027-01-04 08:00")
    _ = send("agent", "COMPLETED 2027-01-05 14:00")
    clash = "  ASK Which is wrong, (E1 ARRIVED 2027-01-04 06:00) or (E4 ARRIVED 2027-01-04 07:00)? "
      + "REMOVE E1 or E4.\n"
    gap = "  ASK When was the ship ready to load at hatch 2? Enter READY 2 date time.\n"
    expect send("agent", "ARRIVED 2027-01-04 07:00") == "{clash}OK E4 ARRIVED 2027-01-04 07:00"

    request = each("SHEET", "COMPARE")
    expect send("agent", request) == "{clash}{gap}{unsettled_ours}"
    _ = send("agent", "REMOVE E4")
    expect send("agent", request) == "{gap}{unsettled_ours}"
    _ = send("agent", "READY 2 2027-01-04 08:00")
    expect send("agent", "SHEET").ends_with("\n  Counted 1d of 1d allowed.\nOK Nobody pays.")
  })
}

test "an arrival is asked about with one clashing entry at a time" {
  with_server(() => {
    _ = start_with(mahaweli)
    which = "  ASK Which is wrong, (E1 ARRIVED 2027-02-01 06:00) or"
    first = "E7 WORK 1 2027-02-01 05:00 2027-02-01 07:00"
    second = "E8 WORK 2 2027-02-01 05:30 2027-02-01 07:00"
    question = "{which} ({first})? REMOVE E1 or E7."
    expect send("agent", "WORK 1 2027-02-01 05:00 07:00") == "{question}\nOK {first}"
    expect send("agent", "WORK 2 2027-02-01 05:30 07:00") == "OK {second}"
    expect send("agent", "QUESTIONS") == "{question}\nOK 1 question."

    enter("REMOVE E7")
    expect send("agent", "SHEET") == "{which} ({second})? REMOVE E1 or E8.\n{unsettled_ours}"
    enter("REMOVE E8")
    expect charge_in(send("agent", "SHEET")) == "20,000.00"
  })
}
