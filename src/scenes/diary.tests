// Entering the diary, and the questions about its gaps and contradictions.
import tasks
import server/scenarios
import ./helpers { enter, reopen, send, start_diary, start_sheet, with_server }
import ./ships { kelani, mahaweli }

with scenarios

test "the diary comes after the terms, and names only the ship's own hatches" {
  with_server(() => {
    _ = start_sheet("hasty")
    expect send("hasty", "ARRIVED 2027-01-04 06:00").starts_with("ERR order Select the terms")

    _ = start_diary("agent")
    beyond = each(
      "READY 3 2027-01-04 08:00",
      "WORK 1,3 2027-01-04 08:00 09:00",
      "STOP rain 3 2027-01-04 08:00 09:00",
    )
    expect send("agent", beyond) == "ERR hatch The ship's last hatch is number 2."
    expect send("agent", "READY 2 2027-01-04 08:00").ends_with("OK E1 READY 2 2027-01-04 08:00")
    expect send("agent", each("TERM hatches 1", "TERMS working 1 24h 1"))
      == "ERR hatch E1 names a hatch that the ship would no longer have."
  })
}

test "a removed entry's number isn't used again" {
  with_server(() => {
    _ = start_diary("agent")
    _ = send("agent", "ARRIVED 2027-01-04 06:00")
    expect send("agent", "REMOVE E1") == "OK Removed E1."
    expect send("agent", "REMOVE E1") == "ERR entry This diary has no E1."
    _ = send("agent", "ARRIVED 2027-01-04 07:00")
    expect send("agent", "DIARY") == "  E2 ARRIVED 2027-01-04 07:00\nOK 1 entry."
  })
}

test "clerks who write in one diary at once each get their own entry" {
  with_server(() => {
    key = start_diary("agent")
    for i in 0..3 { reopen("clerk-{i}", key) }
    replies = simulate(only: [], () => {
      tasks.map_index(3, i => send("clerk-{i}", "WORK 1 2027-01-04 0{i}:00 09:00"))
    })

    expect replies.map(reply => "{reply.first_bytes(5)}").sorted() == ["OK E1", "OK E2", "OK E3"]
    listing = send("agent", "DIARY")
    expect replies.all(reply => listing.contains(reply.trim_prefix("OK")))
  })
}

// ## Questions

test "a diary with no contradiction is entered with no question" {
  with_server(() => {
    _ = start_sheet("agent")
    enter(each(kelani, mahaweli))
  })
}

test "the server asks about a contradiction as soon as it's entered" {
  with_server(() => {
    _ = start_diary("agent")
    _ = send("agent", "WORK all 2027-01-04 08:00 12:00")
    expect send("agent", "STOP rain 1 2027-01-04 09:00 10:00")
      .starts_with("  ASK Did the work in E1")
    expect send("agent", "QUESTIONS").ends_with("OK 4 questions.")
    expect send("agent", "ANSWER E2 worked") == "OK The work stands where it overlaps E2."
    expect send("agent", "ANSWER E2 stopped") == """
        This replaces ANSWER E2 worked, and covers the work in E1.
      OK E2 stands where it overlaps work.
      """
    expect send("agent", "DIARY").ends_with("10:00\n  ANSWER E2 stopped\nOK 2 entries.")
    expect send("agent", "QUESTIONS") == """
        ASK When did the ship arrive? Enter ARRIVED date time.
        ASK When was the ship ready to load at hatch 1,2? Enter READY 1,2 date time.
        ASK When was loading completed? Enter COMPLETED date time.
      OK 3 questions.
      """
  })
}

test "there's no figure while entries clash or a hatch has no readiness" {
  with_server(() => {
    _ = start_diary("agent")
    _ = send("agent", "ARRIVED 2027-01-04 06:00\nREADY 1 2027-01-04 08:00")
    _ = send("agent", "COMPLETED 2027-01-05 14:00")
    clash = "  ASK Which is wrong, (E1 ARRIVED 2027-01-04 06:00) or (E4 ARRIVED 2027-01-04 07:00)? "
      + "REMOVE E1 or E4.\n"
    gap = "  ASK When was the ship ready to load at hatch 2? Enter READY 2 date time.\n"
    refused = "ERR unsettled Settle these in our version first."
    expect send("agent", "ARRIVED 2027-01-04 07:00") == "{clash}OK E4 ARRIVED 2027-01-04 07:00"

    request = each("SHEET", "COMPARE")
    expect send("agent", request) == "{clash}{gap}{refused}"
    _ = send("agent", "REMOVE E4")
    expect send("agent", request) == "{gap}{refused}"
    _ = send("agent", "READY 2 2027-01-04 08:00")
    expect send("agent", "SHEET").ends_with("\n  Counted 1d of 1d allowed.\nOK Nobody pays.")
  })
}
