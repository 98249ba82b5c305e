// A slip pauses the sheet, so that the lines pasted after it don't reach the wrong diary.
import server/scenarios { write_bytes }
import ./helpers {
  charge_in, enter, reopen, send, start_diary, start_sheet, start_with, with_server,
}
import ./ships { mahaweli, serendib }

with scenarios

const resume = "Enter RESUME to carry on where you were."

// The terms and both diaries, as someone who opens the sheet is shown them.
fn both_versions(key: Str) -> Text {
  reopen("auditor", key)
  shown = send("auditor", "TERMS\nDIARY\nDISPUTE\nDIARY")
  scenarios.close("auditor")
  shown
}

test "an agent who mistypes can carry on" {
  with_server(() => {
    _ = start_sheet("agent")
    expect send("agent", "HALP") == "ERR unknown That isn't a command. HELP lists them. {resume}"
    expect send("agent", "OPEN") == "ERR syntax Write: OPEN key {resume}"
    expect send("agent", "help\r").ends_with("begins with OK or ERR.")
    expect write_bytes("agent", "QUIT\n", 1s).is_closed()
  })
}

test "lines pasted after a refused NEW or OPEN don't change the previous ship's sheet" {
  with_server(() => {
    key = start_diary("agent")
    before = send("agent", "TERMS\nDIARY")
    refused = each(
      concat(["NEW"]),
      concat(["new {"x".repeat(121)}"]),
      concat(["NEW MV Caf"]) + [0xe9],  // This is Latin-1, and not UTF-8.
      concat(["NEW#2"]),
      concat([" OPEN"]),
      concat(["OPEN 00 11"]),
    )
    pasted = concat([refused, "\nTERMS running 4 1h 1\nARRIVED 2027-01-04 06:00\n"])
    reply = write_bytes("agent", pasted, 10s).bytes().utf8_lossy()

    reopen("reader", key)
    expect send("reader", "TERMS\nDIARY") == before
    expect reply.starts_with("ERR") and not reply.contains("OK")
  })
}

test "lines pasted after a misspelled NEW or OPEN don't change the previous ship's sheet" {
  with_server(() => {
    key = start_diary("agent")
    _ = send("agent", serendib)
    before = both_versions(key)
    misspelled = each("NWE MV Lanka", "OPNE 00", "\u{feff}NEW MV Lanka", "NEW\u{a0}MV Lanka")
    _ = send("agent", "{misspelled}\nTERMS running 4 1h 1\nREMOVE E1\nDISPUTE\nREMOVE E2")
    expect both_versions(key) == before
  })
}

test "lines pasted after a refused DISPUTE or OURS don't go into the wrong version" {
  with_server(() => {
    key = start_diary("agent")
    _ = send("agent", serendib)
    before = both_versions(key)
    refused = each("DISPTUE", "DISPUTE charterer", "DISPUTE\nOUR", "DISPUTE\nOURS again")
    _ = send("agent", "{refused}\nREMOVE E4\nSTOP rain all 2027-01-05 19:00 23:00")
    expect both_versions(key) == before
  })
}

test "RESUME returns to the sheet and the version that were paused" {
  with_server(() => {
    _ = start_diary("agent")
    (move, whose) = each(("OURS", "our"), ("DISPUTE", "their"))
    _ = send("agent", "{move}\nARRIVED 2027-01-04 06:00")
    before = send("agent", "DIARY")

    _ = send("agent", each("WROK", "NEW", "OPEN", "DISPUTE it", "OURS too"))
    expect send("agent", each("SHEET", "COMPARE", "TERMS"))
      == "ERR order This may be meant for another sheet or version. {resume}"
    expect send("agent", "RESUME") == "OK You're in {whose} version of the sheet for MV Serendib."
    expect send("agent", "DIARY") == before
  })
}

test "a pause also ends with NEW, OPEN or the sheet's deletion" {
  with_server(() => {
    key = start_diary("agent")
    (request, then) = each(
      ("NEW MV Lanka", "ERR order Select the terms first, as in TERMS working 4 72h 12000."),
      ("OPEN {key}", "OK 0 entries."),
      ("DELETE {key}", "ERR order Begin with NEW vessel or OPEN key."),
    )
    _ = send("agent", "DISPUTE\nNWE\n{request}")
    expect send("agent", "DIARY") == then
  })
}

test "a refused entry doesn't pause the sheet" {
  with_server(() => {
    _ = start_diary("agent")
    line = each(concat(["ARRIVED soon"]), concat(["REMOVE E1"]), concat(["ARRIVED # "]) + [0xe9])
    expect write_bytes("agent", concat([line, "\n"]), 10s).bytes().starts_with("ERR")
    expect send("agent", "DIARY") == "OK 0 entries."
  })
}

test "a refused entry takes no number, and a remark by itself pauses the sheet" {
  with_server(() => {
    _ = start_with(mahaweli)
    expect send("agent", "STOP rain all 2027-02-01 9:00 10:00").starts_with("ERR syntax ")
    expect send("agent", "STOP rain all 2027-02-01 13:00 14:00").starts_with("OK E7 ")

    expect send("agent", "# crane 2").starts_with("ERR unknown ")
    expect send("agent", "SHEET").starts_with("ERR order ")
    enter("RESUME")
    expect charge_in(send("agent", "SHEET")) == "19,000.00"
  })
}

test "a DISPUTE that comes before the terms pauses the sheet too" {
  with_server(() => {
    _ = start_sheet("agent")
    expect not send("agent", "DISPUTE\nTERMS working 2 24h 24000\n{serendib}").contains("OK")
  })
}

// ## Drawn slips

type Digit = Int where 0 <= it <= 9

// A slip of the finger, or a stray byte, near the start of a line.
type Slip = drop(Digit) | swap(Digit) | insert(Digit, u8) | add_word

fn Slip.made_in(self, line: Str) -> List<u8> {
  var bytes = copy line.bytes
  match self {
    :drop(at) => _ = bytes.remove(at % bytes.size)
    :swap(at) => bytes.swap(at % bytes.size, (at + 1) % bytes.size)
    :insert(at, byte) => bytes.insert(at % (bytes.size + 1), byte)
    :add_word => bytes.extend(" now")
  }

  bytes
}

// Each of these would be accepted on the sheet in `serendib`, in one version or both.
const pastable: List<Text> = [
  "TERMS running 4 1h 1",
  "TERM notice 1h",
  "ARRIVED 2027-01-04 07:00",
  "REMOVE E4",
  "RESTORE E4",
  "ANSWER E5 worked",
  "DIARY",
  "QUESTIONS",
  "DISPUTE",
  "OURS",
]

test "once a move to another sheet or version is refused, no pasted line reaches a sheet" (
  slip: Slip,
  is_disputing: Bool,
  picks: [Digit; 4],
) {
  with_server(() => {
    key = start_diary("agent")
    _ = send("agent", "{serendib}\n{if is_disputing { "DISPUTE" } else { "OURS" }}")
    before = both_versions(key)

    line = slip.made_in(each("NEW MV Lanka", "OPEN {key}", "DISPUTE", "OURS"))
    reply = write_bytes("agent", concat([line, "\n"]), 10s)
    is_refused = reply.bytes().utf8_lossy().lines().all(it => it.starts_with("ERR"))
    if reply.is_closed() or not is_refused { return }

    for pick in picks { expect send("agent", pastable[pick]).starts_with("ERR") }
    expect both_versions(key) == before
  })
}
