// Who can reach a sheet, and how many sheets an address may start.
import tasks
import server/scenarios {
  checkpoint, count_writes_containing, power_loss, set_disk_fault, start, wait,
}
import ../state
import ./helpers { connect, reopen, send, start_diary, start_sheet, with_server }
import ./ships { serendib }

with scenarios

test "nothing but the whole key opens or deletes a sheet" {
  with_server(() => {
    key = start_diary("agent")
    expect key.size == 32 and start_sheet("another") != key

    guess = each(
      "{key[..31]}",
      "{key[1..]}",
      "{key}0",
      "{key[..31]}{if key.ends_with("0") { 1 } else { 0 }}",
      "{state.id_for_key(key)}",
    )
    connect("stranger")
    expect send("stranger", "{each("OPEN", "DELETE")} {guess}") == "ERR key No sheet has that key."
    reopen("clerk", key)
  })
}

test "a key is never written to the disk or the log" {
  with_server(() => {
    since = checkpoint()
    key = start_diary("agent")
    reopen("clerk", key)
    set_disk_fault(:full)
    expect send("clerk", "DELETE {key}").starts_with("ERR down")

    expect count_writes_containing("MV Serendib") > 0 and count_writes_containing(key) == 0
    expect since.was_logged("can't save a change") and not since.was_logged(key)
  })
}

test "a clerk who still has a deleted sheet open can't read it or bring it back" {
  with_server(() => {
    key = start_diary("agent")
    reopen("clerk", key)
    expect send("agent", "DELETE {key}") == "OK Deleted."
    expect send("clerk", each("DIARY", "TERMS working 1 1h 1")) == "ERR key No sheet has that key."
    expect send("agent", "OPEN {key}") == "ERR key No sheet has that key."
  })
}

test "deleting a sheet leaves another one open" {
  with_server(() => {
    key = start_diary("agent")
    expect send("agent", "DELETE {start_sheet("rival")}") == "OK Deleted."
    expect send("agent", "DIARY") == "OK 0 entries."
    expect send("agent", "DELETE {key}") == "OK Deleted."
    expect send("agent", "DIARY") == "ERR order Begin with NEW vessel or OPEN key."
  })
}

// ## Other people's sheets

// All that an agent is sent while trying every command on a new sheet. `meanwhile` runs before
// each.
fn transcript(connection: Str, meanwhile: fn()) -> Text {
  key = start_sheet(connection)
  requests = """
    DIARY
    TERMS working 2 24h 24000
    {serendib}
    QUESTIONS
    SHEET
    ANSWER E5 worked
    REMOVE E12
    DISPUTE
    REMOVE E4
    COMPARE
    RESTORE E4
    OURS
    RESTORE E4
    NWE
    DIARY
    RESUME
    OPEN {key}
    TERMS
    DIARY
    SHEET
    HELP
    DELETE {key}
    OPEN {key}
    """
  var received = ""
  for request in requests.lines() {
    meanwhile()
    received.add("{send(connection, request)}\n")
  }

  received
}

test "no reply depends on another sheet, even while it's being changed" {
  with_server(() => {
    alone = transcript("alone", () => {})
    _ = start_diary("rival")
    beside_rival = transcript("agent", () => {
      expect not send("rival", "OURS\nARRIVED 2027-01-04 05:00\nDISPUTE").contains("ERR")
    })

    expect beside_rival == alone
    expect alone.contains("OK Late charge USD 10,250.00") and alone.contains("Restored E4.")
  })
}

test "requests on one sheet leave another as it was" {
  with_server(() => {
    key = start_diary("rival")
    _ = send("rival", "{serendib}\nANSWER E5 stopped\nDISPUTE\nREMOVE E6")
    everything = "OURS\nTERMS\nDIARY\nSHEET\nDISPUTE\nDIARY\nCOMPARE"
    before = send("rival", everything)
    expect not before.contains("ERR")

    _ = transcript("agent", () => {})
    expect send("rival", everything) == before

    power_loss()
    start([])
    reopen("later", key)
    expect send("later", everything) == before
  })
}

// ## An address's quota

fn count_started(connection: Str, tries: Int) -> Int {
  connect(connection)
  send(connection, "NEW MV Serendib\n".repeat(tries)).count("OK ")
}

test "an address's clerks share 200 new sheets at once, and 200 more over a day" {
  with_server(() => {
    started = tasks.map_index(3, i => count_started("clerk-{i}", 70))
    expect started.sum() == 200

    wait(1h, jumps: 10)
    expect count_started("later", 10) == 200 / 24
  })
}

test "sheets that couldn't be saved don't use up an address's quota" {
  with_server(() => {
    set_disk_fault(:full)
    for _ in 0..200 {
      connect("retrying")
      expect send("retrying", "NEW MV Serendib") == "ERR down That wasn't saved. Try again later."
      scenarios.close("retrying")
    }

    set_disk_fault(:ok)
    wait(1m, jumps: 10)
    connect("agent")
    expect send("agent", "NEW MV Serendib").starts_with("OK")
  })
}
