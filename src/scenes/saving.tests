// What's kept through a power failure or a failing disk.
import server/scenarios { DiskFault, kill, power_loss, set_disk_fault, start, write_bytes }
import ./helpers { connect, reopen, send, start_diary, start_sheet, with_server }
import ./ships { serendib }

with scenarios

test "a sheet is found by its key after a power failure, until it's deleted" {
  with_server(() => {
    key = start_sheet("before")
    power_loss()
    start([])
    reopen("after", key)
    expect send("after", "delete {key}") == "OK Deleted."
    expect send("after", "OPEN {key}") == "ERR key No sheet has that key."
  })
}

test "each kind of confirmed change survives a power failure straight after it" {
  with_server(() => {
    key = start_diary("agent")
    _ = send("agent", "{serendib}\nDISPUTE\nREMOVE E4\nOURS")
    everything = "OPEN {key}\nTERMS\nDIARY\nDISPUTE\nDIARY\nOURS"
    before = send("agent", everything)
    change = each(
      "TERMS running 3 1h 1",
      "TERM notice 1h",
      "REMOVE E6",
      "ANSWER E5 worked",
      "DISPUTE\nARRIVED 2027-01-04 07:00",
      "DISPUTE\nREMOVE E6",
      "DISPUTE\nRESTORE E4",
      "DISPUTE\nANSWER E5 stopped",
      "DELETE {key}",
    )
    expect not send("agent", change).contains("ERR")
    after = send("agent", everything)
    expect after != before

    power_loss()
    start([])
    connect("reader")
    expect send("reader", everything) == after
  })
}

test "whatever fails, a confirmed entry is kept" {
  with_server(() => {
    key = start_diary("agent")
    reply = simulate(() => send("agent", "ARRIVED 2027-01-04 06:00"))

    reopen("reader", key)
    listing = send("reader", "DIARY")
    was_saved = listing == "  E1 ARRIVED 2027-01-04 06:00\nOK 1 entry."
    expect was_saved or (listing == "OK 0 entries." and not reply.contains("OK"))
  })
}

test "an entry that can't be saved is reported, and isn't in the diary" {
  with_server(() => {
    key = start_diary("agent")
    set_disk_fault(:full)
    expect send("agent", "ARRIVED 2027-01-04 06:00").starts_with("ERR down")
    reopen("reader", key)
    expect send("reader", "DIARY") == "OK 0 entries."
  })
}

test "a failed save closes the connection, and says that it wasn't saved only if that's so" {
  with_server(() => {
    key = start_diary("agent")
    (fault, advice) = each(
      (DiskFault.full, "That wasn't saved. Try again later."),
      (DiskFault.error, "That may or may not have been saved. Look before you send it again."),
    )
    set_disk_fault(fault)
    reply = write_bytes("agent", "ARRIVED 2027-01-04 06:00\nDIARY\n", 10s)
    expect reply.bytes().utf8_lossy() == "ERR down {advice}\n"
    expect reply.is_closed()

    kill()
    set_disk_fault(:ok)
    start([])
    reopen("reader", key)
    if fault is :full { expect send("reader", "DIARY") == "OK 0 entries." }
  })
}
