// What the scenes share. A scene runs the real main on a simulated network, disk and clock.
import server/scenarios { write_bytes }
import ../main

pub fn with_server(scenario: fn()) {
  scenarios.run(main.main, settings: ["--listen", "127.0.0.1:8090"], scenario)
}

// ## Talking to the server

// Sends lines on the named connection, which stays open, and returns what comes back.
pub fn send(connection: Str, lines: Str) -> Text {
  write_bytes(connection, "{lines}\n", 10s).bytes().utf8_lossy().trim_end()
}

pub fn connect(connection: Str) { expect send(connection, "").starts_with("OK Port Delay") }

// Sends the agent's lines, and expects each to be taken with no question.
pub fn enter(lines: Str) {
  reply = send("agent", lines)
  expect not reply.contains("ERR") and not reply.contains("ASK")
}

// ## Starting a sheet

// Connects and starts a sheet, and returns its key.
pub fn start_sheet(connection: Str) -> Text {
  connect(connection)
  send(connection, "NEW MV Serendib").words().get(1) else panic("NEW gives a key")
}

// Starts a sheet for a ship with two hatches, and returns its key.
pub fn start_diary(connection: Str) -> Text {
  key = start_sheet(connection)
  expect send(connection, "TERMS working 2 24h 24000").contains("OK Terms selected.")
  key
}

// Starts the agent on a sheet with these lines, of which none may be refused, and returns its key.
pub fn start_with(lines: Str) -> Text {
  key = start_sheet("agent")
  expect not send("agent", lines).contains("ERR")
  key
}

pub fn reopen(connection: Str, key: Str) {
  connect(connection)
  expect send(connection, "OPEN {key}").starts_with("OK Opened the sheet for MV Serendib.")
}

// ## Reading a reply to SHEET

pub const unsettled_ours = "ERR unsettled Settle these in our version first."
pub const unsettled_theirs = "ERR unsettled Settle these in their version first."

pub fn deductions_in(sheet: Str) -> List<Str> {
  sheet.lines().filter_map(line => line.strip_prefix("    less "))
}

// The late charge in dollars, if that's how this reply to SHEET in our version ends.
pub fn charge_in(sheet: Str) -> Str? {
  rest = try (try sheet.lines().last()).strip_prefix("OK Late charge USD ")
  rest.strip_suffix(", which the charterer pays.")
}
