// Helpers that build a port call from the lines that an agent would type.
import ./port_call { PortCall, Side }
import ./protocol

// In these lines, "4th" is short for 2027-01-04, and so on up to "9th".
pub fn type_in(edit call: PortCall, lines: Str, side: Side = :ours) {
  var expanded = "{lines}"
  for day in 4..=9 { expanded = expanded.replace("{day}th", "2027-01-0{day}") }
  for line in expanded.lines() {
    :change(command) = protocol.parse(line) else panic("that isn't a change")
    call.apply(side, command)
  }
}

// The ship has two hatches and a day to load. Each hour late costs 1,000, and each one saved earns
// 500.
pub fn call_with(lines: Str) -> PortCall {
  var call = PortCall { vessel: "MV Serendib" }
  type_in(edit call, "TERMS working 2 24h 24000\n{lines}")
  call
}
