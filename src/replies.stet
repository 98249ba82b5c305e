// Words the replies. Each is any number of indented lines, and then one that begins with OK.
import ./port_call { Command, PortCall }
import ./protocol { Query }

pub fn ok(summary: Str, lines: [Text] = []) -> Text {
  lines.map(line => "  {line}\n").join("") + "OK {summary}\n"
}

pub fn to_command(command: Command) -> Text {
  match command {
    :select(chosen) => ok("Terms selected. TERM amends one.", chosen.lines())
    :amend(_) => ok("Amended.")
  }
}

pub fn to_query(call: PortCall, query: Query) -> Text {
  match query {
    :terms => ok("The terms for {call.vessel}.", call.agreed_terms().lines())
  }
}
