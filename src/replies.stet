// Words the replies. Each is any number of indented lines, and then one that begins with OK.
import ./diary { Entry }
import ./port_call { Command, PortCall }
import ./protocol { Query }

pub fn ok(summary: Str, lines: [Text] = []) -> Text {
  lines.map(line => "  {line}\n").join("") + "OK {summary}\n"
}

// `call` is as the command left it.
pub fn to_command(call: PortCall, command: Command) -> Text {
  match command {
    :select(chosen) =>
      ok("Terms selected. Amend one with TERM, or begin the diary with ARRIVED.", chosen.lines())
    :amend(_) => ok("Amended.")
    :enter(event, remark) => ok(Entry { id: call.last_entry, event, remark }.text())
    :remove(id) => ok("Removed E{id}.")
  }
}

pub fn to_query(call: PortCall, query: Query) -> Text {
  match query {
    :terms => ok("The terms for {call.vessel}.", call.agreed_terms().lines())
    :diary => {
      entries = call.ours.entries
      ok("{entries.size.with_noun("entry", "entries")}.", entries.map(entry => entry.text()))
    }
  }
}
