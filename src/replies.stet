// Words the replies. Each is any number of indented lines, and then one that begins with OK or ERR.
import ./diary { Entry }
import ./port_call { Command, PortCall }
import ./protocol { Query }
import ./questions { Question, contradictions, open_questions }
import ./sheet { Unsettled, settle }
import ./sheet_text { balance_text, sheet_lines }

pub fn ok(summary: Str, lines: [Text] = []) -> Text { indented(lines) + "OK {summary}\n" }

fn indented(lines: [Text]) -> Text { lines.map(line => "  {line}\n").join("") }

// `call` is as the command left it.
pub fn to_command(call: PortCall, command: Command) -> Text {
  match command {
    :select(chosen) =>
      ok("Terms selected. Amend one with TERM, or begin the diary with ARRIVED.", chosen.lines())
    :amend(_) => ok("Amended.")
    :enter(event, remark) => {
      entry = Entry { id: call.last_entry, event, remark }
      ok(entry.text(), ask(contradictions(call.ours).filter(it => it.involves(entry.id))))
    }
    :remove(id) => ok("Removed E{id}.")
    :answer(stoppage, :worked) => ok("The work stands where it overlaps E{stoppage}.")
    :answer(stoppage, :stopped) => ok("E{stoppage} stands where it overlaps work.")
  }
}

pub fn to_query(call: PortCall, query: Query) -> Text {
  match query {
    :terms => ok("The terms for {call.vessel}.", call.agreed_terms().lines())
    :diary => {
      diary = call.ours
      count = diary.entries.size.with_noun("entry", "entries")
      ok("{count}.", diary.entries.map(it => it.text()) + diary.answers.map(it => it.text()))
    }
    :questions => {
      open = open_questions(call.ours, call.agreed_terms().hatches)
      ok("{open.size.with_noun("question", "questions")}.", ask(open))
    }
    :sheet => {
      agreed = call.agreed_terms()
      sheet = settle(agreed, call.ours) catch e { return unsettled(e) }
      ok(balance_text(agreed, sheet.balance), sheet_lines(agreed, call.ours, sheet))
    }
  }
}

fn ask(open: [Question]) -> List<Text> { open.map(question => "ASK {question.text()}") }

fn unsettled(failure: Unsettled) -> Text {
  indented(ask(failure.questions)) + "ERR unsettled Settle these questions first.\n"
}
