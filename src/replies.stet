// Words the replies. Each is any number of indented lines, and then one that begins with OK or ERR.
import ./comparison { comparison_lines, dispute_lines, gap_text }
import ./diary { Entry }
import ./port_call { Command, PortCall, Side }
import ./protocol { Query }
import ./questions { Question, contradictions, open_questions }
import ./sheet { Unsettled, settle }
import ./sheet_text { balance_text, sheet_lines }

pub fn ok(summary: Str, lines: [Text] = []) -> Text { indented(lines) + "OK {summary}\n" }

fn indented(lines: [Text]) -> Text { lines.map(line => "  {line}\n").join("") }

// A reply about their version says so, since it's easy to forget which one is open.
fn ok_in(side: Side, summary: Str, lines: [Text] = []) -> Text {
  if side is :theirs { ok("In their version: {summary}", lines) } else { ok(summary, lines) }
}

// `call` is as the command left it.
pub fn to_command(call: PortCall, side: Side, command: Command) -> Text {
  match command {
    :select(chosen) =>
      ok("Terms selected. Amend one with TERM, or begin the diary with ARRIVED.", chosen.lines())
    :amend(_) => ok("Amended.")
    :enter(event, remark) => {
      entry = Entry { id: call.last_entry, event, remark }
      raised = contradictions(call.version(side)).filter(it => it.involves(entry.id))
      ok_in(side, entry.text(), ask(raised))
    }
    :remove(id) => ok_in(side, "Removed E{id}.")
    :restore(id) => ok_in(side, "Restored E{id}.")
    :answer(stoppage, :worked) => ok_in(side, "The work stands where it overlaps E{stoppage}.")
    :answer(stoppage, :stopped) => ok_in(side, "E{stoppage} stands where it overlaps work.")
  }
}

pub fn to_query(call: PortCall, side: Side, query: Query) -> Text {
  agreed = call.agreed_terms()
  diary = call.version(side)
  match query {
    :terms => ok("The terms for {call.vessel}.", agreed.lines())
    :diary => {
      lines = diary.entries.map(it => it.text()) + diary.answers.map(it => it.text())
      ok_in(side, "{diary.entries.size.with_noun("entry", "entries")}.", lines)
    }
    :questions => {
      open = open_questions(agreed, diary)
      ok_in(side, "{open.size.with_noun("question", "questions")}.", ask(open))
    }
    :sheet => {
      sheet = settle(agreed, diary) catch e { return unsettled(side, e) }
      ok_in(side, balance_text(agreed, sheet.balance), sheet_lines(agreed, diary, sheet))
    }
    :comparison => {
      ours = settle(agreed, call.ours) catch e { return unsettled(:ours, e) }
      theirs = settle(agreed, call.version(:theirs)) catch e { return unsettled(:theirs, e) }
      lines = dispute_lines(call.ours, call.dispute) + comparison_lines(agreed, ours, theirs)
      ok(gap_text(agreed, ours.balance, theirs.balance), lines)
    }
  }
}

fn ask(open: [Question]) -> List<Text> { open.map(question => "ASK {question.text()}") }

fn unsettled(side: Side, failure: Unsettled) -> Text {
  indented(ask(failure.questions))
    + "ERR unsettled Settle these in {side.possessive()} version first.\n"
}
