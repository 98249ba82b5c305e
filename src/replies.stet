// Words the replies. Each is any number of indented lines, and then one that begins with OK or ERR.
import ./definitions/commands { is_obeyed, is_well_kept }
import ./comparison { comparison_lines, dispute_lines, gap_text }
import ./diary { Entry, entries_text }
import ./port_call { Command, PortCall, Side }
import ./protocol { Query }
import ./questions { Question, contradictions, questions_about }
import ./sheet { Unsettled, settle }
import ./sheet_text { balance_text, sheet_lines }
import ./definitions/warnings { drops_an_objection, reverses_an_answer }

pub fn ok(summary: Str, lines: [Text] = []) -> Text { indented(lines) + "OK {summary}\n" }

fn indented(lines: [Text]) -> Text { lines.map(line => "  {line}\n").join("") }

// A reply about their version says so, since it's easy to forget which is the current one.
fn ok_in(side: Side, summary: Str, lines: [Text] = []) -> Text {
  if side is :theirs { ok("In their version: {summary}", lines) } else { ok(summary, lines) }
}

pub fn to_command(before: PortCall, after: PortCall, side: Side, command: Command) -> Text {
  indented(warning_lines(before, after, side, command)) + confirmation(after, side, command)
}

// `call` is as the command left it.
fn confirmation(call: PortCall, side: Side, command: Command) -> Text {
  match command {
    :select(chosen) =>
      ok("Terms selected. Amend one with TERM, or begin the diary with ARRIVED.", chosen.lines())
    :amend(_) => ok("Amended.")
    :enter(event, remark) => {
      entry = Entry { id: call.last_entry, event, remark }
      raised = contradictions(call.version(side)).filter(it => it.involves(entry.id))
      ok_in(side, entry.text(), ask(raised))
    }
    :remove(id) => ok_in(side, "Removed E{id}.")
    :restore(id) => ok_in(side, "Restored E{id}.")
    :answer(stoppage, :worked) => ok_in(side, "The work stands where it overlaps E{stoppage}.")
    :answer(stoppage, :stopped) => ok_in(side, "E{stoppage} stands where it overlaps work.")
  }
}

// What the command has undone, that the agent may not have known was there.
fn warning_lines(before: PortCall, after: PortCall, side: Side, command: Command) -> List<Text> {
  // Rule 14: There's a warning just if either version's answer has been reversed, or we've lost an
  // entry that they disputed.
  claim if is_well_kept(before) and is_obeyed(before, after, side, command, true) {
    result.is_empty() != (reverses_an_answer(before, after) or drops_an_objection(before, after))
  }

  match command {
    :answer(stoppage, _) => {
      earlier = before.version(side).answer_for(stoppage) else return []
      answer = after.version(side).answer_for(stoppage) else panic("it was just answered")
      if answer.verdict == earlier.verdict { return [] }
      ["This replaces {earlier.text()}, and covers the work in {entries_text(answer.work)}."]
    }
    // Nobody can tell that a later entry replaces this one, so their objection can't be kept for
    // it.
    :remove(id) if side is :ours and before.dispute.is_about(id) => [
      "They disputed E{id}. Their version will take whatever you enter in its place.",
    ]
    :select(_) | :amend(_) | :enter(_, _) | :remove(_) | :restore(_) => []
  }
}

pub fn to_query(call: PortCall, side: Side, query: Query) -> Text {
  agreed = call.agreed_terms()
  diary = call.version(side)
  match query {
    :terms => ok("The terms for {call.vessel}.", agreed.lines())
    :diary => {
      lines = diary.entries.map(it => it.text()) + diary.answers.map(it => it.text())
      ok_in(side, "{diary.entries.size.with_noun("entry", "entries")}.", lines)
    }
    :questions => {
      questions = questions_about(agreed, diary)
      ok_in(side, "{questions.size.with_noun("question", "questions")}.", ask(questions))
    }
    :sheet => {
      sheet = settle(agreed, diary) catch e { return unsettled(e, side, side) }
      ok_in(side, balance_text(agreed, sheet.balance), sheet_lines(agreed, diary, sheet))
    }
    :comparison => {
      ours = settle(agreed, call.ours) catch e { return unsettled(e, :ours, side) }
      theirs = settle(agreed, call.version(:theirs)) catch e { return unsettled(e, :theirs, side) }
      lines = dispute_lines(call.ours, call.dispute) + comparison_lines(agreed, ours, theirs)
      ok(gap_text(agreed, ours.balance, theirs.balance), lines)
    }
  }
}

fn ask(questions: [Question]) -> List<Text> { questions.map(question => "ASK {question.text()}") }

// An ANSWER or a REMOVE goes to the current version, which may not be the one that's asked about.
fn unsettled(failure: Unsettled, asked: Side, current: Side) -> Text {
  advice = match (asked, current) {
    (:ours, :theirs) => " Enter OURS."
    (:theirs, :ours) => " Enter DISPUTE."
    else => ""
  }

  indented(ask(failure.questions))
    + "ERR unsettled Settle these in {asked.possessive()} version first.{advice}\n"
}
