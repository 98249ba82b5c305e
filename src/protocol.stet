// Parses a line into a request.
import ./diary { Event }
import ./diary_syntax {
  parse_cause, parse_entry_id, parse_hatches, parse_load, parse_moment, parse_spell,
}
import ./label { Label, parse_label }
import ./port_call { Command, Side }
import ./refusal { Refusal, refusal }
import ./terms_syntax { parse_amendment, parse_terms }

pub table Verb | arguments: Str                        | purpose: Str {
  new          | "vessel"                              | "starts a sheet, and gives its key"
  open         | "key"                                 | "returns to a sheet"
  terms        | "[form hatches allowance demurrage]"  | "selects or shows the terms"
  term         | "name value"                          | "amends one of the terms below"
  arrived      | "date time"                           | "begins the stay"
  ready        | "hatches date time"                   | "gives notice of readiness"
  work         | "hatches date time [date] time"       | "records loading"
  stop         | "cause hatches date time [date] time" | "records a stoppage"
  loaded       | "hatch tonnes date time"              | "says when a hatch finished, and its cargo"
  completed    | "date time"                           | "ends the stay"
  remove       | "entry"                               | "takes an entry out"
  diary        | ""                                    | "shows the entries"
  questions    | ""                                    | "asks about contradictions and gaps"
  answer       | "entry worked|stopped"                | "says whether work went on during a stoppage"
  sheet        | ""                                    | "counts the time, and says who pays"
  dispute      | ""                                    | "turns to the other party's version"
  restore      | "entry"                               | "puts an entry of ours back in their version"
  compare      | ""                                    | "prices both versions, and shows where they differ"
  ours         | ""                                    | "turns back to our version"
  resume       | ""                                    | "carries on after a slip has paused the sheet"
  delete       | "key"                                 | "deletes a sheet for good"
  help         | ""                                    | "lists the commands"
  quit         | ""                                    | "ends the dialogue"
}

pub fn Verb.usage(self) -> Text { "{@name.upper_ascii()} {@arguments}".trim_end() }

const help_notes = """
  An entry: STOP rain 1,2 2027-01-04 08:00 09:30 # any remark
  Hatches: all, 2 or 1,3,4
  Tonnes: 1500t or 1500.125t, with no commas (7.500t is seven and a half)
  Open hatches share each minute. A hatch closes at its LOADED, but the last stays open.
  Causes: rain, holiday, breakdown, strike, other
  Forms: running, weather, working
  Terms:
    hatches 4, allowance 72h, notice 6h, currency USD
    allowance 6000t|2000t/workable (a day, for the whole cargo or the largest hatch's)
      needs a LOADED for every hatch
    demurrage 12000, despatch 6000|half (each for a day)
    rain|holiday|breakdown|strike counts|excused|excused 50%
    early-work|holiday-work counts|excused
    excuses end|continue|end except breakdown (once the allowance runs out)
  """

pub fn help() -> List<Text> {
  Verb.all.map(verb => "{verb.usage()}: {verb.purpose}") + help_notes.lines().map(line => "{line}")
}

pub type Query = terms | diary | questions | sheet | comparison

pub type Request =
  | new(vessel: Label)
  | open(key: Text)
  | change(Command)
  | show(Query)
  | turn_to(Side)
  | resume
  | delete(key: Text)
  | help
  | quit

pub fn parse(line: [u8]) -> Request {
  text = line.utf8() else fail refusal(:unknown, "That isn't UTF-8 text.")
  verb = read_verb(line) else fail refusal(:unknown, "That isn't a command. HELP lists them.")

  // Only names and remarks keep their capitals.
  (command, remark) = text.cut('#')
  lowered = command.lower_ascii()
  arguments = lowered.words().list()[1..]
  match (verb, arguments) {
    (:new, [_, ..]) => :new(parse_label(text.words().list()[1..]))
    (:terms, []) => :show(:terms)
    (:terms, [form, hatches, allowance, demurrage]) =>
      :change(:select(parse_terms(form, hatches, allowance, demurrage)))
    (:term, _) => :change(:amend(parse_amendment(arguments)))
    (:open, [key]) => :open(key)
    (:arrived, [date, time]) => enter(:arrived(parse_moment(date, time)), remark)
    (:ready, [hatches, date, time]) =>
      enter(:ready(parse_hatches(hatches), parse_moment(date, time)), remark)
    (:work, _) => enter(:work(parse_spell(arguments)), remark)
    (:stop, [cause, ..]) =>
      enter(:stoppage(parse_cause(cause), parse_spell(arguments[1..])), remark)
    (:loaded, [hatch, tonnes, date, time]) =>
      enter(:loaded(parse_load(hatch, tonnes, date, time)), remark)
    (:completed, [date, time]) => enter(:completed(parse_moment(date, time)), remark)
    (:remove, [entry]) => :change(:remove(parse_entry_id(entry)))
    (:diary, []) => :show(:diary)
    (:questions, []) => :show(:questions)
    (:answer, [entry, "worked"]) => :change(:answer(parse_entry_id(entry), :worked))
    (:answer, [entry, "stopped"]) => :change(:answer(parse_entry_id(entry), :stopped))
    (:sheet, []) => :show(:sheet)
    (:dispute, []) => :turn_to(:theirs)
    (:restore, [entry]) => :change(:restore(parse_entry_id(entry)))
    (:compare, []) => :show(:comparison)
    (:ours, []) => :turn_to(:ours)
    (:resume, []) => :resume
    (:delete, [key]) => :delete(key)
    (:help, []) => :help
    (:quit, []) => :quit
    else => fail misused(verb)
  }
}

fn read_verb(line: [u8]) -> Verb? {
  word = try line.words().first()
  Verb.all.first_where(verb => word.equals_no_case_ascii(verb.name))
}

// Whether the line may be meant as a move to another sheet or version, even if it can't be parsed.
// One that isn't a command at all may be such a move, misspelled.
pub fn may_be_a_move(line: [u8]) -> Bool {
  read_verb(line) is none | some(:new | :open | :dispute | :ours)
}

fn misused(verb: Verb) -> Refusal { refusal(:syntax, "Write: {verb.usage()}") }

fn enter(event: Event, remark: Str?) -> Request {
  :change(:enter(event, parse_label((remark else "").words().list())))
}
