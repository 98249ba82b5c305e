// Parses a line into a request.
import ./port_call { Command, Label, max_label_size }
import ./refusal { Refusal, refusal }
import ./terms_syntax { parse_amendment, parse_terms }

pub table Verb | arguments: Str                       | purpose: Str {
  new          | "vessel"                             | "starts a sheet, and gives its key"
  open         | "key"                                | "returns to a sheet"
  terms        | "[form hatches allowance demurrage]" | "selects or shows the terms"
  term         | "name value"                         | "amends one of the terms below"
  delete       | "key"                                | "deletes a sheet for good"
  help         | ""                                   | "lists the commands"
  quit         | ""                                   | "ends the dialogue"
}

pub fn Verb.usage(self) -> Text { "{@name.upper_ascii()} {@arguments}".trim_end() }

const help_notes = """
  Forms: running, weather, working
  Terms:
    hatches 4, allowance 72h, notice 6h, currency USD
    demurrage 12000, despatch 6000|half (each for a day)
    rain|holiday|breakdown|strike counts|excused|excused 50%
    early-work|holiday-work counts|excused
    excuses end|continue (once the allowance runs out)
  """

pub fn help() -> List<Text> {
  Verb.all.map(verb => "{verb.usage()}: {verb.purpose}") + help_notes.lines().map(line => "{line}")
}

pub type Query = terms

pub type Request =
  | new(vessel: Label)
  | open(key: Text)
  | change(Command)
  | show(Query)
  | delete(key: Text)
  | help
  | quit

pub fn parse(line: [u8]) -> Request {
  text = line.utf8() else fail refusal(:unknown, "That isn't UTF-8 text.")
  words = text.words().list()
  verb = Verb.from_name((words.first() else "").lower_ascii())
    else fail refusal(:unknown, "That isn't a command. HELP lists them.")

  // Only names and remarks keep their capitals.
  lowered = text.lower_ascii()
  arguments = lowered.words().list()[1..]
  match (verb, arguments) {
    (:new, [_, ..]) => :new(parse_label(words[1..]))
    (:terms, []) => :show(:terms)
    (:terms, [form, hatches, allowance, demurrage]) =>
      :change(:select(parse_terms(form, hatches, allowance, demurrage)))
    (:term, _) => :change(:amend(parse_amendment(arguments)))
    (:open, [key]) => :open(key)
    (:delete, [key]) => :delete(key)
    (:help, []) => :help
    (:quit, []) => :quit
    else => fail misused(verb)
  }
}

fn misused(verb: Verb) -> Refusal { refusal(:syntax, "Write: {verb.usage()}") }

fn parse_label(words: [Str]) -> Label {
  Label.of(words.join(" "))
    else fail refusal(:syntax, "A name or a remark is up to {max_label_size} bytes of plain text.")
}
