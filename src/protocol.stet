// Parses a line into a request.
import ./port_call { Label, max_label_size }
import ./refusal { Refusal, refusal }

pub table Verb | arguments: Str | purpose: Str {
  new          | "vessel"       | "starts a sheet, and gives its key"
  open         | "key"          | "returns to a sheet"
  delete       | "key"          | "deletes a sheet for good"
  help         | ""             | "lists the commands"
  quit         | ""             | "ends the dialogue"
}

pub fn Verb.usage(self) -> Text { "{@name.upper_ascii()} {@arguments}".trim_end() }

pub type Request = new(vessel: Label) | open(key: Text) | delete(key: Text) | help | quit

pub fn parse(line: [u8]) -> Request {
  text = line.utf8() else fail refusal(:unknown, "That isn't UTF-8 text.")
  words = text.words().list()
  verb = Verb.from_name((words.first() else "").lower_ascii())
    else fail refusal(:unknown, "That isn't a command. HELP lists them.")

  match (verb, words[1..]) {
    (:new, [_, ..]) => :new(parse_label(words[1..]))
    (:open, [key]) => :open(key)
    (:delete, [key]) => :delete(key)
    (:help, []) => :help
    (:quit, []) => :quit
    else => fail misused(verb)
  }
}

fn misused(verb: Verb) -> Refusal { refusal(:syntax, "Write: {verb.usage()}") }

fn parse_label(words: [Str]) -> Label {
  Label.of(words.join(" "))
    else fail refusal(:syntax, "A name or a remark is up to {max_label_size} bytes of plain text.")
}
