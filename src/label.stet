// A ship's name or a remark, in the agent's own words. It's sent back to a terminal.
import ./refusal { refusal }

const max_size = 120

pub type Label = Text where it.size <= max_size and is_printable(it)

fn is_printable(text: Str) -> Bool { not text.chars.any(c => c.is_unsafe_to_print()) }

pub fn parse_label(words: [Str]) -> Label {
  Label.of(words.join(" "))
    else fail refusal(:syntax, "A name or a remark is up to {max_size} bytes of plain text.")
}
