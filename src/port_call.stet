// All that is saved about one ship's call at the port.
import ./refusal { refusal }
import ./terms { Amendment, Terms }

pub const max_label_size = 120

// Words of the agent's own, which are sent back to a terminal.
pub type Label = Text where it.size <= max_label_size and is_printable(it)

fn is_printable(text: Str) -> Bool { not text.chars.any(c => c.is_unsafe_to_print()) }

pub data PortCall { vessel: Label, terms: Terms? = none }

pub type Command = select(Terms) | amend(Amendment)

pub fn PortCall.agreed_terms(self) -> Terms {
  @terms else fail refusal(:order, "Select the terms first, as in TERMS working 4 72h 12000.")
}

pub fn PortCall.apply(edit self, command: Command) {
  match command {
    :select(chosen) => @terms = chosen
    :amend(amendment) => @terms = @agreed_terms().amended(amendment)
  }
}
