// All that is saved about one ship's call at the port.

pub const max_label_size = 120

// Words of the agent's own, which are sent back to a terminal.
pub type Label = Text where it.size <= max_label_size and is_printable(it)

fn is_printable(text: Str) -> Bool { not text.chars.any(c => c.is_unsafe_to_print()) }

pub data PortCall { vessel: Label }
