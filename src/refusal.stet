// Why a request was refused. The client gets "ERR", the code's name and the advice.

pub type Code =
  | unknown  // There's no such command.
  | syntax   // An argument is missing, malformed or out of range.
  | order    // Another step has to come first.
  | key      // No sheet has that key.
  | hatch    // The ship has no such hatch.
  | entry    // The diary has no such entry.
  | full     // A quota has been reached.

pub data Refusal { code: Code, advice: Text }

pub fn refusal(code: Code, take advice: Text) -> Refusal { Refusal { code, advice } }
