// A mistake in the round's files or on the command line, worded for the person who can mend it.
pub data Refusal { message: Text }

pub fn Refusal.new(take message: Text) -> Refusal { Refusal { message } }
