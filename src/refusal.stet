// A command that's refused prints the message, changes nothing and exits with 2.

pub data Refusal { message: Text }

pub fn Refusal.new(take message: Text) -> Refusal { Refusal { message } }
