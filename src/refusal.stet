// The failure for a request that can't be carried out. Its message is for the user.
pub data Refusal { message: Text }

pub fn Refusal.new(message: Str) -> Refusal { Refusal { message } }
