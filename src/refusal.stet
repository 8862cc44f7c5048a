// How the game says no. The session catches a refusal, and gives its reason as the whole reply.

// Why the player's command can't be carried out.
pub data Refusal { reason: Text }

pub fn refuse(take reason: Text) -> never { fail Refusal { reason } }
