// Why a command couldn't be carried out, in words for the user. Nothing is saved after one.
pub data Refusal { message: Text }
