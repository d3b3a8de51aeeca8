// Why a statement or a question was turned down, in words for the person who wrote it.
// `at` is the offset in the SQL of the part that's at fault, where there is one.
pub data Refusal { message: Text, at: Int? = none }

pub fn refuse(take message: Text) -> Refusal { Refusal { message } }

pub fn refuse_at(at: Int, take message: Text) -> Refusal { Refusal { message, at } }
