// Why a run stops before it has written anything.

pub table Cause   | exit_code: u8 {
  mistake_in_file | 1
  wrong_option    | 2
  unreadable_file | 2
}

pub data Refusal { cause: Cause, message: Text }

pub fn wrong_option(take message: Text) -> Refusal { Refusal { cause: :wrong_option, message } }
