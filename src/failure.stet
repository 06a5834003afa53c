// Why a count stops, with its message and its exit code.
import io
import ./election { Mistake }

pub table Trouble | exit_code: u8 {
  bad_input       | 1
  bad_option      | 2
  unreadable      | 2
  output_lost     | 3
}

pub data Failure { trouble: Trouble, message: Text }

pub fn mistake_in(file: Str, mistake: Mistake) -> Failure {
  place = if mistake.line is some(line) { "{file}:{line}" } else { file }
  Failure { trouble: :bad_input, message: "{place}: {mistake.message}" }
}

pub fn unreadable(error: io.Error) -> Failure {
  Failure { trouble: :unreadable, message: "{error}" }
}
