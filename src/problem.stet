// The reasons that a line can't be worked out, and how each is put to the user.

pub type Problem = out_of_range | division_by_zero

pub fn Problem.message(self) -> Text {
  match self {
    :out_of_range => "a number here is outside the range 1e-300 to 1e300"
    :division_by_zero => "this divides by zero"
  }
}
