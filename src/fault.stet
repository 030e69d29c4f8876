// Why an instruction can't be carried out.
pub type Fault =
  | outside_memory(Int)
  | misaligned(Int)
  | overflow(Int)
  | division_by_zero
  | no_instruction
  | nested_loop
  | no_loop

pub Fault is Shown {
  fn text(self) -> Text {
    match self {
      :outside_memory(address) => "the access at address {address} is outside memory"
      :misaligned(address) => "address {address} isn't a multiple of the access's size"
      :overflow(address) => "the total at address {address} overflows"
      :division_by_zero => "division by zero"
      :no_instruction => "there's no instruction there"
      :nested_loop => "a loop is already running"
      :no_loop => "no loop is running"
    }
  }
}
