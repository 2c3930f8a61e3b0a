// A number from a guest or a device that the configuration doesn't have.
pub type RangeError = no_such_processor(Int) | no_such_vector(Int) | no_such_mask(Int)

RangeError is Shown {
  fn text(self) -> Text {
    match self {
      :no_such_processor(number) => "there is no processor {number}"
      :no_such_vector(vector) => "there is no vector {vector}"
      :no_such_mask(mask) => "the priority mask can't be {mask}"
    }
  }
}
