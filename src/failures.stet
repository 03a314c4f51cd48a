// The failures that several modules share.

// Names the argument that's outside its range. No range includes a NaN or an infinity.
pub table Invalid | rule: Str {
  radius          | "a radius must be finite and more than 0"
  flattening      | "a flattening must be at least 0 and less than 1"
}

pub Invalid is Shown {
  fn text(self) -> Text { @rule }
}
