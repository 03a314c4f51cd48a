// The failures that several modules share.

// Names the argument that's outside its range. No range includes a NaN or an infinity.
pub table Invalid | rule: Str {
  radius          | "a radius must be finite and more than 0"
  flattening      | "a flattening must be at least 0 and less than 1"
  latitude        | "a latitude must be from -90 to 90 degrees"
  longitude       | "a longitude must be finite"
  height          | "a height must be finite"
  coordinate      | "a coordinate must be finite"
  shift           | "a shift must be finite, with a scale above -1,000,000 ppm"
  depth           | "a height is too deep if it goes past the equator's plane"
  bearing         | "a bearing must be finite"
  distance        | "a distance must be finite, and at most 1,000 radii either way"
  off_route       | "a distance along a route must be from 0 to its length"
  spacing         | "a spacing must be finite and more than 0, and need at most 1,000,000 legs"
}

pub Invalid is Shown {
  fn text(self) -> Text { @rule }
}

// The input was finite, but the answer or a step toward it is too large for an F64.
pub data Overflow {}

pub Overflow is Shown {
  fn text(self) -> Text { "a length is too large for a 64-bit float" }
}
