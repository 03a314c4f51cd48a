// Shifts between reference systems, and the arithmetic that applies them.

import vectors { Vec3, vec3 }
import ./angles
import ./failures { Invalid }

// Takes centered coordinates in one system to another. They're rotated, scaled and then translated.
pub data Shift {
  // Along x, y and z.
  translation: [F64; 3] = [0.0, 0.0, 0.0],

  // About x, y and z, with the "position vector" signs: a positive turn about z adds to longitudes.
  // Negate parameters that are published for the "coordinate frame" convention.
  rotation_arcseconds: [F64; 3] = [0.0, 0.0, 0.0],

  // How much lengths grow, in parts per million.
  scale_ppm: F64 = 0.0,
}

pub fn Shift.is_valid(self) -> Bool {
  vector(@translation).is_finite()
    and vector(@rotation_arcseconds).is_finite()
    and @scale_ppm.is_finite()
    and @scale_ppm > -1e6
}

fn vector(parts: [F64; 3]) -> Vec3<F64> { vec3(parts[0], parts[1], parts[2]) }

// A shift that's ready to apply in one direction.
pub type Transform { rotation: Rotation, factor: F64, translation: Vec3<F64> }

pub fn Transform.new(shift: Shift) -> Transform fails Invalid {
  if not shift.is_valid() { fail Invalid.shift }
  Transform {
    rotation: Rotation(vector(shift.rotation_arcseconds) / 3600.0),
    factor: (1e6 + shift.scale_ppm) / 1e6,
    translation: vector(shift.translation),
  }
}

pub fn Transform.apply(self, point: Vec3<F64>) -> Vec3<F64> {
  @rotation.apply(point) * @factor + @translation
}

// Negating the seven parameters, as is often done, would leave an error of some millimeters.
pub fn Transform.inverse(self) -> Transform {
  rotation = Rotation { ..@rotation, sin: -@rotation.sin }
  Transform {
    rotation,
    factor: 1.0 / @factor,
    translation: -rotation.apply(@translation) / @factor,
  }
}

// A turn about a unit axis. The usual small-angle matrix would stretch the globe as angles grew.
data Rotation { axis: Vec3<F64>, sin: F64, cos: F64 }

// The vector's direction is the axis, and its length is the angle.
fn Rotation.new(degrees: Vec3<F64>) -> Rotation {
  angle = degrees.x.hypot(degrees.y).hypot(degrees.z)
  if angle == 0.0 {
    return Rotation { axis: vec3(0.0, 0.0, 1.0), sin: 0.0, cos: 1.0 }
  }

  (sin, cos) = angles.sin_cos(angle % 360.0)
  Rotation { axis: degrees / angle, sin, cos }
}

// This is Rodrigues' formula.
fn Rotation.apply(self, point: Vec3<F64>) -> Vec3<F64> {
  sideways = @axis.cross(point)
  point + sideways * @sin + @axis.cross(sideways) * (1.0 - @cos)
}
