// The measurements of the scene, in CSS pixels.
import ./columns { Columns }

// `seconds` drives whatever drifts or twinkles.
pub data Stage { columns: Columns, width: F64, height: F64, seconds: F64 }

// Scenery is measured in hundredths of the height, so that it keeps its shape at any size.
pub fn Stage.unit(self) -> F64 { @height / 100.0 }

// The level at which the rings float.
pub fn Stage.lane(self) -> F64 { @unit() * 42.0 }

// The level of the rails on the viaduct.
pub fn Stage.deck(self) -> F64 { @unit() * 67.0 }

pub fn Stage.tunnel_mouth(self) -> F64 { @columns.left(1) }

// A ring is seen from the side, so it's taller than it's wide.
pub fn Stage.ring_radii(self) -> (F64, F64) {
  tall = min(@columns.cell * 0.62, @unit() * 8.0)
  (min(@columns.cell * 0.33, tall * 0.66), tall)
}
