import vectors { Vec2 }

// A position, a direction, a velocity or a force, with y pointing up.
pub type Vector = Vec2<F64>

pub fn vector(x: F64, y: F64) -> Vector { Vec2 { x, y } }
