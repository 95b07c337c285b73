// Positions in the picture, which are in paces.
import vectors { Vec2, vec2 }
import ../rules/point { Point, pace }

pub type Spot = Vec2<F64>

pub fn spot(x: F64, y: F64) -> Spot { vec2(x, y) }

pub fn spot_of(point: Point) -> Spot { spot(F64(point.x), F64(point.y)) / F64(pace) }

// A step of one pace, at an angle clockwise from the right.
pub fn toward(angle: F64) -> Spot { spot(angle.cos(), angle.sin()) }
