// How an ant is to be drawn.
import ./spot { Spot }

pub table Look | body: Str | shine: Str | limbs: Str | size: F64 {
  walking      | "#42190e" | "#9a5433"  | "#2d130a"  | 0.82
  laden        | "#42190e" | "#9a5433"  | "#2d130a"  | 0.82
  bridging     | "#ffb030" | "#fff0b8"  | "#ffcf70"  | 1.05
}

// `gait` goes up by one for each full cycle of the legs.
pub data Pose { look: Look, at: Spot, angle: F64, gait: F64 }

// A number from 0 to 1 that's always the same for one ant, and far from its neighbors'.
pub fn quirk(id: Int) -> F64 { (F64(id) * 0.618034).floor_mod(1.0) }
