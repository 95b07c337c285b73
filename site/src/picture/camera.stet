// Which part of the branch is on the screen.
import ../rules/branch { Branch }
import ./spot { Spot, spot, spot_of }

// `zoom` is in screen pixels to the pace.
pub data Camera { center: Spot, zoom: F64 }

// Shows everything from the nest to the food.
pub fn overview(branch: Branch, screen: Spot) -> Camera {
  length = spot_of(branch.food).x
  Camera {
    center: spot(length / 2.0, -20.0),
    zoom: min(screen.x / (length + 340.0), screen.y / 840.0),
  }
}

pub fn Camera.on_screen(self, at: Spot, screen: Spot) -> Spot {
  (at - @center) * @zoom + screen / 2.0
}
