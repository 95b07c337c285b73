// The branch's outline, with its splintered gaps.
import browser
import random { Rng }
import ../rules/branch { Branch }
import ../rules/gap { Edge, Gap, Wall, at_mouth, half_thickness }
import ./brush { Pen, fill, path_through, pick, stroke }
import ./spot { Spot, middle_of, spot, spot_of }

// The branch runs on this far to each side of the nest, which is past the edges of the scenery.
const overrun = 3_200.0

// A gap is drawn this much narrower than the rules have it, so that the column has room at its tip.
const margin = 6.0

pub data Wood { outline: Path2D, walls: Path2D, cracks: Path2D }

pub fn carve(branch: Branch) -> Wood {
  var rng = random.new(branch.colony)
  (walls, cracks) = (Path2D(), Path2D())
  top = carve_edge(branch, :top, walls, edit rng)
  bottom = carve_edge(branch, :bottom, walls, edit rng)
  for gap in branch.gaps { cracks.add_path(crack(gap)) }
  Wood { outline: path_through(top + bottom.reversed()), walls, cracks }
}

// Returns one edge from left to right, and adds its gaps to `walls`.
fn carve_edge(branch: Branch, edge: Edge, walls: Path2D, edit rng: Rng) -> List<Spot> {
  var line = List<Spot>(), x = -overrun
  for gap in branch.gaps.filter(gap => gap.edge == edge) {
    (left, right) = (mouth(gap, :left), mouth(gap, :right))
    split = [left]
      + splinters(gap, :left, edit rng).reversed()
      + splinters(gap, :right, edit rng)
      + [right]
    walls.add_path(path_through(split))
    line += edge_between(edge, x, left.x) + split
    x = right.x
  }

  line + edge_between(edge, x, overrun)
}

// The bark only ever bulges outward, so there's wood wherever the rules say that there is.
pub fn edge_at(edge: Edge, x: F64) -> Spot {
  outward = F64(edge.outward)
  bulge = 22.0 + 13.0 * (x / 170.0 + outward).sin() + 5.0 * (x / 53.0 - outward).sin()
  spot(x, outward * (F64(half_thickness) + bulge))
}

fn edge_between(edge: Edge, from: F64, to: F64) -> List<Spot> {
  steps = ((to - from) / 20.0).to_int_clamped(0)
  List.filled_by(steps, step => edge_at(edge, from + 20.0 * F64(step)))
}

pub fn mouth(gap: Gap, wall: Wall) -> Spot {
  edge_at(gap.edge, spot_of(gap.wall_at(wall, at_mouth)).x - 10.0 * inward(wall))
}

fn inward(wall: Wall) -> F64 {
  if wall == :left { 1.0 } else { -1.0 }
}

// One wall from the tip to the mouth, with teeth that point into the gap.
fn splinters(gap: Gap, wall: Wall, edit rng: Rng) -> List<Spot> {
  var line = List<Spot>(), creep = 0
  while creep <= at_mouth {
    half_width = (spot_of(gap.wall_at(:right, creep)) - spot_of(gap.wall_at(:left, creep))).x / 2.0
    if half_width > margin / 2.0 {
      sharpness = if line.size % 2 == 1 { pick(edit rng, 0.25, 1.0) } else { 0.0 }
      tooth = min(margin + sharpness * min(0.4 * half_width, 26.0), half_width)
      line.push(spot_of(gap.wall_at(wall, creep)) + spot(inward(wall) * tooth, 0.0))
    }

    creep += rng.between(90, 380)
  }

  line
}

// A hairline joins the gap as it's drawn to its true tip.
fn crack(gap: Gap) -> Path2D {
  path_through(List.filled_by(7, step => {
    middle_of(gap, 200 * step) + spot(if step % 2 == 0 { -1.0 } else { 1.0 }, 0.0)
  }))
}

pub fn Wood.draw(self, pen: Pen, bark: CanvasPattern) {
  // A darker copy behind the bark shows as the inside of each split.
  pen.save()
  pen.translate(8, 5)
  fill(pen, @outline, "#46291a")
  pen.restore()

  pen.fill_style = bark
  pen.fill(@outline)
  pen.save()
  pen.clip(@outline)
  for width in [64.0, 42.0, 22.0] { stroke(pen, @walls, width, "rgb(80 42 20 / 0.07)") }
  stroke(pen, @walls, 4.5, "rgb(245 218 165 / 0.75)")
  stroke(pen, @cracks, 2.5, "#46291a")
  pen.restore()
}
