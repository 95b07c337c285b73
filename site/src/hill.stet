// A chart of the forecast against the size of one bridge.
import ./picture/spot { Spot, spot }

const height = 76.0
const inset = 7.0

// `forecasts` starts at no ants, and the chart has room for at least `room` of them. A dot marks
// the bridge that was built, and a ring the ideal one.
pub view Hill(
  forecasts: List<Int>,
  built: Int,
  ideal: Int? = none,
  room: Int = 1,
  width: F64 = 360.0,
) {
  live spots = plot(forecasts, max(room, forecasts.size - 1), width)
  live line = @spots.map(at => "{at.x.to_fixed(1)},{at.y.to_fixed(1)}").join(" ")

  <svg
    class="hill"
    viewBox="0 0 {width} {height}"
    role="img"
    aria-label="Food for each size of bridge"
  >
    (some(start), some(end)) = (@spots.first(), @spots.last()) else return
    <polygon points="{start.x},{height} {@line} {end.x},{height}"/>
    <line x1="0" x2={width} y1={start.y} y2={start.y}/>
    <polyline points={@line}/>
    if ideal is some(ants) and @spots.get(ants) is some(at) {
      <circle class="ideal" cx={at.x} cy={at.y} r="6"/>
    }
    if @spots.get(built) is some(at) { <circle class="built" cx={at.x} cy={at.y} r="3.6"/> }
  </svg>
}

fn plot(forecasts: [Int], room: Int, width: F64) -> List<Spot> {
  (some(least), some(most)) = (forecasts.min(), forecasts.max()) else return []

  // The scale has a least range, so that the first recruit or two don't look like a cliff.
  (low, high) = (min(least, forecasts[0] - 60), max(most, forecasts[0] + 60))
  List.filled_by(
    forecasts.size,
    ants => spot(
      inset + (width - 2.0 * inset) * F64(ants) / F64(room),
      inset + (height - 2.0 * inset) * F64(high - forecasts[ants]) / F64(high - low),
    ),
  )
}

expect plot([100, 0, 200], 4, 114.0) == [spot(7.0, 38.0), spot(32.0, 69.0), spot(57.0, 7.0)]
