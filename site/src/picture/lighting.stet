// The time of day, and what drifts in the air.
import browser
import vectors { Vec3, vec3 }
import ../rules/levels { Light }
import ./brush { Pen, fill_glow, fill_oval }
import ./motion { eased }
import ./pose { quirk }
import ./spot { Spot, spot }

const moonlight: Vec3<F64> = vec3(100.0, 150.0, 255.0)
const noon: Vec3<F64> = vec3(255.0, 255.0, 255.0)
const sunset: Vec3<F64> = vec3(255.0, 200.0, 170.0)

// `day_part` goes from 0 to 1 while the colony forages. A night's building ends at sunrise.
pub fn tint(pen: Pen, screen: Spot, light: Light, day_part: F64) {
  start = if light == :night { moonlight } else { noon }
  color = start.mix(noon, eased(3.0 * day_part)).mix(sunset, eased(2.0 * day_part - 1.0))
  if color == noon { return }
  pen.save()
  pen.global_composite_operation = :multiply
  pen.fill_style = "rgb({color.x} {color.y} {color.z})"
  pen.fill_rect(0, 0, screen.x, screen.y)

  // Brown bark only turns gray under blue light, so the moon adds some blue of its own.
  if light == :night {
    pen.global_composite_operation = :screen
    pen.fill_style = "rgb(6 14 52 / {(1.0 - eased(3.0 * day_part)).to_fixed(2)})"
    pen.fill_rect(0, 0, screen.x, screen.y)
  }

  pen.restore()
}

// The sun's glare crosses the top of the picture as the day passes.
pub fn draw_sun(pen: Pen, screen: Spot, day_part: F64) {
  if day_part == 0.0 { return }
  strength = 0.5 * eased(5.0 * day_part)
  color = "255 {240.0 - 80.0 * day_part} {170.0 - 110.0 * day_part}"
  fill_glow(pen, spot(screen.x * day_part, 0.0), 0.9 * screen.y, color, strength)
}

// These are pollen by day, and fireflies at night.
pub fn draw_motes(pen: Pen, screen: Spot, light: Light, now: F64) {
  for mote in 0..24 {
    phase = 7.0 * F64(mote)
    home = spot(screen.x * F64(mote) / 24.0, screen.y * quirk(mote * mote))
    at = home + spot(50.0 * (0.23 * now + phase).sin(), 30.0 * (0.31 * now + 2.0 * phase).cos())
    brightness = 0.5 + 0.5 * (1.3 * now + 3.0 * phase).sin()
    if light == :night { fill_glow(pen, at, 16.0, "214 255 120", 0.55 * brightness) }
    fill_oval(pen, at, 1.5, 1.5, "rgb(250 255 200 / {(0.8 * brightness).to_fixed(2)})")
  }
}
