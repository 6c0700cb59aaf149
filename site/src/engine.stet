// Draws the night train, which waits in the tunnel until the player has won.
import browser
import ./paint { Pen, block, disc, glow, gold, line, polygon, set_stroke, white }
import ./stage { Stage }

const carriages = 4
const iron = "#15142c"
const livery = "#1f6b62"

// `seconds` is the time since it set off.
pub fn draw_train(pen: Pen, stage: Stage, seconds: F64) {
  distance = 90.0 * seconds * seconds / (seconds + 1.0)

  // From here on, lengths are in the stage's units, from the point on the rails under the buffers.
  pen.save()
  pen.translate(stage.tunnel_mouth() + (distance - 8.0) * stage.unit(), stage.deck())
  pen.scale(stage.unit(), stage.unit())
  draw_engine(pen, distance)
  for index in 1..=carriages { draw_carriage(pen, -27.0 - 29.0 * F64(index), distance) }
  pen.restore()
}

fn draw_engine(pen: Pen, distance: F64) {
  glow(pen, 0.0, -6.5, 10.0, gold, 0.45)
  polygon(pen, [(-6.0, -13.5), (-2.0, -13.5), (-3.0, -9.0), (-5.0, -9.0)], "#3b3a63")
  disc(pen, -11.0, -9.6, 1.7, "#d09a4a")
  block(pen, -19.0, -9.5, 18.0, 6.0, livery)
  block(pen, -19.0, -9.0, 18.0, 0.9, white.css(0.2))
  for x in [-15.0, -7.0] { block(pen, x, -9.5, 0.5, 6.0, "#d09a4a") }
  block(pen, -26.0, -12.0, 8.0, 9.0, livery)
  block(pen, -27.0, -13.0, 10.0, 1.2, "#3b3a63")
  block(pen, -24.0, -10.6, 4.0, 3.2, gold.css())
  block(pen, -30.0, -3.8, 30.5, 1.1, "#a8434c")
  disc(pen, -0.6, -6.5, 1.0, "#fff3c4")
  for x in [-21.5, -15.5, -9.5] { draw_wheel(pen, x, 2.6, distance) }
  draw_wheel(pen, -3.5, 1.5, distance)
}

fn draw_carriage(pen: Pen, left: F64, distance: F64) {
  block(pen, left, -11.0, 27.0, 8.5, "#7c2f45")
  block(pen, left - 0.5, -12.0, 28.0, 1.3, iron)
  block(pen, left - 2.0, -3.4, 30.0, 0.9, iron)
  for pane in 0..5 {
    block(pen, left + 2.0 + 5.0 * F64(pane), -9.4, 3.0, 3.2, gold.css())
  }

  for axle in [3.5, 7.0, 20.0, 23.5] { draw_wheel(pen, left + axle, 1.5, distance) }
}

fn draw_wheel(pen: Pen, x: F64, radius: F64, distance: F64) {
  angle = distance / radius
  (across, up) = (angle.cos() * radius * 0.8, angle.sin() * radius * 0.8)
  disc(pen, x, -radius, radius, "#8b86b3")
  disc(pen, x, -radius, radius * 0.8, iron)
  set_stroke(pen, "#8b86b3", 0.3)
  line(pen, x - across, -radius - up, x + across, -radius + up)
  line(pen, x - up, -radius + across, x + up, -radius - across)
}
