// Draws the country behind the rings: the evening sky, the hills, the viaduct and the tunnel.
import browser
import math { tau }
import ./paint { Pen, block, disc, glow, gold, polygon, scatter, white }
import ./stage { Stage }

const stone = "#2f2a52"
const lit_stone = "#5d4f7c"

pub fn draw_landscape(pen: Pen, stage: Stage) {
  draw_sky(pen, stage)
  draw_stars(pen, stage)
  draw_hills(pen, stage, level: 66.0, phase: 1.0, color: "#74466f")
  draw_hills(pen, stage, level: 80.0, phase: 4.0, color: "#52386a")
  draw_viaduct(pen, stage)
  draw_mountain(pen, stage)
  draw_tunnel(pen, stage)
}

fn draw_sky(pen: Pen, stage: Stage) {
  sky = pen.create_linear_gradient(0, 0, 0, stage.height)
  sky.add_color_stop(0, "#0e1233")
  sky.add_color_stop(0.42, "#2a2760")
  sky.add_color_stop(0.58, "#6b3d78")
  sky.add_color_stop(0.74, "#ee8f6c")
  pen.fill_style = sky
  pen.fill_rect(0, 0, stage.width, stage.height)
}

fn draw_stars(pen: Pen, stage: Stage) {
  unit = stage.unit()
  for star in 0..(stage.width / 16.0).to_int_clamped(0, 120) {
    depth = scatter(star, 2)
    twinkle = 0.55 + 0.25 * (stage.seconds * 1.3 + F64(star)).sin()
    x = scatter(star, 1) * stage.width
    disc(
      pen,
      x,
      depth * 44.0 * unit,
      0.5 + scatter(star, 3) * 0.7,
      white.css(twinkle * (1.0 - depth)),
    )
  }

  glow(pen, stage.width * 0.9, 15.0 * unit, 22.0 * unit, white, 0.14)
  disc(pen, stage.width * 0.9, 15.0 * unit, 5.0 * unit, "#f7efd8")
}

fn draw_hills(pen: Pen, stage: Stage, level: F64, phase: F64, color: Str) {
  var outline: List<(F64, F64)> = [(stage.width, stage.height), (0.0, stage.height)]
  for step in 0..=80 {
    x = stage.width * F64(step) / 80.0
    along = x / stage.height * 3.0 + phase
    outline.push((x, (level + 4.5 * along.sin() + 2.0 * (along * 2.7).sin()) * stage.unit()))
  }

  polygon(pen, outline, color)
}

fn draw_viaduct(pen: Pen, stage: Stage) {
  unit = stage.unit()
  pen.begin_path()
  pen.rect(0, stage.deck(), stage.width, stage.height - stage.deck())
  var x = stage.tunnel_mouth() + 16.0 * unit
  while x < stage.width + 12.0 * unit {
    pen.move_to(x - 11.0 * unit, stage.height)
    pen.arc(x, stage.deck() + 15.0 * unit, 11.0 * unit, tau / 2.0, 0)
    pen.line_to(x + 11.0 * unit, stage.height)
    x += max(26.0 * unit, 10.0)
  }

  pen.fill_style = stone
  pen.fill(:evenodd)
  block(pen, 0.0, stage.deck(), stage.width, unit, lit_stone)
}

fn draw_mountain(pen: Pen, stage: Stage) {
  (unit, mouth) = (stage.unit(), stage.tunnel_mouth())
  ridge: List<(F64, F64)> = [
    (0.0, 9.0 * unit),
    (mouth * 0.25, 5.0 * unit),
    (mouth * 0.5, 14.0 * unit),
    (mouth * 0.68, 16.0 * unit),
    (mouth * 0.85, 22.0 * unit),
  ]
  for foot in ridge[2..] { draw_pine(pen, foot.0, foot.1 + 2.0 * unit, 10.0 * unit) }
  cliff: List<(F64, F64)> = [
    (mouth, 26.0 * unit),
    (mouth, stage.deck()),
    (mouth + 16.0 * unit, stage.height),
    (0.0, stage.height),
  ]
  polygon(pen, ridge + cliff, "#322c58")
}

fn draw_pine(pen: Pen, x: F64, y: F64, height: F64) {
  polygon(pen, [(x - height * 0.24, y), (x, y - height), (x + height * 0.24, y)], "#322c58")
}

// The tunnel is cut away, so that the player can see what's coming.
fn draw_tunnel(pen: Pen, stage: Stage) {
  (unit, mouth) = (stage.unit(), stage.tunnel_mouth())
  roof = 28.0 * unit
  block(pen, 0.0, roof - unit, mouth, stage.deck() - roof + 2.0 * unit, lit_stone)
  block(pen, 0.0, roof, mouth, stage.deck() - roof, "#0c0b20")
  for space in stage.columns.first..1 {
    x = stage.columns.left(space)
    block(pen, x - 1.0, roof, 2.0, stage.deck() - roof, "#1a1736")
    if space % 2 == 0 {
      glow(pen, x, roof + unit, 7.0 * unit, gold, 0.3)
      disc(pen, x, roof + unit, 0.7 * unit, gold.css())
    }
  }

  for course in 0..9 {
    width = (if course % 2 == 0 { 0.16 } else { 0.1 }) * stage.columns.cell
    block(pen, mouth - width, roof + F64(course) * 4.35 * unit, width, 3.9 * unit, lit_stone)
  }

  block(pen, mouth - 5.0 * unit, roof - 4.0 * unit, 6.5 * unit, 3.5 * unit, lit_stone)
}
