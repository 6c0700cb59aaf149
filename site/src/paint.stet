// The colors and the simple shapes that both canvases use.
import browser
import math { tau }

pub type Pen = CanvasRenderingContext2D

pub data Color { red: Int, green: Int, blue: Int }

pub fn Color.css(self, opacity: F64 = 1.0) -> Text {
  "rgb({@red} {@green} {@blue} / {opacity.to_fixed(3)})"
}

pub fn Color.mixed(self, other: Color, share: F64) -> Color {
  Color {
    red: mix_channel(@red, other.red, share),
    green: mix_channel(@green, other.green, share),
    blue: mix_channel(@blue, other.blue, share),
  }
}

fn mix_channel(from: Int, to: Int, share: F64) -> Int {
  between(F64(from), F64(to), share).round().to_int_clamped(0, 255)
}

pub const gold = Color { red: 255, green: 200, blue: 92 }
pub const orange = Color { red: 255, green: 148, blue: 64 }
pub const white = Color { red: 255, green: 255, blue: 255 }

pub const train_colors: List<Color> = [
  Color { red: 226, green: 232, blue: 250 },
  Color { red: 94, green: 226, blue: 208 },
  Color { red: 255, green: 138, blue: 160 },
  Color { red: 120, green: 178, blue: 255 },
  Color { red: 190, green: 234, blue: 110 },
  Color { red: 208, green: 150, blue: 255 },
]

// A train's color shows its length, and so its speed. The longest ones share the last color.
pub fn train_color(length: Int) -> Color { train_colors[min(length, train_colors.size) - 1] }

pub fn between(from: F64, to: F64, share: F64) -> F64 { from + (to - from) * share }

// Goes from 0 to 1 as `share` does, but starts and stops gently.
pub fn eased(share: F64) -> F64 { share * share * (3.0 - 2.0 * share) }

// A number from 0 to 1 that looks random, but is the same on every frame.
pub fn scatter(index: Int, salt: Int) -> F64 {
  value = (F64(index) * 12.9898 + F64(salt) * 78.233).sin() * 43758.5453
  value - value.floor()
}

// A canvas's size in CSS pixels, and the number of screen pixels across each of those.
pub data Surface { width: F64, height: F64, density: F64 }

pub fn surface_of(canvas: HTMLCanvasElement) -> Surface {
  box = canvas.get_bounding_client_rect()
  Surface { width: box.width, height: box.height, density: window.device_pixel_ratio }
}

// Wipes the canvas, and gives it a pixel for each of the screen's, so that its lines are sharp.
pub fn begin_frame(pen: Pen, surface: Surface) {
  width = (surface.width * surface.density).round().to_int_clamped(1, 16_384)
  height = (surface.height * surface.density).round().to_int_clamped(1, 16_384)
  canvas = pen.canvas
  if canvas.width != width { canvas.width = width }
  if canvas.height != height { canvas.height = height }
  pen.set_transform(surface.density, 0, 0, surface.density, 0, 0)
  pen.clear_rect(0, 0, surface.width, surface.height)
}

pub fn block(pen: Pen, x: F64, y: F64, width: F64, height: F64, color: Str) {
  pen.fill_style = color
  pen.fill_rect(x, y, width, height)
}

pub fn disc(pen: Pen, x: F64, y: F64, radius: F64, color: Str) {
  pen.fill_style = color
  pen.begin_path()
  pen.arc(x, y, radius, 0, tau)
  pen.fill()
}

pub fn polygon(pen: Pen, corners: [(F64, F64)], color: Str) {
  pen.fill_style = color
  pen.begin_path()
  for corner in corners { pen.line_to(corner.0, corner.1) }
  pen.fill()
}

pub fn glow(pen: Pen, x: F64, y: F64, radius: F64, color: Color, opacity: F64) {
  light = pen.create_radial_gradient(x, y, 0, x, y, radius)
  light.add_color_stop(0, color.css(opacity))
  light.add_color_stop(1, color.css(0.0))
  pen.fill_style = light
  pen.fill_rect(x - radius, y - radius, radius * 2.0, radius * 2.0)
}

// Chooses how `line`, `sign` and `oval` draw.
pub fn set_stroke(pen: Pen, color: Str, width: F64) {
  pen.stroke_style = color
  pen.line_width = width
}

pub fn line(pen: Pen, from_x: F64, from_y: F64, to_x: F64, to_y: F64) {
  pen.begin_path()
  pen.move_to(from_x, from_y)
  pen.line_to(to_x, to_y)
  pen.stroke()
}

// A puff's plus or minus.
pub fn sign(pen: Pen, x: F64, y: F64, arm: F64, is_added: Bool) {
  line(pen, x - arm, y, x + arm, y)
  if is_added { line(pen, x, y - arm, x, y + arm) }
}

pub fn oval(pen: Pen, x: F64, y: F64, radius_x: F64, radius_y: F64) {
  pen.begin_path()
  pen.ellipse(x, y, radius_x, radius_y, 0, 0, tau)
  pen.stroke()
}
