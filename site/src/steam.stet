// Draws the rings, at rest and in flight.
import browser
import math { tau }
import ./paint { Color, Pen, between, disc, eased, glow, oval, set_stroke, train_color, white }
import ./row { Row }
import ./stage { Stage }

const billows = 12

pub fn draw_resting(pen: Pen, stage: Stage, row: Row) {
  for index, length in row.train_lengths() {
    draw_ring(pen, stage, stage.columns.middle(row.rings[index]), stage.lane(), train_color(length))
  }
}

// How far through its own hop a ring is. The rings leave one after another, from the rear.
fn ring_progress(progress: F64, index: Int, count: Int) -> F64 {
  ((progress * F64(count + 2) - F64(index)) / 3.0).clamp(0.0, 1.0)
}

expect [0, 1, 2, 3].map(index => ring_progress(0.5, index, 4)) == [1.0, 2.0 / 3.0, 1.0 / 3.0, 0.0]
expect ring_progress(0.0, 0, 4) == 0.0 and ring_progress(1.0, 3, 4) == 1.0

// `progress` goes from 0 to 1 over the whole row's hop.
pub fn draw_hopping(pen: Pen, stage: Stage, from: Row, to: Row, progress: F64) {
  (old_lengths, new_lengths) = (from.train_lengths(), to.train_lengths())
  for index, ring in from.rings {
    landing = to.rings[index]
    share = eased(ring_progress(progress, index, from.rings.size))
    color = train_color(old_lengths[index]).mixed(train_color(new_lengths[index]), share)
    for wisp in 1..8 {
      (x, y) = arc_point(stage, ring, landing, share * F64(wisp) / 8.0)
      opacity = 0.9 * share * (1.0 - share)
      disc(pen, x, y, stage.ring_radii().0 * F64(wisp) / 16.0, color.css(opacity))
    }

    (x, y) = arc_point(stage, ring, landing, share)
    draw_ring(pen, stage, x, y, color)
  }
}

// A longer hop goes higher, except where the tunnel's roof is in the way.
fn arc_point(stage: Stage, from: Int, to: Int, share: F64) -> (F64, F64) {
  x = between(stage.columns.middle(from), stage.columns.middle(to), share)
  peak = min(8.0 + 5.0 * F64(to - from), 28.0) * stage.unit()
  headroom = 4.0 * stage.unit() + max(x - stage.columns.middle(1), 0.0)
  (x, stage.lane() - min(4.0 * share * (1.0 - share) * peak, headroom))
}

fn draw_ring(pen: Pen, stage: Stage, x: F64, level: F64, color: Color) {
  (wide, tall) = stage.ring_radii()
  phase = x / stage.columns.cell
  y = level + (stage.seconds * 1.6 - phase * 0.7).sin() * tall * 0.08
  mist = color.mixed(white, 0.45)
  glow(pen, x, y, tall * 2.0, color, 0.12)
  for billow in 0..billows {
    angle = tau * F64(billow) / F64(billows) + stage.seconds * 0.5 + phase
    swell = 0.8 + 0.2 * (F64(billow) * 2.4 + stage.seconds * 2.0 + phase).sin()
    glow(pen, x + wide * angle.cos(), y + tall * angle.sin(), wide * swell, mist, 0.7)
  }

  set_stroke(pen, color.css(), wide * 0.34)
  oval(pen, x, y, wide, tall)
}
