// Draws the houses in front of the viaduct, and the marked chimneys that rise from them.
import browser
import ./paint { Pen, block, glow, gold, oval, polygon, scatter, set_stroke }
import ./row { Row, Train }
import ./stage { Stage }

const silhouette = "#14152e"

// `lit` is the share of the town's windows that have a light in them.
pub fn draw_houses(pen: Pen, stage: Stage, lit: F64) {
  var x = stage.tunnel_mouth() * 0.4, house = 0
  while x < stage.width {
    width = max((11.0 + 8.0 * scatter(house, 4)) * stage.unit(), 8.0)
    draw_house(pen, stage, house, x, width, lit)
    x += width * (0.95 + 0.3 * scatter(house, 5))
    house += 1
  }

  block(pen, 0.0, 97.5 * stage.unit(), stage.width, 4.0 * stage.unit(), silhouette)
}

fn draw_house(pen: Pen, stage: Stage, house: Int, x: F64, width: F64, lit: F64) {
  unit = stage.unit()
  eaves = (86.0 + 6.0 * scatter(house, 6)) * unit
  hip = width * (if scatter(house, 7) < 0.5 { 0.5 } else { 0.2 })
  ridge = eaves - 6.0 * unit
  block(pen, x, eaves - 1.0, width, stage.height, silhouette)
  roof = [(x - unit, eaves), (x + hip, ridge), (x + width - hip, ridge), (x + width + unit, eaves)]
  polygon(pen, roof, silhouette)
  for pane in 1..=2 {
    color = if scatter(house, 7 + pane) < lit { gold.css(0.8) } else { "#262548" }
    block(
      pen,
      x + width * F64(pane) / 3.0 - unit,
      eaves + 1.5 * unit,
      2.0 * unit,
      2.8 * unit,
      color,
    )
  }
}

// A chimney's lamp is lit while there's a ring over it.
pub fn draw_chimneys(pen: Pen, stage: Stage, chimneys: Row, overhead: Row) {
  for space in chimneys.rings { draw_chimney(pen, stage, space, is_lit: overhead.has(space)) }
  for group in chimneys.trains() { draw_mill(pen, stage, group) }
}

fn draw_chimney(pen: Pen, stage: Stage, space: Int, is_lit: Bool) {
  (unit, x) = (stage.unit(), stage.columns.middle(space))
  (wide, tall) = stage.ring_radii()
  (top, foot) = (57.0 * unit, 88.0 * unit)
  (neck, base) = (wide * 0.5, wide * 0.8)
  polygon(pen, [(x - neck, top), (x + neck, top), (x + base, foot), (x - base, foot)], "#6e3443")
  polygon(pen, [(x, top), (x + neck, top), (x + base, foot), (x, foot)], "#94474b")
  block(pen, x - wide * 0.6, top + 5.0 * unit, wide * 1.2, 0.8 * unit, "#d09a4a")
  block(
    pen,
    x - base,
    top - unit,
    base * 2.0,
    3.0 * unit,
    if is_lit { "#fff3c4" } else { "#d09a4a" },
  )
  if is_lit {
    glow(pen, x, top, tall * 1.7, gold, 0.55)
  } else {
    pen.set_line_dash([wide * 0.25, wide * 0.3])
    set_stroke(pen, gold.css(0.85), min(wide * 0.3, 1.5))
    oval(pen, x, stage.lane(), wide, tall)
    pen.set_line_dash([])
  }
}

// Neighboring chimneys share a mill, which has a tooth in its roof for each.
fn draw_mill(pen: Pen, stage: Stage, group: Train) {
  (unit, cell) = (stage.unit(), stage.columns.cell)
  left = stage.columns.left(group.rear)
  block(pen, left, 85.5 * unit, cell * F64(group.length), 12.0 * unit, "#3d2238")
  for space in group.rear..group.rear + group.length {
    x = stage.columns.left(space)
    polygon(pen, [(x, 86.0 * unit), (x + cell, 81.0 * unit), (x + cell, 86.0 * unit)], "#3d2238")
    for offset in [0.2, 0.58] {
      block(pen, x + cell * offset, 88.5 * unit, cell * 0.22, 5.0 * unit, gold.css(0.7))
    }
  }
}
