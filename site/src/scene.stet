// The canvas on which the rings drift over the town.
import browser
import ./columns { Columns }
import ./landscape { draw_landscape }
import ./paint { Pen, Surface, begin_frame, surface_of }
import ./stage { Stage }
import ./stations { stations }

fn animate(canvas: HTMLCanvasElement) {
  pen = canvas.get_context("2d") else return
  loop {
    now = await Window.next_frame()
    draw(pen, surface_of(canvas), now / 1000.0)
  }
}

fn draw(pen: Pen, surface: Surface, seconds: F64) {
  columns = Columns(stations[0].puzzle, surface.width)
  stage = Stage { columns, width: surface.width, height: surface.height, seconds }
  begin_frame(pen, surface)
  draw_landscape(pen, stage)
}

pub view Scene() {
  <canvas id="scene" role="img" aria-label="A tunnel" on.mount={await animate(element)}></canvas>
}
