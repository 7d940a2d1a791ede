// The canvases, which lie one over another so that only what moves is redrawn in every frame.
import browser
import ./draw/field
import ./draw/graph
import ./draw/heading
import ./draw/ink { Pen }
import ./draw/paper
import ./layout { Layout }
import ./session

pub fn keep_paper_drawn(canvas: HTMLCanvasElement) {
  pen = canvas.get_context("2d") else return
  var drawn: (Layout, F64)? = none
  loop {
    wanted = (session.plan, sharpness())
    if drawn != wanted {
      wipe(pen)
      paper.draw(pen, session.plan)
      heading.draw(pen, session.plan.lettering)
      drawn = wanted
    }

    _ = await Window.next_frame()
  }
}

pub fn keep_field_drawn(canvas: HTMLCanvasElement) {
  pen = canvas.get_context("2d") else return
  loop {
    wipe(pen)
    gaps = session.today.creature.route.convoy.gaps()
    graph.draw(pen, session.plan.graph, session.plan.lettering, session.today.trial, gaps)
    field.draw(pen, session.today)
    _ = await Window.next_frame()
  }
}

// Canvas pixels to a screen pixel. More than two would cost much and show little.
fn sharpness() -> F64 { min(window.device_pixel_ratio, 2.0) }

// Clears a canvas, fits it to the window, and readies its pen to draw in page units.
fn wipe(pen: Pen) {
  page = session.plan.page
  scale = session.plan.scale * sharpness()
  width = (page.right * scale).round().to_int_clamped(1, 16_384)
  height = (page.bottom * scale).round().to_int_clamped(1, 16_384)
  canvas = pen.canvas
  if canvas.width != width { canvas.width = width }
  if canvas.height != height { canvas.height = height }
  pen.set_transform(scale, 0, 0, scale, 0, 0)
  pen.clear_rect(0, 0, page.right + 1.0, page.bottom + 1.0)
  pen.line_cap = :round
  pen.line_join = :round
}
