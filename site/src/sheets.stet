// The canvases, which lie one over another so that only what moves is redrawn in every frame.
import browser
import ./draw/field
import ./draw/graph
import ./draw/heading
import ./draw/ink { Pen }
import ./draw/notes
import ./draw/paper
import ./layout { Layout }
import ./observer/remarks { endearments }
import ./session
import ./study { Study }

pub type Sheet = paper | notes | field

// When the browser's graphics restart, it gives each canvas back blank.
var restorations = 0

pub fn keep_drawn(canvas: HTMLCanvasElement, sheet: Sheet) {
  pen = canvas.get_context("2d") else return
  canvas.on_contextrestored(_ => @restorations += 1)
  var drawn: (Layout, F64, Int, Int, Int)? = none
  loop {
    wanted = (session.plan, sharpness(), @restorations, session.notebooks_begun, revision(sheet))
    if drawn != wanted {
      wipe(pen)
      draw(pen, sheet, session.plan, session.today)
      drawn = wanted
    }

    _ = await Window.next_frame()
  }
}

// A number that changes whenever what's on the sheet does.
fn revision(sheet: Sheet) -> Int {
  match sheet {
    :paper => 0
    :notes => session.today.journal.revision
    :field => session.today.ticks
  }
}

fn draw(pen: Pen, sheet: Sheet, plan: Layout, today: Study) {
  match sheet {
    :paper => {
      paper.draw(pen, plan)
      heading.draw(pen, plan)
    }
    :notes => {
      heading.draw_corrections(pen, plan, endearments(today.journal.fondness))
      notes.draw(pen, plan.notes, plan.lettering, today.journal.begun())
    }
    :field => {
      if plan.graph is some(area) {
        graph.draw(pen, area, plan.lettering, today.trial, today.previous, today.gaps())
      }

      field.draw(pen, today)
    }
  }
}

// Canvas pixels to a screen pixel. More than two would cost much and show little.
fn sharpness() -> F64 { min(window.device_pixel_ratio, 2.0) }

// Clears a canvas, fits it to the window, and readies its pen to draw in page units.
fn wipe(pen: Pen) {
  page = session.plan.page
  scale = session.plan.scale * sharpness()
  width = (page.right * scale).round().to_int_clamped(1, 16_384)
  height = (page.bottom * scale).round().to_int_clamped(1, 16_384)
  canvas = pen.canvas
  if canvas.width != width { canvas.width = width }
  if canvas.height != height { canvas.height = height }
  pen.set_transform(scale, 0, 0, scale, 0, 0)
  pen.clear_rect(0, 0, page.right + 1.0, page.bottom + 1.0)
  pen.line_cap = :round
  pen.line_join = :round
}
