// The canvases, which lie one over another so that only what moves is redrawn in every frame.
import browser
import ./draw/field
import ./draw/graph
import ./draw/heading
import ./draw/ink { Pen }
import ./draw/notes
import ./draw/paper
import ./layout { Layout }
import ./observer/remarks { endearments }
import ./session
import ./study { Study }

pub type Layer = paper | notes | field

// A canvas is redrawn whenever one of these changes.
data Version {
  plan: Layout,
  sharpness: F64,
  restorations: Int,
  notebooks_begun: Int,
  revision: Int,
}

// When the browser's graphics restart, it gives each canvas back blank.
var restorations = 0

pub fn keep_drawn(canvas: HTMLCanvasElement, layer: Layer) {
  pen = canvas.get_context("2d") else return
  canvas.on_contextrestored(_ => @restorations += 1)
  var drawn: Version? = none
  loop {
    wanted = Version {
      plan: session.plan,
      sharpness: sharpness(),
      restorations: @restorations,
      notebooks_begun: session.notebooks_begun,
      revision: revision(layer),
    }

    if drawn != wanted {
      wipe(pen)
      draw(pen, layer, session.plan, session.study)
      drawn = wanted
    }

    _ = await Window.next_frame()
  }
}

// A number that changes whenever what's on the layer does.
fn revision(layer: Layer) -> Int {
  match layer {
    :paper => 0
    :notes => session.study.journal.revision
    :field => session.study.ticks
  }
}

fn draw(pen: Pen, layer: Layer, plan: Layout, study: Study) {
  match layer {
    :paper => {
      paper.draw(pen, plan)
      heading.draw(pen, plan)
    }
    :notes => {
      heading.draw_corrections(pen, plan, endearments(study.journal.fondness))
      notes.draw(pen, plan.notes, plan.lettering, study.journal.begun())
    }
    :field => {
      if plan.graph is some(area) {
        graph.draw(pen, area, plan.lettering, study.trial, study.previous, study.gaps())
      }

      field.draw(pen, study)
    }
  }
}

// Canvas pixels to a screen pixel. More than two would cost much and show little.
fn sharpness() -> F64 { min(window.device_pixel_ratio, 2.0) }

// Clears a canvas, fits it to the window, and readies its pen to draw in page units.
fn wipe(pen: Pen) {
  page = session.plan.page
  scale = session.plan.scale * sharpness()
  width = (page.right * scale).round().to_int_clamped(1, 16_384)
  height = (page.bottom * scale).round().to_int_clamped(1, 16_384)
  canvas = pen.canvas
  if canvas.width != width { canvas.width = width }
  if canvas.height != height { canvas.height = height }
  pen.set_transform(scale, 0, 0, scale, 0, 0)
  pen.clear_rect(0, 0, page.right + 1.0, page.bottom + 1.0)
  pen.line_cap = :round
  pen.line_join = :round
}
