// Where things go on a notebook page that fills the window.
import ./draw/graph
import ./draw/notes
import ./geometry { Area, Point, point }

// The buttons take this many screen pixels, in one row under a wide margin or two under a narrow
// one.
const one_row_of_buttons = 62.0
const two_rows_of_buttons = 112.0

pub data Layout {
  // Screen pixels to a page unit.
  scale: F64,
  // How much the writing is enlarged, to stay legible on a small screen.
  lettering: F64,
  page: Area,
  field: Area,
  // It's none in a window that has no room for it. The notes then have the whole margin.
  graph: Area?,
  notes: Area,
}

// The margin is down the right of a wide window, and along the bottom of a tall one.
pub fn Layout.new(width: F64, height: F64) -> Layout {
  is_wide = width >= height
  fit = if is_wide {
    min(width / 1120.0, height / 660.0)
  } else {
    min(width / 580.0, height / 1000.0)
  }

  scale = max(fit, 0.3)
  page = Area { left: 0, top: 0, right: width / scale, bottom: height / scale }
  lettering = max(1.0, 0.8 / scale)
  parts = if is_wide {
    with_margin_beside(page, scale, lettering)
  } else {
    with_margin_below(page, scale, lettering)
  }

  has_graph = can_hold_graph(parts.graph, lettering)
  Layout {
    scale,
    lettering,
    page,
    field: parts.field,
    graph: if has_graph { parts.graph } else { none },
    notes: if has_graph { parts.notes } else { parts.margin },
  }
}

// How the page would be divided, if it turns out to have room for the graph.
data Parts { field: Area, margin: Area, graph: Area, notes: Area }

// Whether an area begins on the page, and is tall enough and wide enough.
fn can_hold_graph(area: Area, lettering: F64) -> Bool {
  0.0 <= area.top <= area.bottom - graph.least_height * lettering
    and area.width() >= graph.least_width * lettering
}

fn with_margin_beside(page: Area, scale: F64, lettering: F64) -> Parts {
  field = Area { ..page, right: max(page.right - 310.0 * lettering, page.right / 2.0) }
  margin = Area {
    left: field.right + 24.0,
    top: 22.0,
    right: page.right - 20.0,
    bottom: page.bottom - two_rows_of_buttons / scale,
  }

  // In a short window the graph takes more than its half, and then moves up to leave the notes
  // room.
  height = (margin.height() * 0.5).clamp(graph.least_height * lettering, 230.0 * lettering)
  notes_top = min(margin.top + height + 16.0, margin.bottom - notes.least_height * lettering)
  graph_bottom = notes_top - 16.0
  Parts {
    field,
    margin,
    graph: Area { ..margin, top: graph_bottom - height, bottom: graph_bottom },
    notes: Area { ..margin, top: notes_top },
  }
}

fn with_margin_below(page: Area, scale: F64, lettering: F64) -> Parts {
  bottom = page.bottom - one_row_of_buttons / scale
  field = Area { ..page, bottom: max(bottom - 240.0 * lettering, page.bottom / 2.0) }
  margin = Area { left: 18.0, top: field.bottom + 18.0, right: page.right - 14.0, bottom }
  graph_right = margin.at(0.44, 0.0).x
  Parts {
    field,
    margin,
    graph: Area { ..margin, right: graph_right },
    notes: Area { ..margin, left: graph_right + 22.0 },
  }
}

pub fn Layout.is_wide(self) -> Bool { @field.right < @page.right }

// In screen pixels.
pub fn Layout.margin_width(self) -> F64 {
  (if @is_wide() { @page.right - @field.right } else { @page.right }) * @scale
}

pub fn Layout.from_screen(self, x: F64, y: F64) -> Point { point(x, y) / @scale }
