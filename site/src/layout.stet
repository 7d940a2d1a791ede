// Where things go on a notebook page that fills the window.
import ./geometry { Area, Point, point }

// The buttons take this many screen pixels, in one row under a wide margin or two under a narrow
// one.
const one_row_of_buttons = 62.0
const two_rows_of_buttons = 112.0

// These are in units of the lettering, each of which is at least 0.8 of a screen pixel. They leave
// the graph an upright axis of over 24 pixels, and the notes one line.
const least_graph_width = 100.0
const least_graph_height = 115.0
const least_notes_height = 23.0

pub data Layout {
  // Screen pixels to a page unit.
  scale: F64,
  // How much the writing is enlarged, to stay legible on a small screen.
  lettering: F64,
  page: Area,
  field: Area,
  // It's none in a window that has no room for it. The notes then have the whole margin.
  graph: Area?,
  notes: Area,
}

// The margin is down the right of a wide window, and along the bottom of a tall one.
pub fn Layout.new(width: F64, height: F64) -> Layout {
  is_wide = width >= height
  fit = if is_wide {
    min(width / 1120.0, height / 660.0)
  } else {
    min(width / 580.0, height / 1000.0)
  }

  scale = max(fit, 0.3)
  page = Area { left: 0, top: 0, right: width / scale, bottom: height / scale }
  if is_wide { with_margin_beside(page, scale) } else { with_margin_below(page, scale) }
}

fn lettering_at(scale: F64) -> F64 { max(1.0, 0.8 / scale) }

fn with_margin_beside(page: Area, scale: F64) -> Layout {
  lettering = lettering_at(scale)
  field = Area { ..page, right: max(page.right - 310.0 * lettering, page.right / 2.0) }
  margin = Area {
    left: field.right + 24.0,
    top: 22.0,
    right: page.right - 20.0,
    bottom: page.bottom - two_rows_of_buttons / scale,
  }

  // In a short window the graph takes more than its half, and then moves up to leave the notes
  // room.
  height = (margin.height() * 0.5).clamp(least_graph_height * lettering, 230.0 * lettering)
  notes_top = min(margin.top + height + 16.0, margin.bottom - least_notes_height * lettering)
  graph = Area { ..margin, top: notes_top - 16.0 - height, bottom: notes_top - 16.0 }
  if graph.top < 0.0 or graph.width() < least_graph_width * lettering {
    return Layout { scale, lettering, page, field, graph: none, notes: margin }
  }

  Layout { scale, lettering, page, field, graph, notes: Area { ..margin, top: notes_top } }
}

fn with_margin_below(page: Area, scale: F64) -> Layout {
  lettering = lettering_at(scale)
  bottom = page.bottom - one_row_of_buttons / scale
  field = Area { ..page, bottom: max(bottom - 240.0 * lettering, page.bottom / 2.0) }
  margin = Area { left: 18.0, top: field.bottom + 18.0, right: page.right - 14.0, bottom }
  graph = Area { ..margin, right: margin.at(0.44, 0.0).x }
  if graph.height() < least_graph_height * lettering
      or graph.width() < least_graph_width * lettering {
    return Layout { scale, lettering, page, field, graph: none, notes: margin }
  }

  Layout {
    scale,
    lettering,
    page,
    field,
    graph,
    notes: Area { ..margin, left: graph.right + 22.0 },
  }
}

pub fn Layout.is_wide(self) -> Bool { @field.right < @page.right }

// In screen pixels.
pub fn Layout.margin_width(self) -> F64 {
  (if @is_wide() { @page.right - @field.right } else { @page.right }) * @scale
}

pub fn Layout.from_screen(self, x: F64, y: F64) -> Point { point(x, y) / @scale }
