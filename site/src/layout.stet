// Where things go on a notebook page that fills the window.
import ./geometry { Area, Point, point }

// The buttons take this many screen pixels, in one row under a wide margin or two under a narrow
// one.
const one_row_of_buttons = 62.0
const two_rows_of_buttons = 112.0

pub data Layout {
  // Screen pixels to a page unit.
  scale: F64,
  // How much the writing is enlarged, to stay legible on a small screen.
  lettering: F64,
  page: Area,
  field: Area,
  graph: Area,
  notes: Area,
}

// The margin is down the right of a wide window, and along the bottom of a tall one.
pub fn Layout.new(width: F64, height: F64) -> Layout {
  is_wide = width >= height
  fit = if is_wide {
    min(width / 1120.0, height / 660.0)
  } else {
    min(width / 580.0, height / 1000.0)
  }

  scale = max(fit, 0.3)
  page = Area { left: 0, top: 0, right: width / scale, bottom: height / scale }
  if is_wide { with_margin_beside(page, scale) } else { with_margin_below(page, scale) }
}

fn lettering_at(scale: F64) -> F64 { max(1.0, 0.8 / scale) }

fn with_margin_beside(page: Area, scale: F64) -> Layout {
  lettering = lettering_at(scale)
  field = Area { ..page, right: max(page.right - 310.0 * lettering, page.right / 2.0) }
  margin = Area {
    left: field.right + 24.0,
    top: 22.0,
    right: page.right - 20.0,
    bottom: page.bottom - two_rows_of_buttons / scale,
  }

  graph = Area { ..margin, bottom: margin.top + min(230.0 * lettering, margin.height() * 0.5) }
  Layout {
    scale,
    lettering,
    page,
    field,
    graph,
    notes: Area { ..margin, top: graph.bottom + 16.0 },
  }
}

fn with_margin_below(page: Area, scale: F64) -> Layout {
  lettering = lettering_at(scale)
  bottom = page.bottom - one_row_of_buttons / scale
  field = Area { ..page, bottom: max(bottom - 240.0 * lettering, page.bottom / 2.0) }
  margin = Area { left: 18.0, top: field.bottom + 18.0, right: page.right - 14.0, bottom }
  graph = Area { ..margin, right: margin.at(0.44, 0.0).x }
  Layout {
    scale,
    lettering,
    page,
    field,
    graph,
    notes: Area { ..margin, left: graph.right + 22.0 },
  }
}

pub fn Layout.is_wide(self) -> Bool { @field.right < @page.right }

// In screen pixels.
pub fn Layout.margin_width(self) -> F64 {
  (if @is_wide() { @page.right - @field.right } else { @page.right }) * @scale
}

pub fn Layout.from_screen(self, x: F64, y: F64) -> Point { point(x, y) / @scale }
