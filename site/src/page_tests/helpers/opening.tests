// Opens the page in a test's tab.
import test_tabs { BrowserTab, open_blank_tab }
import ../../geometry { Area }
import ../../layout { Layout }
import ../../observer/notebook { Notebook }

pub data Device {
  width: Int,
  height: Int,
  has_touch: Bool,
  // Screen pixels to a page unit.
  scale: F64,
  field: Area,
}

pub fn Device.new(width: Int, height: Int, has_touch: Bool = false) -> Device {
  plan = Layout(F64(width), F64(height))
  Device { width, height, has_touch, scale: plan.scale, field: plan.field }
}

pub const laptop = Device(1366, 768)
pub const touch_laptop = Device(1366, 768, has_touch: true)

// In a window of this size, a page unit is one pixel.
pub const unscaled = Device {
  width: 1120,
  height: 660,
  has_touch: true,
  scale: 1,
  field: Area { left: 0, top: 0, right: 810, bottom: 660 },
}

// A helper that takes one of these works in a window of any size, since it knows the scale. One
// that takes just the tab goes by screen pixels.
pub data OpenPage { tab: BrowserTab, device: Device }

// The page draws four frames a second. Without `saved`, it finds whatever other tabs have saved.
pub fn open_page(
  device: Device,
  saved: Notebook? = none,
  prefers_calm: Bool = false,
  is_storage_full: Bool = false,
) -> OpenPage {
  tab = open_blank_tab()
  tab.resize(device.width, device.height)
  tab.set_frame_rate(4)
  if saved is some(notebook) { tab.store(:local, "notebook", notebook.write()) }
  if device.has_touch { tab.add_touch_screen() }
  if prefers_calm { tab.set_reduced_motion(true) }
  if is_storage_full { tab.set_storage_full(true) }
  tab.visit("/")
  OpenPage { tab, device }
}
