// A handwritten button. Space and Enter press whichever one has the focus, so a mouse or a finger
// never gives it to one, and doesn't move it at all until its press has become a click.
import browser
import ./handwritten { Handwritten }

// A pointer's click leaves the focus with the element whose id is `home`, if there is one.
// `on.press` is told whether it was a pointer's.
pub view Button(label: Str, home: Str? = none, on.press: Bool, ...button) {
  <button
    // A finger's long press would take the focus too, with no mousedown.
    on.pointerdown.prevent={}
    on.mousedown.prevent={}
    on.click={
      is_by_pointer = event.click_count > 0

      // `Window.focus` would be too late for a dialog that this opens to give the focus back there.
      if is_by_pointer and home is some(id) { document.element("#{id}").focus() }
      on.press(is_by_pointer)
    }
    ...
  >
    <Handwritten text={label}/>
  </button>
}
