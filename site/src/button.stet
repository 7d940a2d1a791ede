// A handwritten button, which leaves it to focus.stet to say where the focus goes.
import ./focus { Control }
import ./handwritten { Handwritten }

pub view Button(label: Str, control: Control, on.press, ...button) {
  <button
    autofocus={focus.begins_on(control)}
    // A mouse's press would take the focus, and so would a finger's long one, with no mousedown.
    on.pointerdown.prevent={}
    on.mousedown.prevent={}
    on.click={
      focus.follow_click(control, event)
      on.press()
    }
    ...
  >
    <Handwritten text={label}/>
  </button>
}
