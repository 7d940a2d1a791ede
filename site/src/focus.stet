// Where the focus goes. Space and Enter press whichever button has it, so a mouse or a finger never
// gives it to one, and doesn't move it at all until its press has become a click.
//
// A key's press moves nothing here. The browser gives the focus to a dialog as it opens, and gives
// it back when it closes.
import browser
import ./session

// Whatever can be reached by Tab. `margin` is any button in the margin but "Results".
pub type Control = margin | results | new_notebook | close | rows | keep | erase

// These only hold the focus so that no button does.
pub table Holder | id: Literal {
  page           | "page"
  sheet          | "sheet"
}

fn has_rows() -> Bool { not session.study.results.rows.is_empty() }

// Whether a control takes the focus as its dialog opens, or as soon as this turns true.
pub fn begins_on(control: Control) -> Bool {
  match control {
    :rows | :keep => true
    :close => not has_rows()
    :margin | :results | :new_notebook | :erase => false
  }
}

// This is called before the button does its job.
pub fn follow_click(button: Control, event: PointerEvent) {
  is_by_key = event.click_count == 0
  if is_by_key { return }
  match button {
    :margin => move_now(:page)
    :results => {
      move_now(:page)

      // With no rows to scroll, it would begin on "Close".
      if not has_rows() { move_once_drawn(:sheet) }
    }
    :new_notebook => move_now(:sheet)

    // If a key had opened the sheet, it would go back to "Results".
    :close => move_once_drawn(:page)

    // It goes back to wherever it was when the question was asked.
    :keep | :erase | :rows => {}
  }
}

// If the click opens a dialog, this is where that will give the focus back.
fn move_now(to: Holder) { document.element("#{to.id}").focus() }

// This waits for the dialog that the click opens or closes.
fn move_once_drawn(to: Holder) { Window.focus(to.id) }
