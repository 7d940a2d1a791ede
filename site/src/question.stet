// The question that's asked before the notebook is erased. `dialog.confirm` only shows plain type.
import widgets/dialog
import ./button { Button }
import ./handwritten { HandwrittenWords }

type State = asking | agreed | declined

var state: State? = none

// Waits for the answer, and returns true if the visitor agrees.
pub fn ask() -> Bool {
  @state = :asking
  await until @state != :asking
  @state == :agreed
}

pub view Question() {
  if @state == :asking {
    <dialog.AlertDialog
      class="question"
      aria-labelledby="question"
      aria-describedby="consequence"
      on.close={@state = :declined}
    >
      <h2 id="question"><HandwrittenWords text="Begin a new notebook?"/></h2>
      <p id="consequence">
        <HandwrittenWords text="This erases the results, the day and the observer's fondness."/>
      </p>
      <footer>
        <Button label="Keep this one" control={:keep} on.press={@state = :declined}/>
        <Button
          label="Erase and begin again"
          control={:erase}
          class="erase"
          on.press={@state = :agreed}
        />
      </footer>
    </dialog.AlertDialog>
  }
}
