// The loose sheet of results, which lies over the page while it's open.
import extra/data_table { Query }
import widgets/dialog
import ./button { Button }
import ./focus { Holder }
import ./handwritten { Handwritten, HandwrittenWords }
import ./keys
import ./observer/results { Results, Row }
import ./pointer
import ./question
import ./rules/convoy { bus_count }
import ./rules/day { Day }
import ./saving
import ./session

const headings: List<Text> =
  ["Trial", "Day", "Time"] + List.filled_by(bus_count, bus => "No. {bus + 1}")

action ask_for_new_notebook() {
  skip if running

  if await question.ask() {
    session.begin_new_notebook()
    pointer.let_go_of_sign()
  }
}

pub fn open() {
  saving.look_for_other_tabs()
  keys.forget_held()
  pointer.forget_press()
  session.open_sheet()
}

pub view LooseSheet() {
  live results = session.study.results

  // A click beside it does nothing, or a double click on "Results" would put it away again.
  <dialog.AlertDialog
    id={Holder.sheet.id}
    role="dialog"
    tabindex="-1"
    class="loose-sheet"
    aria-label="Results"
    on.close={session.close_sheet()}
  >
    <header>
      <h2><Handwritten text="Results"/></h2>
      <Button label="New notebook" control={:new_notebook} on.press={ask_for_new_notebook()}/>
      <Button label="Close" control={:close} on.press={session.close_sheet()}/>
    </header>
    if saving.shelf.is_taken {
      <p class="unkept">
        <HandwrittenWords text="Another tab has the notebook. Reload to take it up."/>
      </p>
    } else if saving.shelf.is_refusing {
      <p class="unkept">
        <HandwrittenWords text="This browser won't save, so the notebook isn't being kept."/>
      </p>
    }
    if @results.rows.is_empty() {
      <p><HandwrittenWords text="No trials yet. Each goes here when it has a finding."/></p>
    } else {
      <ul>
        for day in Day.all { <li><HandwrittenWords text={@results.summary(day)}/></li> }
      </ul>
      <p class="legend"><HandwrittenWords text="Under each bus: the passengers it picked up."/></p>
      <Trials results={@results}/>
    }
  </dialog.AlertDialog>
}

fn cells(row: Row) -> List<Text> {
  ["{row.number}", row.day.title, row.time()] + row.picked_up.map(count => "{count}")
}

view Trials(results: Results) {
  live columns = headings.map(heading => data_table.column(heading, heading, has_data: false))
  live table =
    data_table.table(results.rows, row => "{row.number}", @columns, query: Query { page_size: 50 })

  <data_table.Table
    table={@table}
    label="Finished trials"
    cards={false}
    class="trials"
    tabindex="0"
    autofocus={focus.begins_on(:rows)}
  >
    view header(_index, column) {
      <th scope="col"><HandwrittenWords text={column.label}/></th>
    }
    view cell(row, heading) {
      <HandwrittenWords
        text={cells(row)[headings.find(heading) else panic("there's no such column")]}
      />
    }
  </data_table.Table>
}
