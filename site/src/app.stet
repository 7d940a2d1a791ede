// Field Notes on Buses: a notebook page on which six buses fail to stay evenly spaced.
import browser
import ./button { Button }
import ./canvases { keep_drawn }
import ./clock  // Its task starts with the page.
import ./draw/graph
import ./draw/heading
import ./focus { Holder }
import ./keys
import ./loose_sheet { LooseSheet }
import ./luck { Luck, RandomLuck }
import ./observer/trial { in_squares }
import ./pointer
import ./question { Question }
import ./rules/creature { Creature }
import ./session
import ./shelf { Shelf }
import ./sound
import ./study { Study }

with Luck = RandomLuck {}

// Only the pointer, a key or a button can space the buses out. No timer or window event does.
claim never uses Study.space_out except [pointer.end_press, keys.down, Controls]
claim never uses Study.change_day except [Controls]

// Only the visitor's pointer or arrow keys can frighten a bus.
claim never uses Creature.frighten except [Study.move_sign]
claim never uses Study.move_sign except [pointer.carry_sign, keys.carry_sign]

// The notebook is only erased once the visitor has agreed to it.
claim before session.begin_new_notebook() { question.ask returned true }
claim never uses Shelf.throw_away except [session.begin_new_notebook]

// Any other write goes through `put_back`, which claims to lose no results.
claim never uses Storage.set except [Shelf.put_back, Shelf.throw_away]

view Page() {
  <main
    id={Holder.page.id}
    class="light"
    tabindex="-1"
    on.keydown={keys.down(event)}
    on.keyup={keys.up(event)}
    on.pointerdown={pointer.hear(:down_anywhere, event)}
  >
    <canvas id="paper" aria-hidden="true" on.mount={await keep_drawn(element, :paper)}></canvas>
    <canvas id="notes" aria-hidden="true" on.mount={await keep_drawn(element, :notes)}></canvas>
    <canvas
      id="field"
      role="img"
      aria-label="Six buses follow a bus stop sign across squared paper."
      on.mount={await keep_drawn(element, :field)}
      class.holding-sign={pointer.is_holding_sign}
      // With both of these, the canvas goes on hearing a press that strays over a button.
      on.pointerdown={pointer.hear(:down, event)}
      on.pointermove={pointer.hear(:move, event)}
      on.pointerup={pointer.hear(:up, event)}
      on.pointercancel={pointer.hear(:cancel, event)}
    ></canvas>
    <Transcript/>
    <Controls/>
    if session.is_sheet_open { <LooseSheet/> }
    <Question/>
  </main>
}

view Controls() {
  live day = session.study.trial.day

  // Space presses the button that has the focus, and mustn't reach the page as well.
  <div
    class="controls"
    class.two-rows={session.plan.is_wide()}
    style.width="{session.plan.margin_width() - 26.0}px"
    on.keydown={if event.key == " " { event.stop_propagation() }}
  >
    <Button
      label={@day.title}
      control={:margin}
      title="Change the day"
      on.press={session.change_day()}
    />
    <Button label="Results" control={:results} on.press={loose_sheet.open()}/>
    <Button label="Space them out" control={:margin} on.press={session.space_out()}/>
    <Button
      label={if sound.is_on { "Sound: on" } else { "Sound: off" }}
      control={:margin}
      on.press={sound.toggle()}
    />
  </div>
}

// The handwriting again, as text for a screen reader. It leaves out the heading's corrections.
view Transcript() {
  live graph_title = graph.title(session.study.trial)
  live in_pencil = session.study.previous.map(graph.pencil_label)
  live gaps = session.study.gaps().map(in_squares).join(", ")

  <section class="sr-only">
    <h1>{heading.title}</h1>
    <p>{heading.description}</p>
    <p>{heading.method.join(" ")}</p>
    <h2>{@graph_title}</h2>
    <p id="gaps">{@gaps}</p>
    if @in_pencil is some(label) { <p id="pencil">"In pencil: {label}"</p> }
    <div role="log" aria-label="Notes">
      for note in session.study.journal.begun() { <p>{note.text}</p> }
    </div>
  </section>
}
