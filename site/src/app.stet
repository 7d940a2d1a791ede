// Field Notes on Buses: a notebook page on which six buses fail to stay evenly spaced.
import browser
import ./draw/heading
import ./observer/trial { in_squares }
import ./session
import ./sheets { keep_drawn }

view Page() {
  <main class="light">
    <canvas id="paper" aria-hidden="true" on.mount={await keep_drawn(element, :paper)}></canvas>
    <canvas id="notes" aria-hidden="true" on.mount={await keep_drawn(element, :notes)}></canvas>
    <canvas
      id="field"
      role="img"
      aria-label="Six buses follow a bus stop sign across squared paper."
      on.mount={await keep_drawn(element, :field)}
      on.pointermove={session.move_sign(session.plan.from_screen(event.x, event.y))}
      on.click={session.space_out()}
    ></canvas>
    <Transcript/>
  </main>
}

// The handwriting again, as text for a screen reader.
view Transcript() {
  live trial = session.today.trial.number
  live gaps = session.today.gaps().map(in_squares).join(", ")

  <section class="sr-only">
    <h1>{heading.title}</h1>
    <p>{heading.description}</p>
    <h2>"Trial {@trial}: gaps, in squares"</h2>
    <p id="gaps">{@gaps}</p>
    <div role="log" aria-label="Notes">
      for note in session.today.journal.begun() { <p>{note.text}</p> }
    </div>
  </section>
}
