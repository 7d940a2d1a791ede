// Field Notes on Buses: a notebook page on which six buses fail to stay evenly spaced.
import browser
import ./session
import ./sheets

view Page() {
  <main class="light">
    <canvas
      id="paper"
      aria-hidden="true"
      on.mount={await sheets.keep_paper_drawn(element)}
    ></canvas>
    <canvas
      id="field"
      role="img"
      aria-label="Six buses follow a bus stop sign across squared paper."
      on.mount={await sheets.keep_field_drawn(element)}
      on.pointermove={session.move_sign(session.plan.from_screen(event.x, event.y))}
      on.click={session.space_out()}
    ></canvas>
  </main>
}
