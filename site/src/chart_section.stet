// The chart, with its heading and its controls.
import ../../share/curves { Span }
import ../../src/board { Board }
import ./chart { Chart }
import ./plot { Mode }

pub view ChartSection(board: Board, edit span: Span) {
  var mode = Mode.totals

  <section class="stack">
    <div class="row">
      <h2>"Flow through the stages"</h2>
      <div class="segmented" role="group" aria-label="What to draw">
        for choice in Mode.all {
          <button aria-pressed={choice == @mode} on.click={@mode = choice}>{choice.label}</button>
        }
      </div>
      <div class="segmented" role="group" aria-label="Period">
        for choice in Span.all {
          <button aria-pressed={choice == @span} on.click={@span = choice}>{choice.label}</button>
        }
      </div>
    </div>
    <Chart board={board} mode={@mode}/>
    <small class="muted">
      match @mode {
        :totals => "The top curve counts arrivals, and each one below it counts what a stage has finished, plus any removed there or earlier. A band's height is that stage's backlog, and a dashed line is its oldest parcel's wait. "
        :backlogs => "Each band's height is one stage's backlog, and together they're all the parcels in the building. "
      }
      "Red marks a reporting gap."
    </small>
  </section>
}
