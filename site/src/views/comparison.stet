// The tries, side by side.
import browser
import widgets/dialog
import ../state/moment { Outcome }
import ./dampness { describe }
import ./timing { seconds }

pub view Comparison() {
  live numbers = moment.kept?.numbers() else []

  <dialog.Dialog
    class="comparison"
    aria-label="Compare the tries"
    on.close={moment.stop_comparing()}
  >
    <header>
      <h2>"Compare the tries"</h2>
      <button autofocus on.click={moment.stop_comparing()}>"Close"</button>
    </header>
    <ul tabindex="-1">
      for number in @numbers { <TryCard number={number}/> }
    </ul>
  </dialog.Dialog>
}

view TryCard(number: Int) {
  var outcome: Outcome? = none

  task read_back { @outcome = await moment.outcome_of(number) }

  <li>
    <canvas
      role="img"
      aria-label="The painting in Try {number}"
      on.mount={moment.draw_try_on(number, element)}
    ></canvas>
    <p>
      <span class="label">{label_for(number, @outcome)}</span>
      if @outcome?.is_wet == true { " " <span class="badge">"still wet"</span> }
    </p>
    <div class="row">
      if moment.kept?.present == number {
        <span class="muted">"This is the present try."</span>
      } else {
        <button aria-label="Carry on with Try {number}" on.click={moment.carry_on(number)}>
          "Carry on"
        </button>
        <button
          class="ghost"
          aria-label="Discard Try {number}"
          on.click={moment.discard_as_told(number)}
        >
          "Discard"
        </button>
      }
    </div>
  </li>
}

fn label_for(number: Int, outcome: Outcome?) -> Text {
  known = outcome else return "Try {number}"
  (tenths, spot) = known.touch else return "Try {number}: not touched"
  place = if spot.cover == :tape { "off the paper" } else { "on {describe(spot)}" }
  "Try {number}: touched at {seconds(tenths)}, {place}"
}
