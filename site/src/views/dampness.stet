// The map of where the sheet is damp, and its key.
import browser
import ../physics/stage { Stage, stage_of }
import ../rules/cell { Cell }
import ../state/frames
import ../state/gauges
import ./paint_box { Swatch }

pub view Dampness() {
  <section>
    <h2>"Where it's still damp"</h2>
    <canvas
      id="damp-map"
      role="img"
      aria-label="A map of the sheet, colored by how wet it is"
      on.mount={frames.draw_map_on(element)}
    ></canvas>
    <ul class="key" id="stages">
      for stage in Stage.all {
        <li>
          <Swatch color={stage.color}/>
          <b>{stage.label}</b>
          <span class="muted">{stage.advice}</span>
          <span class="number">{gauges.reading?.share_at(stage) else ""}</span>
        </li>
      }
    </ul>
    <p id="spot">
      "Under the brush: " <b>{gauges.reading.map(seen => describe(seen.spot)) else ""}</b>
    </p>
  </section>
}

pub fn describe(spot: Cell) -> Text {
  match spot.cover {
    :bare => "{stage_of(spot).label.lower_ascii()} paper"
    :masking_fluid => "masking fluid"
    :tape => "no paper"
  }
}
