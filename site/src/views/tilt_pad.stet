// A bead in a dish, which is dragged toward the side of the board that should be lowest.
import shading { Vec2, vec2 }
import ./grip { Grip }

const steepest_degrees = 40

pub view TiltPad(tilt: Vec2, on.tilt: Vec2) {
  var grip = Grip()

  fn drag(event: PointerEvent) {
    across = vec2(F32(event.x / event.width), F32(event.y / event.height))
    if @grip.is_held_by(event) { on.tilt((across - 0.5) * 2.5) }
  }

  <div class="tilt" data-tip="Drag the bead the way that water should run">
    <svg
      viewBox="-50 -50 100 100"
      role="application"
      aria-label="Tilt the board, with the arrow keys"
      tabindex="0"
      on.pointerdown={if @grip.press(event) { drag(event) }}
      on.pointermove={drag(event)}
      on.pointerup={_ = @grip.release(event)}
      on.pointercancel={_ = @grip.release(event)}
      on.keydown.left.prevent={on.tilt(tilt + vec2(-0.25, 0))}
      on.keydown.right.prevent={on.tilt(tilt + vec2(0.25, 0))}
      on.keydown.up.prevent={on.tilt(tilt + vec2(0, -0.25))}
      on.keydown.down.prevent={on.tilt(tilt + vec2(0, 0.25))}
    >
      <circle class="dish" r="48"/>
      <circle class="dish" r="13"/>
      <circle class="bead" cx={F64(tilt.x) * 40} cy={F64(tilt.y) * 40} r="10"/>
    </svg>
    <span id="tilt">
      if tilt == Vec2.zero() {
        "Level"
      } else {
        "Tilt {(tilt.length() * steepest_degrees).to_fixed(0)}°"
      }
    </span>
  </div>
}
