// What a moment or a try keeps, and how the next try's is made from it.
import ./rules/kit { is_loaded }
import ./rules/pigment { pigment_count }
import ./settings { Settings }
import ./tries { Tries }
import ./world { World }

pub data Snapshot { world: World, chosen: Settings, is_mixing: Bool }

// Takes the other's brush and paint box, apart from the tilt and the hair dryer.
fn Snapshot.take_brush_from(edit self, other: Snapshot) {
  claim identical(@chosen.conditions, old @chosen.conditions)
  claim identical(other.chosen, Settings { ..@chosen, conditions: other.chosen.conditions })
  claim @is_mixing == other.is_mixing

  @world.take_brush_from(other.world)
  @chosen = Settings { ..other.chosen, conditions: @chosen.conditions }
  @is_mixing = other.is_mixing
}

// Sets the present try aside as it was `left`, and returns the state that the next one begins in.
pub fn next_try(edit all: Tries<Snapshot>, take left: Snapshot, with_brush: Bool) -> Snapshot {
  require not all.is_full()
  spec before = (old all).moment.world.painting.studio
  spec after = result.world.painting.studio
  spec held = (old left).world.painting.studio.kit().brush

  // With the brush or without, it's the sheet that was kept, and no pigment is made or lost.
  claim identical(after.cells.items(), before.cells.items())
  claim every slot in 0..pigment_count { after.unaccounted(slot) == before.unaccounted(slot) }
  claim identical(all.moment, (old all).moment)
  claim identical(all.aside.get((old all).present), some(old left))
  claim if not with_brush { identical(result, all.moment) }
  claim if with_brush { after.kit().brush.water == held.water }
  claim every slot in 0..pigment_count {
    if with_brush and before.unaccounted(slot) == 0 and before.has_roomy_tissue() {
      is_loaded(after.kit().brush.pigments[slot], held.pigments[slot], after.kit().pans[slot])
    }
  }

  // The brush is read from the record, since using `left` again would copy its whole world.
  number = all.present
  var next = all.go_back(left)
  if with_brush { next.take_brush_from(all.aside[number]) }
  next
}
