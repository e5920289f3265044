// Everything that can hold pigment, apart from the sheet.
import gpu
import ./load { Load, Tank, plenty, add_up_to, were_dealt_from }
import ./pigment { Slot, pigment_count }
import ./sheet { Side }

pub type Holder = brush | tissue

pub data Kit {
  brush: Load = Load { water: Tank { capacity: 0 } },
  tissue: Load = Load {},
  pans: [Tank; pigment_count] = [Tank { held: plenty }; pigment_count],
}

// How much of a pigment has ever left its pan.
pub fn Kit.dipped(self, slot: Slot) -> Int { plenty - @pans[slot].held }

// How much has left the pan and is on neither the brush nor the tissue.
pub spec fn Kit.painted(self, slot: Slot) -> Int {
  @dipped(slot) - @brush.pigments[slot].held - @tissue.pigments[slot].held
}

pub fn Kit.load(self, holder: Holder) -> Load {
  if holder == :brush { @brush } else { @tissue }
}

pub fn Kit.with_load(self, holder: Holder, load: Load) -> Kit {
  if holder == :brush { Kit { ..self, brush: load } } else { Kit { ..self, tissue: load } }
}

// Whether the brush has just the room that's wanted, and just the pigment, unless the pan ran out.
pub spec fn is_loaded(brush: Tank, wanted: Tank, pan: Tank) -> Bool {
  brush.capacity == wanted.capacity
    and (brush.held == wanted.held or (brush.held < wanted.held and pan.held == 0))
}

// Brings the brush to the wanted load. Pigment that it lacks comes from the pans, and any that it
// has too much of is wiped on the tissue, so none is ever rinsed away or put back.
pub fn Kit.after_dip(self, wanted: Load) -> Kit {
  claim never panics
  claim result.brush.water == wanted.water
  claim every slot in 0..pigment_count {
    result.painted(slot) == @painted(slot) and result.dipped(slot) >= @dipped(slot)
  }

  claim load.same_capacity(result.tissue, @tissue)
  claim every slot in 0..pigment_count {
    if @brush.pigments[slot].held <= @tissue.pigments[slot].room() {
      is_loaded(result.brush.pigments[slot], wanted.pigments[slot], result.pans[slot])
    }
  }

  var after = self
  after.brush.water = wanted.water
  for slot in 0..pigment_count {
    (pan, brush, tissue) = (@pans[slot], @brush.pigments[slot], @tissue.pigments[slot])
    lack = wanted.pigments[slot].held - brush.held
    taken = lack.clamp(0, pan.held)
    wiped = (-lack).clamp(0, tissue.room())
    held = brush.held + taken - wiped
    after.pans[slot] = pan.plus(-taken)
    after.tissue.pigments[slot] = tissue.plus(wiped)

    // Only a full tissue could leave too much on the brush, and a studio's is never full.
    after.brush.pigments[slot] = Tank { held, capacity: max(wanted.pigments[slot].capacity, held) }
  }

  after
}

pub fn deal(kits: gpu.Buffer<Kit>, holder: Holder, count: Side) -> gpu.Buffer<Load> {
  require kits.size == 1
  spec held = kits.items()[0].load(holder)
  claim were_dealt_from(held, result.items(), count)
  claim add_up_to(held, held, result.items(), count)

  portions = gpu.Buffer.filled_by(count, _ => kits.items()[0].load(holder).portion(count))
  proof load.equal_portions_add_up(held, portions.items(), count)
  portions
}

pub fn gather(edit kits: gpu.Buffer<Kit>, holder: Holder, portions: gpu.Buffer<Load>, count: Side) {
  require kits.size == 1
  spec before = (old kits).items()[0]
  claim kits.size == 1
  claim identical(
    kits.items()[0],
    before.with_load(holder, before.load(holder).gathered(portions.items(), count)),
  )

  kits.each((_, edit kit) => {
    kit = kit.with_load(holder, kit.load(holder).gathered(portions.items(), count))
  })
}
