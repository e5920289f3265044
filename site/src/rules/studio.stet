// The sheet, the brush and the tissue. Other modules can only change them through these methods, so
// the rules here hold whatever the physics and the painter do.
//
// A type's claim can't read a Buffer. So `new` claims that no pigment is unaccounted for, and each
// method claims to keep it so. Any method that's added has to claim that too.
import gpu
import ./cell { Cell, is_settled_if_dry, keeps_cover, keeps_stains }
import ./flow { Plan }
import ./kit { Holder, Kit, deal, gather, is_loaded }
import ./load { Load, plenty, same_capacity }
import ./pigment { Slot, pigment_count }
import ./sheet { Side, is_fenced, only_evaporates, pigment_on, pigment_within, water_on }
import ./trade { Trade, is_fair, spares_the_rest, trade_with_rows, wets_all_it_colors }

// `kits` has just one Kit, which is in a Buffer so that it can stay on the GPU.
pub type Studio {
  pub readonly width: Side,
  pub readonly height: Side,
  pub readonly cells: gpu.Buffer<Cell>,
  pub readonly kits: gpu.Buffer<Kit>,
  spare_cells: gpu.Buffer<Cell>,
} where cells.size == spare_cells.size == width * height and kits.size == 1

// The pigment that has left its pan, and isn't on the brush, the sheet or the tissue.
pub spec fn Studio.unaccounted(self, slot: Slot) -> Int {
  @kit().painted(slot) - pigment_on(@cells.items(), slot)
}

// A tissue that could hold a whole pan always has room for what's wiped off the brush. `new` claims
// this too, and no method changes the tissue's size.
pub spec fn Studio.has_roomy_tissue(self) -> Bool {
  every slot in 0..pigment_count { @kit().tissue.pigments[slot].capacity == plenty }
}

// On a page, only code that runs on the GPU can call these two.
pub fn Studio.kit(self) -> Kit { @kits.items()[0] }

pub fn Studio.cell(self, x: Int, y: Int) -> Cell {
  @cells.items()[y.clamp(0, @height - 1) * @width + x.clamp(0, @width - 1)]
}

// A dry white sheet, with tape over the outermost `tape_width` cells.
pub fn Studio.new(width: Side, height: Side, tape_width: Side) -> Studio {
  claim every slot in 0..pigment_count { result.unaccounted(slot) == 0 }
  claim result.has_roomy_tissue()
  claim result.width == width and result.height == height
  claim every k in 0..width * height {
    (x, y) = (k % width, k / width)
    is_inside = tape_width <= x < width - tape_width and tape_width <= y < height - tape_width
    result.cells.items()[k] == Cell { cover: if is_inside { :bare } else { :tape } }
  }

  cells = gpu.Buffer.filled_by(width * height, k => {
    (x, y) = (k % width, k / width)
    from_edge = min(min(x, width - 1 - x), min(y, height - 1 - y))
    Cell { cover: if from_edge < tape_width { :tape } else { :bare } }
  })

  Studio { width, height, cells, spare_cells: cells, kits: gpu.Buffer.filled(1, Kit {}) }
}

// Lets the water run and dry for one step.
pub fn Studio.advance(edit self, plans: gpu.Buffer<Plan>) {
  require plans.size == @cells.size
  claim every slot in 0..pigment_count { @unaccounted(slot) == (old self).unaccounted(slot) }
  claim every k in 0..@cells.size { keeps_stains((old @cells).items()[k], @cells.items()[k]) }
  claim every slot in 0..pigment_count {
    every region: List<Bool> {
      if is_fenced(region, (old @cells).items(), @width) {
        pigment_within(region, @cells.items(), slot)
          == pigment_within(region, (old @cells).items(), slot)
      }
    }
  }

  claim every cell in @cells.items() { is_settled_if_dry(cell) }
  claim only_evaporates((old @cells).items(), plans.items(), @cells.items())
  claim every k in 0..@cells.size { keeps_cover((old @cells).items()[k], @cells.items()[k]) }
  claim identical(@kit(), (old self).kit())

  sheet.advance(@cells, plans, @width, edit @spare_cells)
  swap(edit @cells, edit @spare_cells)
}

// Whether the brush has been brought to the wanted load, and nothing else has happened. No pigment
// is made, lost or put back in a pan, the sheet is untouched, and the tissue keeps its size.
pub spec fn is_dip(before: Studio, after: Studio, wanted: Load) -> Bool {
  (was, now) = (before.kit(), after.kit())
  identical(after.cells.items(), before.cells.items())
    and same_capacity(now.tissue, was.tissue)
    and now.brush.water == wanted.water
    and every slot in 0..pigment_count {
      after.unaccounted(slot) == before.unaccounted(slot)
        and now.dipped(slot) >= was.dipped(slot)
        and if before.unaccounted(slot) == 0 and before.has_roomy_tissue() {
          is_loaded(now.brush.pigments[slot], wanted.pigments[slot], now.pans[slot])
        }
    }
}

pub fn Studio.dip(edit self, wanted: Load) {
  claim is_dip(old self, self, wanted)

  @kits.each((_, edit kit) => { kit = kit.after_dip(wanted) })
}

// Brings the brush to just what another studio's holds. This is a dip, since a brush that was
// simply swapped in would leave the pans and the tissue out of step with it.
pub fn Studio.dip_to_match(edit self, other: Studio) {
  claim is_dip(old self, self, other.kit().brush)

  @kits.each((_, edit kit) => { kit = kit.after_dip(other.kit().brush) })
}

// Touches a band of rows with the brush or the tissue. `trades` has an item for each of its cells.
// A flick throws drops from a distance, so its color lands only where its water does.
pub fn Studio.touch(
  edit self,
  holder: Holder,
  top: Size,
  rows: Side,
  trades: gpu.Buffer<Trade?>,
  is_flick: Bool = false,
) {
  require top + rows <= @height and trades.size == rows * @width
  claim every slot in 0..pigment_count { @unaccounted(slot) == (old self).unaccounted(slot) }
  claim every k in 0..@cells.size { is_fair((old @cells).items()[k], @cells.items()[k]) }
  claim spares_the_rest((old @cells).items(), @cells.items(), top * @width, trades.items())
  claim if is_flick { wets_all_it_colors((old @cells).items(), @cells.items()) }
  claim identical(@kit(), match holder {
    :brush => Kit { ..(old self).kit(), brush: @kit().brush }
    :tissue => Kit { ..(old self).kit(), tissue: @kit().tissue }
  })

  // The sheet gains just the water that the holder loses, and neither holder gets any bigger.
  claim water_on(@cells.items()) + @kit().load(holder).water.held
    == water_on((old @cells).items()) + (old self).kit().load(holder).water.held
  claim same_capacity(@kit().brush, (old self).kit().brush)
  claim same_capacity(@kit().tissue, (old self).kit().tissue)

  spec before = @kit().load(holder)
  var portions = deal(@kits, holder, rows)
  trade_with_rows(edit @cells, @width, top, edit portions, trades, is_flick)
  prove load.were_dealt_from(before, portions.items(), rows)
  gather(edit @kits, holder, portions, rows)
}

// Paints masking fluid on the marked cells of a band of rows. It only takes on dry paper.
pub fn Studio.mask(edit self, top: Size, marks: gpu.Buffer<Bool>) {
  require top < @height
  claim every slot in 0..pigment_count { @unaccounted(slot) == (old self).unaccounted(slot) }
  claim identical(@kit(), (old self).kit())
  claim every k in 0..@cells.size {
    before = (old @cells).items()[k]
    takes =
      marks.items().get(k - top * @width) == true and before.cover == :bare and before.water() == 0
    @cells.items()[k] == if takes { Cell { ..before, cover: :masking_fluid } } else { before }
  }

  first = top * @width
  @cells.each((k, edit cell) => {
    if marks.items().get(k - first) == true and cell.is_dry() and not cell.is_masked() {
      cell.cover = :masking_fluid
    }
  })
}

pub fn Studio.peel_masks(edit self) {
  claim every slot in 0..pigment_count { @unaccounted(slot) == (old self).unaccounted(slot) }
  claim identical(@kit(), (old self).kit())
  claim every k in 0..@cells.size {
    before = (old @cells).items()[k]
    @cells.items()[k] == Cell { ..before, cover: if before.cover == :tape { :tape } else { :bare } }
  }

  @cells.each((_, edit cell) => {
    if cell.cover == :masking_fluid { cell.cover = :bare }
  })
}
