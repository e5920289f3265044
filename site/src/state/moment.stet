// The page's moment, and what its buttons do.
import browser
import graphics
import widgets/dialog
import ../picture/scene
import ../picture/surface { Surface }
import ../rules/cell { Cell }
import ../snapshot { Snapshot, next_try }
import ../tries { Tries, most_set_aside }
import ../world { World }
import ./easel

pub var kept: Tries<Snapshot>? = none
pub var is_comparing = false
pub var keeps_brush = false
var screens = Map<Int, HTMLCanvasElement>()
pub live has_question = keep.running or go_back.running

// app.stet's claims name this and `replace_moment`, so neither can be written out in `keep`.
fn has_tries_aside() -> Bool { @kept is some(all) and all.aside.size > 0 }

pub action keep() {
  skip if running

  if easel.world is none { return }
  if has_tries_aside() {
    agrees = await ask(
      "Discard the tries that are set aside?",
      "They belong to the last moment, and a new one takes its place.",
      accept: "Discard them",
    )
    if not agrees { return }
  }

  replace_moment()
}

fn replace_moment() {
  easel.begin_first_try()
  @kept = Tries.new(easel.take_snapshot())
}

pub action go_back() {
  skip if running

  if try_in_the_way() is some(oldest) {
    agrees = await ask(
      "Discard Try {oldest}?",
      "Only {most_set_aside} tries can be set aside, so one has to go to make room for this one.",
      accept: "Discard it",
    )
    if not agrees { return }
    make_room(oldest)
  }

  edit all = @kept else return
  easel.restore(next_try(edit all, easel.take_snapshot(), @keeps_brush))
}

pub fn set_keeping_brush(keeps: Bool) { @keeps_brush = keeps }

fn try_in_the_way() -> Int? {
  all = try @kept
  if all.is_full() { all.aside.keys().min() } else { none }
}

// These two do the same, but have to stay apart, since app.stet's claims tell them by name. Only
// they may discard a try, and `make_room` only after a yes.
fn make_room(oldest: Int) { discard(oldest) }

// The person has pressed this try's own Discard button, so there's nothing to ask.
pub fn discard_as_told(number: Int) { discard(number) }

fn discard(number: Int) {
  if edit @kept is some(all) { all.discard(number) }
}

// The moment and its tries go with their sheet, and leave nothing to ask about.
pub fn forget() {
  @kept = none
  stop_comparing()
  keep.stop()
  go_back.stop()
}

fn ask(title: Str, detail: Str, accept: Str) -> Bool {
  easel.end_stroke()
  await dialog.confirm(
    title,
    detail: detail,
    accept: accept,
    decline: "Cancel",
    is_destructive: true,
  )
}

// ## Comparing

pub fn compare() {
  if @kept is none { return }
  easel.end_stroke()
  @is_comparing = true
}

pub fn stop_comparing() {
  @is_comparing = false
  @screens.clear()
}

pub fn carry_on(number: Int) {
  stop_comparing()
  if edit @kept is some(all) { easel.restore(all.carry_on(number, easel.take_snapshot())) }
}

// This is none for a try that has gone.
fn look_at<T: Owned>(number: Int, see: fn(World) -> T) -> T? {
  all = try @kept
  if number == all.present { see(try easel.world) } else { see((try all.aside.get(number)).world) }
}

// `touch` has the clock at the first touch, and the cell that was under the tool.
pub data Outcome { touch: (Int, Cell)?, is_wet: Bool }

pub fn outcome_of(number: Int) -> Outcome? {
  (survey, first_touch) = try look_at(number, world => (world.survey(), world.first_touch))
  is_wet = (await survey.read_back()).has_water()
  touch = first_touch else return Outcome { touch: none, is_wet }
  Outcome { touch: (touch.tenths, await touch.read_spot()), is_wet }
}

pub fn draw_try_on(number: Int, canvas: HTMLCanvasElement) { @screens[number] = canvas }

// The tries take turns with the one surface.
pub fn draw_tries(surface: Surface) {
  for number, canvas in @screens {
    _ = look_at(number, world => {
      graphics.resize_to_display(canvas)
      surface.refresh(world.painting.studio)
      scene.draw_sheet_alone(canvas, surface)
    })
  }
}
