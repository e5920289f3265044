// The page's moment, and what its buttons do.
import widgets/dialog
import ./easel { Snapshot }
import ./tries { Tries, most_set_aside }

pub var kept: Tries<Snapshot>? = none
pub live has_question = keep.running or go_back.running

fn has_tries_aside() -> Bool { @kept is some(all) and all.aside.size > 0 }

pub action keep() {
  skip if running

  if easel.world is none { return }
  if has_tries_aside() {
    agrees = await ask(
      "Discard the tries that are set aside?",
      "They belong to the last moment, and a new one takes its place.",
      accept: "Discard them",
    )
    if not agrees { return }
  }

  replace_moment()
}

fn replace_moment() {
  easel.begin_first_try()
  @kept = Tries.new(easel.snapshot())
}

pub action go_back() {
  skip if running

  if try_in_the_way() is some(oldest) {
    agrees = await ask(
      "Discard Try {oldest}?",
      "Only {most_set_aside} tries can be set aside, so one has to go to make room for this one.",
      accept: "Discard it",
    )
    if not agrees { return }
    discard(oldest)
  }

  edit all = @kept else return
  easel.restore(all.go_back(easel.snapshot()))
}

fn try_in_the_way() -> Int? {
  all = try @kept
  if all.is_full() { all.aside.keys().min() } else { none }
}

fn discard(number: Int) {
  if edit @kept is some(all) { all.discard(number) }
}

// The moment and its tries go with their sheet, and leave nothing to ask about.
pub fn forget() {
  @kept = none
  keep.stop()
  go_back.stop()
}

fn ask(title: Str, detail: Str, accept: Str) -> Bool {
  easel.end_stroke()
  await dialog.confirm(
    title,
    detail: detail,
    accept: accept,
    decline: "Cancel",
    is_destructive: true,
  )
}
