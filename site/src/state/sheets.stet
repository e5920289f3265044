// How one sheet gives way to the next, whether it's replaced or lost.
import router
import widgets/dialog
import ../layout { Paper }
import ../lessons/teacher { Lesson }
import ./choices
import ./easel
import ./moment
import ./ownership
import ./teaching

// The address can choose the paper, as in "?paper=scrap".
pub var paper = Paper.from_name(router.query("paper") else "") else Paper.full

// The frame loop tapes down a new sheet whenever this changes.
pub var times_replaced = 0
pub live has_question = new_sheet.running

pub action new_sheet(next_paper: Paper, next_lesson: Lesson?) {
  skip if running

  if ownership.is_own_sheet() {
    // The question may have come in mid-stroke.
    easel.end_stroke()
    agrees = await dialog.confirm(
      "Replace your painting?",
      detail: "It isn't saved, so you can't get it back."
        + if moment.kept is none { "" } else { " The moment and its tries will go too." },
      accept: "Replace it",
      decline: "Keep painting",
      is_destructive: true,
    )
    if not agrees { return }
  }

  replace_sheet(next_paper, next_lesson)
}

// app.stet claims when this may be called, so it has to stay apart from `new_sheet`.
fn replace_sheet(next_paper: Paper, next_lesson: Lesson?) {
  @paper = next_paper
  @times_replaced += 1
  ownership.note_new_sheet()
  teaching.line_up(next_lesson)
  if next_lesson is not none { choices.drop_tilt_and_dryer() }
  easel.resume()
  moment.forget()
}

// A lesson that has finished gives way to the next, unless it's paused.
pub fn move_on_from_lesson() {
  if not easel.is_paused and teaching.lesson_to_follow() is some(next) { new_sheet(@paper, next) }
}

pub fn lose_sheet() {
  ownership.note_lost_sheet(moment.kept is not none)
  easel.clear()
  moment.forget()

  // There's no painting left to ask about.
  new_sheet.stop()
}
