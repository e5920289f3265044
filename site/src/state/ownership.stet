// Whether the sheet is the person's own work, which mustn't go without a word.
import router

// There's none until they put a tool down on the sheet, or keep a moment.
pub type Work = unstarted | on_the_sheet | lost | lost_with_tries

pub var work = Work.unstarted

// This is a function, and not a live value, so that app.stet's claim can name it.
pub fn is_own_sheet() -> Bool { @work == :on_the_sheet }

pub fn note_work() { @work = :on_the_sheet }

pub fn note_new_sheet() { @work = :unstarted }

pub fn note_lost_sheet(had_tries: Bool) {
  if is_own_sheet() {
    @work = if had_tries { :lost_with_tries } else { :lost }
  }
}

task ask_before_leaving {
  run while is_own_sheet()

  await router.ask_before_leaving("Leave your painting? It isn't saved.")
}
