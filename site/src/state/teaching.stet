// Whether a lesson is playing, and what the teacher is doing in it.
import router
import ../lessons/script { Cue }
import ../lessons/teacher { Lesson, Teacher }
import ../world { World }

// A lesson is `waiting` until its sheet is taped down, which takes a GPU. One that's `interrupted`
// is over, but the teacher's hand and paint are on the board until they're handed over.
type Progress = no_lesson | waiting(Lesson) | playing(Teacher) | interrupted

// The address can choose the lesson, as in "?lesson=lake" or "?lesson=none".
var progress = waiting_for(Lesson.from_name(router.query("lesson") else Lesson.all[0].name))

pub live lesson: Lesson? = match @progress {
  :waiting(chosen) => chosen
  :playing(teacher) => teacher.lesson
  :no_lesson | :interrupted => none
}

pub live cue: Cue? = if @progress is :playing(teacher) { teacher.cue_on_show() } else { none }

fn waiting_for(lesson: Lesson?) -> Progress {
  if lesson is some(chosen) { :waiting(chosen) } else { :no_lesson }
}

// Says which lesson the next sheet is for, if any.
pub fn line_up(lesson: Lesson?) { @progress = waiting_for(lesson) }

// Starts the lesson from the top, even if it was playing on a sheet that has been lost.
pub fn begin_on(edit fresh: World) {
  @progress = if @lesson is some(chosen) {
    :playing(Teacher.begin(chosen, edit fresh))
  } else {
    :no_lesson
  }
}

pub fn act(edit world: World) {
  if edit @progress is :playing(teacher) { teacher.act(edit world) }
}

// This is none until the teacher has finished.
pub fn lesson_to_follow() -> Lesson? {
  :playing(teacher) = @progress else return none
  if teacher.cue() is none { teacher.lesson.following() } else { none }
}

// The teacher steps aside as soon as the person does anything, and leaves them the sheet.
pub fn interrupt() {
  if @lesson is not none { @progress = :interrupted }
}

pub fn has_the_brush() -> Bool { @progress is not :no_lesson }

// Returns whether there was an interrupted teacher to take the brush from.
pub fn hand_over() -> Bool {
  if @progress is not :interrupted { return false }
  @progress = :no_lesson
  true
}
