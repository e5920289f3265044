// Plays a lesson on the world.
import ../layout { Paper }
import ../world { World }
import ./jellyfish
import ./lake
import ./poppies
import ./script { Cue, Script }
import ./timing

pub table Lesson | title: Str {
  poppies        | "Poppies"
  lake           | "Evening lake"
  jellyfish      | "Jellyfish"
  timing         | "Four drops"
}

pub fn Lesson.following(self) -> Lesson { Lesson.all[(Int(self) + 1) % Lesson.all.size] }

fn Lesson.script(self, paper: Paper) -> Script {
  match self {
    :lake => lake.lesson(paper)
    :jellyfish => jellyfish.lesson()
    :poppies => poppies.lesson(paper)
    :timing => timing.lesson(paper)
  }
}

pub type Teacher {
  pub readonly lesson: Lesson,
  cues: List<Cue>,
  index: Int = 0,
  steps_done: Int = 0,
}

pub fn Teacher.begin(lesson: Lesson, edit world: World) -> Teacher {
  written = lesson.script(world.paper)
  var teacher = Teacher { lesson, cues: written.cues }
  while teacher.index < written.unseen_cues { teacher.act(edit world) }
  teacher
}

// This is none once the lesson is over.
pub fn Teacher.cue(self) -> read Cue? { @cues.get(@index) }

// Moves the teacher's hand on by one step.
pub fn Teacher.act(edit self, edit world: World) {
  cue = @cues.get(@index) else return
  if cue.peels_masks { world.peel_masks() }
  world.move_hand(cue.settings, cue.hand_after(@steps_done))
  @steps_done += 1
  if @steps_done == cue.steps { (@index, @steps_done) = (@index + 1, 0) }
}
