// Plays a lesson on the world.
import ../layout { Paper }
import ../world { World }
import ./jellyfish
import ./lake
import ./poppies
import ./script { Cue, Script }
import ./timing

pub table Lesson | title: Str {
  poppies        | "Poppies"
  lake           | "Evening lake"
  jellyfish      | "Jellyfish"
  timing         | "Four drops"
}

pub fn Lesson.following(self) -> Lesson { Lesson.all[(Int(self) + 1) % Lesson.all.size] }

fn Lesson.script(self, paper: Paper) -> Script {
  match self {
    :lake => lake.lesson(paper)
    :jellyfish => jellyfish.lesson()
    :poppies => poppies.lesson(paper)
    :timing => timing.lesson(paper)
  }
}

// `index` is the cue that the next step belongs to, and `last_index` the one that the last did.
pub type Teacher {
  pub readonly lesson: Lesson,
  cues: List<Cue>,
  index: Int = 0,
  last_index: Int = 0,
  steps_done: Int = 0,
}

pub fn Teacher.begin(lesson: Lesson, edit world: World) -> Teacher {
  written = lesson.script(world.paper)
  var teacher = Teacher { lesson, cues: written.cues }
  while teacher.index < written.unseen_cues { teacher.act(edit world) }
  teacher.last_index = teacher.index
  teacher
}

// The cue for the next step. This is none once the lesson is over.
pub fn Teacher.cue(self) -> read Cue? { @cues.get(@index) }

// The cue that goes with the picture. That's the last step's, or else the first that can be seen.
pub fn Teacher.cue_on_show(self) -> read Cue? { @cues.get(@last_index) }

// Moves the teacher's hand on by one step.
pub fn Teacher.act(edit self, edit world: World) {
  cue = @cues.get(@index) else return
  @last_index = @index
  if cue.peels_masks { world.peel_masks() }
  world.move_hand(cue.settings, cue.hand_after(@steps_done))
  @steps_done += 1
  if @steps_done == cue.steps { (@index, @steps_done) = (@index + 1, 0) }
}
