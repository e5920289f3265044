// Plays a lesson to its end on the CPU, and checks that the paper does what the captions say. It's
// a program because tests aren't optimized, and would take most of an hour over a full sheet.
import shading { Vec2, vec2 }
import ../site/src/layout { Paper }
import ../site/src/lessons/script { Cue }
import ../site/src/lessons/teacher { Lesson, Teacher }
import ../site/src/physics/stage { Stage, stage_of }
import ../site/src/physics/units { strength }
import ../site/src/rules/cell { Cell }
import ../site/src/rules/pigment { Pigment }
import ../site/src/world { World }

// The first two are looked at as the caption appears, and the last as each of its strokes begins.
type Place = everywhere | at(Vec2) | under_each_stroke

// While a caption has these words, the paper in this place is at one of these stages.
data Promise { lesson: Lesson, words: Text, place: Place, stages: List<Stage> }

fn promise(lesson: Lesson, words: Str, place: Place, stages: [Stage]) -> Promise {
  Promise { lesson, words, place, stages }
}

const promises: List<Promise> = [
  promise(:timing, "still wet", :under_each_stroke, [:wet]),
  promise(:timing, "The shine is going", :under_each_stroke, [:moist]),
  promise(:timing, "only damp", :under_each_stroke, [:damp]),
  promise(:timing, "On dry paint", :under_each_stroke, [:dry]),
  promise(:poppies, "a wet flower", :at(vec2(335, 130)), [:wet]),
  promise(:poppies, "a shiny petal", :under_each_stroke, [:wet, :moist]),
  promise(:poppies, "the damp meadow", :at(vec2(300, 350)), [:damp]),
  promise(:poppies, "on dry paint", :everywhere, [:dry]),
  promise(:lake, "The sky is still wet", :at(vec2(300, 30)), [:wet]),
  promise(:lake, "The sky is still wet", :at(vec2(160, 112)), [:wet]),
  promise(:lake, "On dry paper", :everywhere, [:dry]),
  promise(:lake, "the wet hills", :at(vec2(180, 220)), [:wet]),
  promise(:lake, "lost their shine", :under_each_stroke, [:damp]),
  promise(:jellyfish, "nearly dry", :under_each_stroke, [:nearly_dry]),
]

// Any other caption that names a stage has to be one of these, which only give advice.
const advice: List<Text> = [
  "Edges dry first",
  "wait for the shine to go",
  "Lay each band against the last while it's wet",
  "needs bone-dry paper",
  "A brush that's nearly dry",
  "Color can't cross dry paper",
]

fn names_a_stage(caption: Str) -> Bool {
  words = caption.lower_ascii()
  words.contains("shine") or Stage.all.any(stage => words.contains(stage.name))
}

// A caption, and the world as it was when that appeared.
data Scene { caption: Text, world: World }

type Rehearsal { lesson: Lesson, world: World, scenes: List<Scene> = [], faults: List<Text> = [] }

fn Rehearsal.play(edit self) {
  var teacher = Teacher.begin(@lesson, edit @world)
  loop {
    cue = copy (teacher.cue() else break)
    @check_cue(cue)
    for _ in 0..cue.steps {
      teacher.act(edit @world)
      @world.pass_time(cue.settings.conditions)
    }
  }

  for made in promises.filter(made => made.lesson == @lesson) {
    @want(
      @scenes.any(scene => scene.caption.contains(made.words)),
      "No caption says \"{made.words}\".",
    )
  }

  @check_painting()
}

fn Rehearsal.want(edit self, is_so: Bool, fault: Str) {
  if not is_so { @faults.push(fault) }
}

fn Rehearsal.check_cue(edit self, cue: Cue) {
  due = promises.filter(made => made.lesson == @lesson and cue.caption.contains(made.words))
  is_new = @scenes.last()?.caption != cue.caption
  if is_new {
    @scenes.push(Scene { caption: cue.caption, world: @world })
    is_known = not due.is_empty() or advice.any(words => cue.caption.contains(words))
    @want(is_known or not names_a_stage(cue.caption), "Nothing checks \"{cue.caption}\"")
  }

  is_stroke = cue.path[0].is_down() and cue.settings.tool.uses_paint()
  for made in due {
    seen: List<Stage> = match made.place {
      :everywhere if is_new => stages_on(@world)
      :at(point) if is_new => [stage_near(@world, point)]
      :under_each_stroke if is_stroke => [stage_near(@world, cue.hand_after(cue.steps / 2).at)]
      else => []
    }

    for stage in seen {
      @want(
        made.stages.has(stage),
        "The caption says \"{made.words}\", but it's {stage.label.lower_ascii()}.",
      )
    }
  }
}

fn Rehearsal.check_painting(edit self) {
  end = copy @world
  match @lesson {
    :poppies => {
      (heart, petal) = (vec2(335, 108), vec2(375, 108))
      @want(color_near(end, :rose, petal) > 0.2, "The poppy has no petals.")
      @want(
        color_near(end, :phthalo, heart) > color_near(end, :phthalo, petal) * 3,
        "The poppy's heart went too far.",
      )
    }
    :lake => {
      @want(cells_near(end, vec2(432, 92)).all(cell => cell == Cell {}), "The moon isn't bare.")
      @want(color_near(end, :ultramarine, vec2(432, 60)) > 0.05, "There's no sky round the moon.")
    }
    :jellyfish => {
      below = List.filled_by(12, k => color_near(end, :rose, vec2(240 + F32(k) * 12, 220)))
      @want(below.count(color => color > 0.02) >= 4, "No color ran down the tentacles.")
    }
    :timing => {
      @want(@kept("The shine is going", :phthalo, vec2(235, 82)) < 0.7, "There's no pale patch.")
      @want(@kept("only damp", :phthalo, vec2(370, 82)) < 0.7, "There's no bloom.")
      @want(@kept("On dry paint", :sienna, vec2(505, 200)) < 0.4, "Sienna didn't lift.")
      @want(@kept("On dry paint", :ultramarine, vec2(505, 318)) < 0.4, "Ultramarine didn't lift.")
      @want(@kept("On dry paint", :phthalo, vec2(505, 82)) == 1, "Phthalo blue didn't stay put.")
      @want(@kept("On dry paint", :rose, vec2(505, 318)) == 1, "Rose didn't stay put.")
    }
  }
}

// The share of a place's color that's left, since the caption with these words appeared.
fn Rehearsal.kept(self, words: Str, pigment: Pigment, point: Vec2) -> F32 {
  then = @scenes.first_where(scene => scene.caption.contains(words)) else panic("no such caption")
  color_near(@world, pigment, point) / color_near(then.world, pigment, point)
}

fn stages_on(world: World) -> List<Stage> {
  cells = world.painting.studio.cells.items()
  Stage.all.filter(stage => cells.any(cell => stage_of(cell) == stage))
}

// Samples of a square that's twelve points wide.
fn cells_near(world: World, point: Vec2) -> List<Cell> {
  List.filled_by(25, k => {
    at = (point + vec2(F32(k % 5 - 2), F32(k / 5 - 2)) * 3) * world.paper.cells_per_point()
    world.painting.studio.cell(at.x.to_int_clamped(), at.y.to_int_clamped())
  })
}

// The commonest stage there.
fn stage_near(world: World, point: Vec2) -> Stage {
  cells = cells_near(world, point)
  Stage.all.max_by(stage => cells.count(cell => stage_of(cell) == stage)) else panic("no stages")
}

fn color_near(world: World, pigment: Pigment, point: Vec2) -> F32 {
  cells = cells_near(world, point)
  strength(i32(cells.sum(cell => cell.pigment(pigment.slot())))) / F32(cells.size)
}

fn usage() -> u8 {
  Log.line("usage: rehearse PAPER (LESSON | all)")
  2
}

fn main() -> u8 {
  [paper_name, lesson_name] = Env.args() else return usage()
  paper = Paper.from_name(paper_name) else return usage()
  lessons = Lesson.all.filter(lesson => lesson_name == "all" or lesson_name == lesson.name)
  if lessons.is_empty() { return usage() }

  var faults = 0
  for lesson in lessons {
    var rehearsal = Rehearsal { lesson, world: World.new(paper) }
    rehearsal.play()
    Console.print(
      "{lesson.title}, {paper.name}: {rehearsal.faults.size.with_noun("fault", "faults")}"
    )
    for fault in rehearsal.faults { Console.print("  {fault}") }
    faults += rehearsal.faults.size
  }

  if faults == 0 { 0 } else { 1 }
}
