import ../layout { board_margin, sheet_size }

test "the teacher stays over the board, and says what's happening whenever anyone can see" {
  written = each(Lesson.all).script(each(Paper.all))
  for index, cue in written.cues {
    expect index < written.unseen_cues or not cue.caption.is_empty()
    expect cue.path.all(
      hand => 0 <= hand.at.x < sheet_size.x + board_margin and 0 <= hand.at.y < sheet_size.y
    )
  }
}

test "the lessons go round in order" {
  expect Lesson.all.map(lesson => lesson.following()) == [:lake, :jellyfish, :timing, :poppies]
}

test "the cue on show is the first that can be seen, and then the one that was last acted on" {
  set_time_limit(3m)
  lesson = each(Lesson.all)
  var world = World.new(:scrap)
  var teacher = Teacher.begin(lesson, edit world)
  written = lesson.script(:scrap)
  expect teacher.cue_on_show() == written.cues[written.unseen_cues]
  for cue in written.cues[written.unseen_cues..][..3] {
    for _ in 0..cue.steps {
      teacher.act(edit world)
      expect teacher.cue_on_show() == cue
    }
  }
}
