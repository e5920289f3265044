// The title, and the menus that start again.
import icons { Icon }
import widgets/menus { Menu, RadioItem }
import ../state/easel
import ../state/teaching
import ../layout { Paper }
import ../lessons/teacher { Lesson }

pub view Masthead() {
  <header>
    <h1>"Watching Watercolor Dry"</h1>
    <div class="row">
      <Menu class="primary">
        view label() { <Icon name={icons.file_plus}/>"New sheet" }
        for paper in Paper.all {
          <RadioItem checked={easel.paper == paper} on.click={easel.new_sheet(paper, none)}>
            {paper.label}
          </RadioItem>
        }
      </Menu>
      <Menu>
        view label() { <Icon name={icons.play}/>"Lessons" }
        for lesson in Lesson.all {
          <RadioItem
            checked={teaching.lesson == lesson}
            on.click={easel.new_sheet(easel.paper, lesson)}
          >
            {lesson.title}
          </RadioItem>
        }
      </Menu>
    </div>
  </header>
}
