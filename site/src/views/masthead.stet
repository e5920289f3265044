// The title, and the menus that start again.
import icons { Icon }
import widgets/menus { Menu, RadioItem }
import ../layout { Paper }
import ../lessons/teacher { Lesson }
import ../state/sheets
import ../state/teaching

pub view Masthead() {
  <header>
    <h1>"Watching Watercolor Dry"</h1>
    <div class="row">
      <Menu class="primary">
        view label() { <Icon name={icons.file_plus}/>"New sheet" }
        for paper in Paper.all {
          <RadioItem checked={sheets.paper == paper} on.click={sheets.new_sheet(paper, none)}>
            {paper.label}
          </RadioItem>
        }
      </Menu>
      <Menu>
        view label() { <Icon name={icons.play}/>"Lessons" }
        for lesson in Lesson.all {
          <RadioItem
            checked={teaching.lesson == lesson}
            on.click={sheets.new_sheet(sheets.paper, lesson)}
          >
            {lesson.title}
          </RadioItem>
        }
      </Menu>
    </div>
  </header>
}
