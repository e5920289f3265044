// The page. What its parts share is in state/, and a view keeps only what is its own business.
import widgets/dialog
import widgets/tooltips { Tooltips }
import ./state/easel
import ./state/frames
import ./state/gauges
import ./state/moment
import ./state/ownership
import ./state/sheets
import ./state/teaching
import ./survey { Accounts }
import ./tries { Tries }
import ./views/comparison { Comparison }
import ./views/dampness { Dampness }
import ./views/double_press
import ./views/keys { Keys }
import ./views/ledger { Ledger }
import ./views/masthead { Masthead }
import ./views/paint_box { PaintBox }
import ./views/sheet { Sheet }
import ./views/timing { Timing }

// Nothing on the page replaces the person's own sheet unless they've agreed.
claim before sheets.replace_sheet(_, _) {
  ownership.is_own_sheet returned false or dialog.confirm returned true
}

claim never uses ownership.note_new_sheet except [sheets.replace_sheet]
claim never uses easel.tape_down except [frames.play]
claim never uses easel.clear except [sheets.lose_sheet]

// Nor is a try lost unless they've agreed, or its sheet has gone.
claim before moment.make_room(_) { dialog.confirm returned true }

claim before moment.replace_moment() {
  moment.has_tries_aside returned false or dialog.confirm returned true
}

claim never uses Tries.discard except [moment.make_room, moment.discard_as_told]
claim never uses Tries.new except [moment.replace_moment]
claim never uses moment.forget except [sheets.replace_sheet, sheets.lose_sheet]

view Page() {
  <main
    class="light"
    on.pointerdown={double_press.judge_press(event)}
    on.pointerup={double_press.note_release(event)}
    on.keydown={
      double_press.note_key(event)
      keys.press(event)
    }
  >
    <Masthead/>
    <div class="desk">
      <Sheet/>
      <Caption/>
    </div>
    <Timing/>
    <PaintBox/>
    <aside>
      <Dampness/>
      <Ledger accounts={gauges.reading?.accounts() else Accounts {}}/>
      <Keys/>
    </aside>
    if moment.is_comparing { <Comparison/> }
    <Tooltips/>
    <dialog.ConfirmDialog/>
  </main>
}

view Caption() {
  <p class="caption" role="status">
    if teaching.cue is some(cue) {
      {cue.caption}
      <small>"This is a lesson. Touch the sheet to take the brush."</small>
    } else if ownership.work == :lost {
      <strong>"Your painting was lost, because the browser took its GPU away."</strong>
      <small>"That can happen when the computer sleeps."</small>
    } else if ownership.work == :lost_with_tries {
      <strong>
        "Your painting and its tries were lost, because the browser took its GPU away."
      </strong>
      <small>"The moment went too. That can happen when the computer sleeps."</small>
    } else {
      "Lay a wash, and try a drop of clean water in it as it dries."
    }
  </p>
}
