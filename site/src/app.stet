// The page. Its state is in easel.stet.
import widgets/tooltips { Tooltips }
import ./easel
import ./survey { Accounts }
import ./views/dampness { Dampness }
import ./views/keys { Keys }
import ./views/ledger { Ledger }
import ./views/masthead { Masthead }
import ./views/paint_box { PaintBox }
import ./views/sheet { Sheet }

view Page() {
  <main class="light" on.keydown={keys.press(event)}>
    <Masthead/>
    <div class="desk">
      <Sheet/>
      <Caption/>
    </div>
    <PaintBox/>
    <aside>
      <Dampness/>
      <Ledger accounts={easel.reading?.accounts() else Accounts {}}/>
      <Keys/>
    </aside>
    <Tooltips/>
  </main>
}

view Caption() {
  <p class="caption" role="status">
    if easel.cue is some(cue) {
      {cue.caption}
      <small>"This is a lesson. Touch the sheet to take the brush."</small>
    } else {
      "Lay a wash, and try a drop of clean water in it as it dries."
    }
  </p>
}
