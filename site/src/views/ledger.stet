// Where all the pigment has gone, and how much water is left in the brush.
import ../physics/units { units_per_strength }
import ../survey { Accounts }

// A milligram colors a thousand cells at full strength.
const units_per_milligram = units_per_strength * 1000

pub view Ledger(accounts: Accounts) {
  <section>
    <h2>"Where the pigment is"</h2>
    <dl id="ledger">
      <Entry name="On the brush" amount={accounts.brush} total={accounts.dipped}/>
      <Entry name="On the sheet" amount={accounts.sheet} total={accounts.dipped}/>
      <Entry name="On the tissue" amount={accounts.tissue} total={accounts.dipped}/>
    </dl>
    <p id="balance" class="muted">{balance(accounts)}</p>
    <dl id="brush-water">
      <div>
        <dt>"Brush's water"</dt>
        <dd>
          <progress
            aria-label="Brush's water"
            max="100"
            value={accounts.brush_water_percent}
          ></progress>
        </dd>
        <dd class="number">"{accounts.brush_water_percent}%"</dd>
      </div>
    </dl>
  </section>
}

view Entry(name: Str, amount: Int, total: Int) {
  <div>
    <dt>{name}</dt>
    <dd><progress aria-label={name} max={max(total, 1)} value={amount}></progress></dd>
    <dd class="number">{milligrams(amount)}</dd>
  </div>
}

fn balance(accounts: Accounts) -> Text {
  loss = if accounts.missing() == 0 { "none is" } else { "{accounts.missing()} units are" }
  "Of {milligrams(accounts.dipped)} from the pans, {loss} lost."
}

fn milligrams(amount: Int) -> Text { "{(F64(amount) / units_per_milligram).to_fixed(1)} mg" }
