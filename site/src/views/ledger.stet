// Where all the pigment has gone, and how much water is left in the brush.
import ../figures { Figure, Figures }
import ../survey { Accounts }

pub view Ledger(accounts: Accounts) {
  live shown = Figures.of(accounts)

  <section>
    <h2>"Where the pigment is"</h2>
    <dl id="ledger">
      <Entry
        name="On the brush"
        figure={@shown.brush}
        amount={accounts.brush}
        total={accounts.dipped}
      />
      <Entry
        name="On the sheet"
        figure={@shown.sheet}
        amount={accounts.sheet}
        total={accounts.dipped}
      />
      <Entry
        name="On the tissue"
        figure={@shown.tissue}
        amount={accounts.tissue}
        total={accounts.dipped}
      />
    </dl>
    <p id="balance" class="muted">{balance(accounts)}</p>
    <dl id="brush-water">
      <div>
        <dt>"Brush's water"</dt>
        <dd>
          <progress
            aria-label="Brush's water"
            max="100"
            value={accounts.brush_water_percent}
          ></progress>
        </dd>
        <dd class="number">"{accounts.brush_water_percent}%"</dd>
      </div>
    </dl>
  </section>
}

view Entry(name: Str, figure: Figure, amount: Int, total: Int) {
  <div>
    <dt>{name}</dt>
    <dd><progress aria-label={name} max={max(total, 1)} value={amount}></progress></dd>
    <dd class="number">{milligrams(figure)}</dd>
  </div>
}

fn balance(accounts: Accounts) -> Text {
  loss = if accounts.missing() == 0 { "none is" } else { "{accounts.missing()} units are" }
  "Of {milligrams(Figures.of(accounts).total)} from the pans, {loss} lost."
}

fn milligrams(figure: Figure) -> Text {
  match figure {
    :trace => "<0.001 mg"
    :micrograms(count) => "{count / 1000}.{(count % 1000).zero_pad(3)} mg"
  }
}
