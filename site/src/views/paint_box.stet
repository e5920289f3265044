// The controls under the sheet. During a lesson, they show what the teacher has chosen.
import icons { Icon }
import ../physics/brush { dripping }
import ../picture/colors { full_color }
import ../rules/pigment { Pigment }
import ../settings { BrushSize, Tool }
import ../state/choices
import ./slider { Slider }
import ./tilt_pad { TiltPad }

pub view PaintBox() {
  <section class="paint-box" aria-label="Paint box">
    <Tools/>
    <Pans/>
    <Loading/>
    <Board/>
  </section>
}

view Tools() {
  <div class="group">
    <div class="segmented tools" role="group" aria-label="Tool">
      for tool in Tool.all {
        <button
          aria-label={tool.label}
          aria-pressed={choices.shown.tool == tool}
          data-tip="{tool.label}: {tool.hint}"
          on.click={choices.choose(:tool(tool))}
        >
          <Icon name={icon_for(tool)}/>{tool.label}
        </button>
      }
    </div>
    <div class="segmented" role="group" aria-label="Size">
      for size in BrushSize.all {
        <button aria-pressed={choices.shown.size == size} on.click={choices.choose(:size(size))}>
          {size.label}
        </button>
      }
    </div>
  </div>
}

fn icon_for(tool: Tool) -> icons.Drawing {
  match tool {
    :brush => icons.brush
    :spatter => icons.droplets
    :tissue => icons.sticky_note
    :mask => icons.shield
  }
}

view Pans() {
  live parts = choices.shown.paint.parts

  <div class="group">
    <div class="pans" role="group" aria-label="Pans">
      for pigment in Pigment.all {
        <button
          class="plain pan"
          aria-label={pigment.label}
          aria-pressed={@parts.has(pigment)}
          data-tip="{pigment.label}: {character_of(pigment)}"
          on.click={choices.choose(
            if choices.is_mixing { :mix_in(pigment) } else { :pan(pigment) }
          )}
        >
          <Swatch color={full_color(pigment)}/>
        </button>
      }
      <button
        class="plain pan water"
        aria-label="Clean water"
        aria-pressed={@parts.is_empty()}
        data-tip="Clean water"
        on.click={choices.choose(:clean_water)}
      >
        <Icon name={icons.droplet}/>
      </button>
    </div>
    <div class="under-pans">
      <span id="recipe">
        for i, term in describe(@parts).split_text(" + ") key i {
          if i > 0 { " + " }
          <span>{term}</span>
        }
      </span>
      <label>
        <input
          type="checkbox"
          role="switch"
          checked={choices.is_mixing}
          on.change={choices.set_mixing(checked)}
        />
        "Mix"
      </label>
    </div>
  </div>
}

pub view Swatch(color: u32) {
  <svg class="swatch" viewBox="0 0 1 1" preserveAspectRatio="none" aria-hidden="true">
    <rect width="1" height="1" fill="rgb({color >> 16} {(color >> 8) & 255} {color & 255})"/>
  </svg>
}

fn character_of(pigment: Pigment) -> Text {
  "{if pigment.is_heavy { "grainy" } else { "smooth" }}, {if pigment.stains { "stains" } else { "lifts" }}"
}

fn describe(parts: [Pigment]) -> Text {
  match parts {
    [] => "Clean water"
    [only] => "{only.label}: {character_of(only)}"
    else => Pigment.all
      .filter(pigment => parts.has(pigment))
      .map(pigment => "{parts.count(other => other == pigment)} {pigment.name}")
      .join(" + ")
  }
}

const dipping_tip =
  "With this off, the brush keeps what's left in it until you choose a paint or a size"

view Loading() {
  live water = percent(choices.shown.paint.wetness / dripping)
  live color = percent(choices.shown.paint.strength)

  <div class="group loading">
    <Slider
      label="Water"
      low={0}
      high={100}
      setting={@water}
      on.slide={choices.choose(:wetness(F32(value) / 100 * dripping))}
    />
    <Slider
      label="Color"
      low={5}
      high={200}
      setting={@color}
      on.slide={choices.choose(:strength(F32(value) / 100))}
    />
    <label data-tip={dipping_tip}>
      <input
        type="checkbox"
        role="switch"
        data-tip={dipping_tip}
        checked={choices.shown.dips_each_stroke}
        on.change={choices.choose(:dips_each_stroke(checked))}
      />
      "Dip for each stroke"
    </label>
  </div>
}

fn percent(fraction: F32) -> Int { (fraction * 100).round().to_int_clamped() }

view Board() {
  live conditions = choices.shown.conditions

  <div class="board">
    <TiltPad tilt={@conditions.tilt} on.tilt={choices.choose(:tilt(value))}/>
    <div class="group">
      <button
        aria-pressed={@conditions.has_dryer}
        on.click={choices.choose(:dryer(not @conditions.has_dryer))}
      >
        <Icon name={icons.wind}/>"Hair dryer"
      </button>
      <button on.click={choices.peel_masks()}><Icon name={icons.shield_off}/>"Peel mask"</button>
    </div>
  </div>
}
