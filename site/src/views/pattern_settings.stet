// The settings of the boxes that make a pattern from nothing.
import ../texture/bricks { Bricks }
import ../texture/cells { Cells }
import ../texture/dots { Dots, Shape }
import ../texture/gradient { Direction, Gradient }
import ../texture/noise { Noise }
import ../texture/stripes { Profile, Stripes }
import ../texture/weave { Pattern, Weave }
import ./controls { Choice, Slider, Switch, TenthsSlider }

pub view NoiseSettings(it: Noise, on.set: Noise) {
  <Choice
    label="Style"
    options={noise.Style.all}
    chosen={it.style}
    on.set={on.set(Noise { ..it, style: value })}
  />
  <Slider
    label="Columns"
    at={it.columns}
    least={1}
    most={128}
    on.set={on.set(Noise { ..it, columns: value })}
  />
  <Slider
    label="Rows"
    at={it.rows}
    least={1}
    most={128}
    on.set={on.set(Noise { ..it, rows: value })}
  />
  <Slider label="Slant" at={it.slant} least={-100} on.set={on.set(Noise { ..it, slant: value })}/>
  <Slider
    label="Layers"
    at={it.layers}
    least={1}
    most={6}
    on.set={on.set(Noise { ..it, layers: value })}
  />
  <Slider label="Roughness" at={it.roughness} on.set={on.set(Noise { ..it, roughness: value })}/>
}

pub view CellsSettings(it: Cells, on.set: Cells) {
  <Choice
    label="Style"
    options={cells.Style.all}
    chosen={it.style}
    on.set={on.set(Cells { ..it, style: value })}
  />
  <Slider
    label="Columns"
    at={it.columns}
    least={1}
    most={48}
    on.set={on.set(Cells { ..it, columns: value })}
  />
  <Slider
    label="Rows"
    at={it.rows}
    least={1}
    most={48}
    on.set={on.set(Cells { ..it, rows: value })}
  />
  <Slider label="Jitter" at={it.jitter} on.set={on.set(Cells { ..it, jitter: value })}/>
}

pub view StripesSettings(it: Stripes, on.set: Stripes) {
  <Choice
    label="Profile"
    options={Profile.all}
    chosen={it.profile}
    on.set={on.set(Stripes { ..it, profile: value })}
  />
  <TenthsSlider
    label="Across"
    at={it.tenths_across}
    least={-320}
    most={320}
    on.set={on.set(Stripes { ..it, tenths_across: value })}
  />
  <TenthsSlider
    label="Down"
    at={it.tenths_down}
    least={-320}
    most={320}
    on.set={on.set(Stripes { ..it, tenths_down: value })}
  />
}

pub view BricksSettings(it: Bricks, on.set: Bricks) {
  <Choice
    label="Style"
    options={bricks.Style.all}
    chosen={it.style}
    on.set={on.set(Bricks { ..it, style: value })}
  />
  <Slider
    label="Columns"
    at={it.columns}
    least={1}
    most={32}
    on.set={on.set(Bricks { ..it, columns: value })}
  />
  <Slider
    label="Rows"
    at={it.rows}
    least={1}
    most={32}
    on.set={on.set(Bricks { ..it, rows: value })}
  />
  <Slider label="Stagger" at={it.stagger} on.set={on.set(Bricks { ..it, stagger: value })}/>
  <Slider label="Gap" at={it.gap} on.set={on.set(Bricks { ..it, gap: value })}/>
  if it.style == :height {
    <Slider label="Bevel" at={it.bevel} on.set={on.set(Bricks { ..it, bevel: value })}/>
  }
}

pub view WeaveSettings(it: Weave, on.set: Weave) {
  <Choice
    label="Style"
    options={weave.Style.all}
    chosen={it.style}
    on.set={on.set(Weave { ..it, style: value })}
  />
  <Choice
    label="Pattern"
    options={Pattern.all}
    chosen={it.pattern}
    on.set={on.set(Weave { ..it, pattern: value })}
  />
  <Slider
    label="Threads"
    at={it.threads}
    least={2}
    most={48}
    on.set={on.set(Weave { ..it, threads: value })}
  />
  <Slider label="Gap" at={it.gap} on.set={on.set(Weave { ..it, gap: value })}/>
}

pub view DotsSettings(it: Dots, on.set: Dots) {
  <Choice
    label="Shape"
    options={Shape.all}
    chosen={it.shape}
    on.set={on.set(Dots { ..it, shape: value })}
  />
  <Slider
    label="Count"
    at={it.count}
    least={1}
    most={32}
    on.set={on.set(Dots { ..it, count: value })}
  />
  <Slider label="Size" at={it.size} on.set={on.set(Dots { ..it, size: value })}/>
  <Slider label="Softness" at={it.softness} on.set={on.set(Dots { ..it, softness: value })}/>
  <Switch
    label="Staggered"
    is_on={it.is_staggered}
    on.set={on.set(Dots { ..it, is_staggered: value })}
  />
}

pub view GradientSettings(it: Gradient, on.set: Gradient) {
  <Choice
    label="Direction"
    options={Direction.all}
    chosen={it.direction}
    on.set={on.set(Gradient { ..it, direction: value })}
  />
  <Switch
    label="Mirrored"
    is_on={it.is_mirrored}
    on.set={on.set(Gradient { ..it, is_mirrored: value })}
  />
}
