// The settings of the boxes that change what's wired into them.
import ../texture/blend { Blend, Mode }
import ../texture/blur { Blur }
import ../texture/heal { Heal }
import ../texture/light { Light }
import ../texture/tone { Bands, Levels, Threshold }
import ../texture/transform { Transform }
import ../texture/warp { Warp }
import ./controls { Choice, Slider, Switch, TenthsSlider }

pub view BlurSettings(it: Blur, on.set: Blur) {
  <Slider label="Across" at={it.across} on.set={on.set(Blur { ..it, across: value })}/>
  <Slider label="Down" at={it.down} on.set={on.set(Blur { ..it, down: value })}/>
}

pub view WarpSettings(it: Warp, on.set: Warp) {
  <Choice
    label="Style"
    options={warp.Style.all}
    chosen={it.style}
    on.set={on.set(Warp { ..it, style: value })}
  />
  <Slider label="Amount" at={it.amount} on.set={on.set(Warp { ..it, amount: value })}/>
  <Slider label="Angle" at={it.angle} most={360} on.set={on.set(Warp { ..it, angle: value })}/>
}

pub view TransformSettings(it: Transform, on.set: Transform) {
  <Slider label="Angle" at={it.angle} most={360} on.set={on.set(Transform { ..it, angle: value })}/>
  <TenthsSlider
    label="Copies across"
    at={it.tenths_across}
    least={1}
    most={80}
    on.set={on.set(Transform { ..it, tenths_across: value })}
  />
  <TenthsSlider
    label="Copies down"
    at={it.tenths_down}
    least={1}
    most={80}
    on.set={on.set(Transform { ..it, tenths_down: value })}
  />
  <Slider
    label="Shift across"
    at={it.shift_across}
    on.set={on.set(Transform { ..it, shift_across: value })}
  />
  <Slider
    label="Shift down"
    at={it.shift_down}
    on.set={on.set(Transform { ..it, shift_down: value })}
  />
}

pub view HealSettings(it: Heal, on.set: Heal) {
  <Slider label="Width" at={it.width} least={20} most={90} on.set={on.set(Heal { width: value })}/>
}

pub view ThresholdSettings(it: Threshold, on.set: Threshold) {
  <Slider label="Cutoff" at={it.cutoff} on.set={on.set(Threshold { ..it, cutoff: value })}/>
  <Slider label="Softness" at={it.softness} on.set={on.set(Threshold { ..it, softness: value })}/>
}

pub view LevelsSettings(it: Levels, on.set: Levels) {
  <Slider label="Black at" at={it.black} on.set={on.set(Levels { ..it, black: value })}/>
  <Slider label="White at" at={it.white} on.set={on.set(Levels { ..it, white: value })}/>
  <Switch
    label="Inverted"
    is_on={it.is_inverted}
    on.set={on.set(Levels { ..it, is_inverted: value })}
  />
}

pub view BandsSettings(it: Bands, on.set: Bands) {
  <Slider
    label="Count"
    at={it.count}
    least={1}
    most={32}
    on.set={on.set(Bands { ..it, count: value })}
  />
  <Slider
    label="Lean"
    at={it.lean}
    least={5}
    most={95}
    on.set={on.set(Bands { ..it, lean: value })}
  />
}

pub view BlendSettings(it: Blend, on.set: Blend) {
  <Choice
    label="Mode"
    options={Mode.all}
    chosen={it.mode}
    on.set={on.set(Blend { ..it, mode: value })}
  />
  <Slider label="Amount" at={it.amount} on.set={on.set(Blend { ..it, amount: value })}/>
}

pub view LightSettings(it: Light, on.set: Light) {
  <Slider label="Angle" at={it.angle} most={360} on.set={on.set(Light { ..it, angle: value })}/>
  <Slider label="Depth" at={it.depth} on.set={on.set(Light { ..it, depth: value })}/>
  <Slider label="Shadow" at={it.shadow} on.set={on.set(Light { ..it, shadow: value })}/>
}
