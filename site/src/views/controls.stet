// The rows of a box's settings.

// A slider with a field beside it. A number that's typed is brought within the limits.
pub view Slider(label: Str, at: Int, on.set: Int, least: Int = 0, most: Int = 100) {
  <div class="control">
    <span>{label}</span>
    <input
      type="range"
      aria-label={label}
      min={least}
      max={most}
      value={at}
      on.input={on.set(value)}
    />
    // A phone's numeric keypad may have no minus sign.
    <input
      aria-label="{label}, exactly"
      inputmode={if least < 0 { "text" } else { "numeric" }}
      value={at}
      on.change={on.set(value.clamp(least, most))}
    />
  </div>
}

// Counts tenths. The slider stops only at whole numbers, which leave no seam, but any can be typed.
pub view TenthsSlider(label: Str, at: Int, on.set: Int, least: Int, most: Int) {
  <div class="control">
    <span>{label}</span>
    <input
      type="range"
      aria-label={label}
      min={least.ceil_div(10)}
      max={most / 10}
      value={at.ceil_div(10)}
      on.input={on.set(value * 10)}
    />
    <input
      aria-label="{label}, exactly"
      value={F64(at) / 10.0}
      on.change={on.set((value * 10.0).round().to_int_clamped(least, most))}
    />
  </div>
}

pub view Switch(label: Str, is_on: Bool, on.set: Bool) {
  <label class="control">
    <span>{label}</span>
    <input type="checkbox" role="switch" checked={is_on} on.change={on.set(checked)}/>
  </label>
}

pub view Choice<T: Equal + Owned + Copy + Shown>(label: Str, options: [T], chosen: T, on.set: T) {
  <div class="control">
    <span>{label}</span>
    <div class="segmented" class.many={options.size > 4} role="group" aria-label={label}>
      for index, option in options key index {
        <button class="small" aria-pressed={option == chosen} on.click={on.set(option)}>
          "{option}"
        </button>
      }
    </div>
  </div>
}
