import icons
import ../texture/colorize { Colorize, Stop, fewest_stops, from_css, most_stops, to_css }
import ./icon_button { IconButton }

pub view ColorizeSettings(it: Colorize, on.set: Colorize) {
  <div class="control">
    <button
      class="small"
      disabled={it.stops.size == most_stops}
      on.click={on.set(it.with_another_stop())}
    >
      "Add a color"
    </button>
    <svg viewBox="0 0 101 1" preserveAspectRatio="none" aria-hidden="true">
      for at in 0..=100 {
        color = it.color_at(at)
        <rect
          x={at}
          width="2"
          height="1"
          fill="rgb({color >> 16} {(color >> 8) & 255} {color & 255})"
        />
      }
    </svg>
  </div>
  for index, stop in it.stops key index {
    <StopRow
      number={index + 1}
      stop={stop}
      can_remove={it.stops.size > fewest_stops}
      on.set={on.set(it.with_stop(index, value))}
      on.remove={on.set(it.without_stop(index))}
    />
  }
}

view StopRow(number: Int, stop: Stop, can_remove: Bool, on.set: Stop, on.remove) {
  <div class="control">
    <input
      type="color"
      aria-label="Color {number}"
      value={to_css(stop.color)}
      on.input={on.set(Stop { ..stop, color: from_css(value) else return })}
    />
    <input
      type="range"
      aria-label="Place of color {number}"
      min="0"
      max="100"
      value={stop.at}
      on.input={on.set(Stop { ..stop, at: value })}
    />
    <IconButton
      label="Remove color {number}"
      icon={icons.x}
      disabled={not can_remove}
      on.click={on.remove()}
    />
  </div>
}
