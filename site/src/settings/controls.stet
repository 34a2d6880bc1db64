// The two kinds of control that the settings are made of.
import widgets/toasts
import ../rules/measures { Measure, whole_millimeters }
import ../workshop

pub view NumberField(measure: Measure) {
  live entry = measure.read(workshop.design)

  fn enter(typed: Str) {
    if typed.is_blank() and measure.blank() is not none {
      workshop.change(design => measure.clear(edit design))
      return
    }

    kind = if measure.is_length() { "whole millimeters" } else { "a whole number" }
    number = accept(typed, measure.label, measure.low, measure.high, kind: kind) else return
    workshop.change(design => measure.write(edit design, number))
  }

  <label>
    {measure.label}
    <span class="input">
      <input
        aria-label={measure.label}
        inputmode="numeric"
        placeholder={measure.blank()}
        value={@entry.map(it => "{it}") else ""}
        on.change={enter(value)}
      />
      <span class="muted">
        {if measure.is_length() { "mm" } else { "" }}
      </span>
    </span>
  </label>
}

// Reads a number, or else tells the person what would do.
pub fn accept(
  typed: Str,
  label: Str,
  low: Int,
  high: Int,
  kind: Str = "whole millimeters",
) -> Int? {
  if whole_millimeters(typed) is some(mm) and low <= mm <= high { return mm }
  toasts.show("{label}: enter {kind}, from {low.with_commas()} to {high.with_commas()}.")
  none
}

// It sends `on.input` as it slides, and `on.change` once it's let go.
pub view Slider(
  label: Str,
  shown: Str,
  at: Int,
  low: Int,
  high: Int,
  step: Int = 1,
  on.input: Int,
  on.change: Int,
) {
  <label class="slider">
    <span>{label} <span class="muted">{shown}</span></span>
    <input
      type="range"
      aria-label={label}
      min={low}
      max={high}
      step={step}
      value={at}
      on.input={on.input(value)}
      on.change={on.change(value)}
    />
  </label>
}
