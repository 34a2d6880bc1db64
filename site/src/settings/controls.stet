// The two kinds of control that the settings are made of.
import widgets/toasts
import ../rules/measures { Measure, whole_millimeters }
import ../workshop

pub view LengthField(measure: Measure) {
  fn enter(typed: Str) {
    mm = accept(typed, measure.label, measure.low, measure.high) else return
    workshop.change(design => measure.write(edit design, mm))
  }

  <NumberField
    label={measure.label}
    number={measure.read(workshop.design)}
    on.enter={enter(value)}
  />
}

// `blank` says what it means to have no number.
pub view NumberField(
  label: Str,
  number: Int?,
  unit: Str = "mm",
  blank: Str? = none,
  on.enter: Text,
) {
  <label>
    {label}
    <span class="input">
      <input
        aria-label={label}
        inputmode="numeric"
        placeholder={blank}
        value={number.map(it => "{it}") else ""}
        on.change={on.enter(value)}
      />
      <span class="muted">{unit}</span>
    </span>
  </label>
}

// Reads a number, or else tells the person what would do.
pub fn accept(
  typed: Str,
  label: Str,
  low: Int,
  high: Int,
  kind: Str = "whole millimeters",
) -> Int? {
  if whole_millimeters(typed) is some(mm) and low <= mm <= high { return mm }
  toasts.show("{label}: enter {kind}, from {low.with_commas()} to {high.with_commas()}.")
  none
}

// It sends `on.input` as it slides, and `on.change` once it's let go.
pub view Slider(
  label: Str,
  shown: Str,
  at: Int,
  low: Int,
  high: Int,
  step: Int = 1,
  on.input: Int,
  on.change: Int,
) {
  <label class="slider">
    <span>{label} <span class="muted">{shown}</span></span>
    <input
      type="range"
      aria-label={label}
      min={low}
      max={high}
      step={step}
      value={at}
      on.input={on.input(value)}
      on.change={on.change(value)}
    />
  </label>
}
