// The two kinds of control that the settings are made of.

// The limits are on the type of its `value`, so a bad entry is turned down in that type's own
// words.
pub view LengthField(label: Str, ...input) {
  <label>
    {label}
    <span class="input">
      <input aria-label={label} inputmode="numeric" .../>
      <span class="muted">"mm"</span>
    </span>
  </label>
}

// It sends `on.input` as it slides, and `on.change` once it's let go.
pub view Slider(
  label: Str,
  shown: Str,
  at: Int,
  low: Int,
  high: Int,
  step: Int = 1,
  on.input: Int,
  on.change: Int,
) {
  <label class="slider">
    <span>{label} <span class="muted">{shown}</span></span>
    <input
      type="range"
      aria-label={label}
      min={low}
      max={high}
      step={step}
      value={at}
      on.input={on.input(value)}
      on.change={on.change(value)}
    />
  </label>
}
