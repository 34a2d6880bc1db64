// The pipe, the forms that it's bent on, and the finer points of its shape.
import icons { Icon }
import widgets/toasts
import ../rules/design { most_forms }
import ../rules/plan { Radius, tightest_radius, widest_radius }
import ../words { color_number }
import ../workshop { change, preview }
import ./controls { NumberField, Slider, accept }

pub view PipeSettings() {
  live design = workshop.design

  <fieldset>
    <legend>"Pipe"</legend>
    <NumberField measure={:pipe_length}/>
    <NumberField measure={:pipe_diameter}/>
    <NumberField measure={:bought_length}/>
    <NumberField measure={:sleeve}/>
    <NumberField measure={:hoops}/>
    <NumberField measure={:saw_cut}/>
    <small class="whole-row muted">
      "With a bought length, the sheet has joints and an order."
    </small>
  </fieldset>
  <fieldset>
    <legend>"Bending forms, by radius"</legend>
    <small id="radius-help" class="whole-row muted">
      "A radius is to the middle of the pipe, after springback. It's best taken from a test bend."
    </small>
    <Forms forms={@design.forms}/>
    <NewForm forms={@design.forms}/>
    <Slider
      label="Most bends"
      shown="{@design.most_bends}"
      at={@design.most_bends}
      low={1}
      high={9}
      on.input={preview(it => it.most_bends = value)}
      on.change={change(it => it.most_bends = value)}
    />
  </fieldset>
}

view Forms(forms: [Radius]) {
  <ul class="forms" tabindex="-1">
    for radius in forms {
      <li class="form-{color_number(radius, forms)}">
        "{radius}"
        <button
          class="plain"
          aria-label="Remove the {radius} mm form"
          on.click={change(it => it.remove_form(radius))}
        >
          <Icon name={icons.x}/>
        </button>
      </li>
    }
  </ul>
}

view NewForm(forms: [Radius]) {
  var typed = ""

  fn add() {
    radius = accept(@typed, "A form's radius", tightest_radius, widest_radius) else return
    if forms.has(Radius(radius)) { toasts.show("The {radius} mm form is already listed.") }
    change(it => it.add_form(radius))
    @typed = ""
  }

  if forms.size == most_forms {
    <small class="whole-row">"That's all {most_forms} forms. Remove one to add another."</small>
  } else {
    <form class="new-form" on.submit={add()}>
      <span class="input">
        <input
          aria-label="New form's radius"
          aria-describedby="radius-help"
          placeholder="Another radius"
          inputmode="numeric"
          value={edit @typed}
        />
        <span class="muted">"mm"</span>
      </span>
      <button>"Add form"</button>
    </form>
  }
}

pub view ShapeSettings() {
  live shape = workshop.design.shape

  <fieldset>
    <legend>"Your sketch"</legend>
    <NumberField measure={:width}/>
    <NumberField measure={:height}/>
    <Slider
      label="Round shoulders"
      shown="{@shape.shoulder_roundness}%"
      at={@shape.shoulder_roundness}
      low={0}
      high={100}
      step={5}
      on.input={preview(it => it.round_shoulders(value))}
      on.change={change(it => it.round_shoulders(value))}
    />
    <Slider
      label="Round peak"
      shown="{@shape.peak_roundness}%"
      at={@shape.peak_roundness}
      low={0}
      high={100}
      step={5}
      on.input={preview(it => it.round_peak(value))}
      on.change={change(it => it.round_peak(value))}
    />
    <label class="whole-row">
      <input
        type="checkbox"
        role="switch"
        checked={workshop.design.is_mirrored}
        on.change={change(it => it.set_mirrored(checked))}
      />
      "Keep both sides the same"
    </label>
  </fieldset>
}
