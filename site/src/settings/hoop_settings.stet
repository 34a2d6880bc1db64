// The pipe, the forms that it's bent on, and the finer points of its shape.
import icons { Icon }
import ../rules/design { most_forms }
import ../rules/geometry { Point }
import ../rules/plan { Radius }
import ../words { color_number }
import ../workshop { change, preview }
import ./controls { LengthField, Slider }

pub view PipeSettings() {
  live design = workshop.design

  <fieldset>
    <legend>"Pipe"</legend>
    <LengthField
      label="Pipe length"
      value={@design.pipe_length}
      on.change={change(it => it.pipe_length = value)}
    />
    <LengthField
      label="Pipe diameter"
      value={@design.pipe_diameter}
      on.change={change(it => it.pipe_diameter = value)}
    />
  </fieldset>
  <fieldset>
    <legend>"Bending forms, by radius"</legend>
    <Forms forms={@design.forms}/>
    <NewForm forms={@design.forms}/>
    <Slider
      label="Most bends"
      shown="{@design.most_bends}"
      at={@design.most_bends}
      low={1}
      high={9}
      on.input={preview(it => it.most_bends = value)}
      on.change={change(it => it.most_bends = value)}
    />
  </fieldset>
}

view Forms(forms: [Radius]) {
  <ul class="forms" tabindex="-1">
    for radius in forms {
      <li class="form-{color_number(radius, forms)}">
        "{radius}"
        <button
          class="plain"
          aria-label="Remove the {radius} mm form"
          on.click={change(it => it.remove_form(radius))}
        >
          <Icon name={icons.x}/>
        </button>
      </li>
    }
  </ul>
}

view NewForm(forms: [Radius]) {
  var radius: Radius? = none
  live is_listed = @radius is some(typed) and forms.has(typed)

  fn add() {
    typed = @radius else return
    change(it => it.add_form(typed))
    @radius = none
  }

  if forms.size == most_forms {
    <small class="whole-row">"That's all {most_forms} forms. Remove one to add another."</small>
  } else {
    <form class="new-form" on.submit={add()}>
      <span class="input">
        <input
          aria-label="New form's radius"
          placeholder="Another radius"
          inputmode="numeric"
          value={edit @radius}
        />
        <span class="muted">"mm"</span>
      </span>
      <button disabled={@is_listed}>
        if @is_listed { "Listed" } else { "Add form" }
      </button>
    </form>
  }
}

pub view ShapeSettings() {
  live shape = workshop.design.shape
  live peak = workshop.sketch.place_of(:peak)

  <fieldset>
    <legend>"Your sketch"</legend>
    <LengthField
      label="Width"
      value={workshop.sketch.span.round().to_int_clamped()}
      on.change={workshop.move(:right_foot, Point { x: F64(value) / 2.0 })}
    />
    <LengthField
      label="Height"
      value={@peak.y.round().to_int_clamped()}
      on.change={workshop.move(:peak, Point { ..@peak, y: F64(value) })}
    />
    <Slider
      label="Round shoulders"
      shown="{@shape.shoulder_roundness}%"
      at={@shape.shoulder_roundness}
      low={0}
      high={100}
      step={5}
      on.input={preview(it => it.shape.shoulder_roundness = value)}
      on.change={change(it => it.shape.shoulder_roundness = value)}
    />
    <Slider
      label="Round peak"
      shown="{@shape.peak_roundness}%"
      at={@shape.peak_roundness}
      low={0}
      high={100}
      step={5}
      on.input={preview(it => it.shape.peak_roundness = value)}
      on.change={change(it => it.shape.peak_roundness = value)}
    />
    <label class="whole-row">
      <input
        type="checkbox"
        role="switch"
        checked={workshop.design.is_mirrored}
        on.change={change(it => it.set_mirrored(checked))}
      />
      "Keep both sides the same"
    </label>
  </fieldset>
}
