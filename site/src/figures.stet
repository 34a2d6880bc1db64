// The answers, under the picture, and a word of advice when there's something wrong with them.
import ./rules/one_piece { misses_width }
import ./rules/shelter { Shelter }
import ./words { millimeters, why_no_joints }
import ./workshop

// A pipe that's farther than this from the sketch is worth a warning.
const noticeable_stray = 100

pub view Figures() {
  <div class="figures">
    if workshop.shelter is some(shelter) {
      <Answers shelter={shelter}/>
    } else {
      <p class="alert warning" role="status">
        if workshop.design.forms.is_empty() {
          "There's nothing to bend the pipe on. Add one of the farm's bending forms."
        } else {
          "These forms are too wide to make a hoop of this pipe. Add a tighter form, or use a longer pipe."
        }
      </p>
    }
  </div>
}

view Answers(shelter: Shelter) {
  live stray = shelter.hoop.within_mm_of(workshop.sketch)
  live aisles = shelter.layout.aisles.size

  <dl>
    <Figure
      name="Racks across"
      value="{shelter.layout.racks.size}"
      note="with {@aisles.with_noun("aisle", "aisles")}"
    />
    <Figure
      name="Tiers"
      value="{shelter.layout.tier_count()}"
      note="{shelter.bed_area().to_fixed(1)} m² per meter of shelter"
    />
    <Figure
      name="Bends"
      value="{shelter.plan.bend_count()}"
      note="within {millimeters(@stray)} of your sketch"
    />
    if shelter.cover is some(cover) {
      <Figure name="Cover width" value={millimeters(cover.width)} note="including both hems"/>
    } else {
      <Figure name="Cover width" value="None" note="the sides are open to the top"/>
    }
  </dl>
  <div role="status">
    if misses_width(shelter.hoop, workshop.sketch) {
      <p class="alert warning">{about_the_feet(shelter, workshop.sketch.shown_width())}</p>
    }
    if shelter.build is :unjoinable(stock) {
      <p class="alert warning on-sheet-too">{why_no_joints(shelter.plan, stock)}</p>
    }
    if shelter.build is :rebent(_) {
      <p class="alert">
        "The bends were changed for the joints, since the one-piece hoop has no room for them."
      </p>
    }
    if shelter.layout.racks.is_empty() { <p class="alert warning">{why_no_racks(shelter)}</p> }
    if shelter.may_pool_rain() {
      <p class="alert warning">
        "The top is nearly flat, so rain may pool on the film. Give it more of a peak."
      </p>
    }
    if @stray > noticeable_stray {
      <p class="alert warning">
        "The pipe can't follow your dotted sketch closely. Allow more bends, add a form, or round the corners."
      </p>
    }
  </div>
}

view Figure(name: Str, value: Str, note: Str) {
  <div class="figure">
    <dt>{name}</dt><dd class="value">{value}</dd><dd class="note">{note}</dd>
  </div>
}

// A form of half the Width can always bring the feet in. With one, they only miss when the bends
// were changed for the joints.
fn about_the_feet(shelter: Shelter, width: Int) -> Text {
  advice = if shelter.plan.forms.any(form => form <= width / 2) {
    "a longer bought length"
  } else {
    "a form of {millimeters(width / 2)} or less, or a greater Width"
  }

  "The finished feet are {millimeters(shelter.hoop.feet_apart())} apart, but the Width is {millimeters(width)}. Before you bend, try {advice}."
}

fn why_no_racks(shelter: Shelter) -> Text {
  headroom = shelter.layout.racking.headroom
  if shelter.layout.space.has_standing_room(headroom) {
    "No rack fits beside an aisle. Try another shape, smaller racks or a smaller margin."
  } else {
    "No aisle has {millimeters(headroom)} of headroom. Raise the peak, or ask for less."
  }
}
