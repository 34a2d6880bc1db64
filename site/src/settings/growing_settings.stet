// The racks, the aisles between them, and the film that goes over it all.
import widgets/range_slider { Range }
import ../rules/design { Design }
import ../rules/layout { half_a_head }
import ../workshop { change, preview }
import ./controls { LengthField }

pub view RackSettings() {
  live racking = workshop.design.racking

  <fieldset>
    <legend>"Racks"</legend>
    <LengthField
      label="Rack width"
      value={@racking.rack_width}
      on.change={change(it => it.racking.rack_width = value)}
    />
    <LengthField
      label="Margin from the pipe"
      value={@racking.margin}
      on.change={change(it => it.racking.margin = value)}
    />
    <LengthField
      label="Tier height"
      value={@racking.tier_height}
      on.change={change(it => it.racking.tier_height = value)}
    />
    <LengthField
      label="Leg height"
      value={@racking.leg_height}
      on.change={change(it => it.racking.leg_height = value)}
    />
    <TierRange fewest={@racking.fewest_tiers} most={@racking.most_tiers}/>
  </fieldset>
  <fieldset>
    <legend>"Aisles"</legend>
    <LengthField
      label="Aisle width"
      value={@racking.aisle_width}
      on.change={change(it => it.racking.aisle_width = value)}
    />
    <LengthField
      label="Headroom"
      value={@racking.headroom}
      on.change={change(it => it.racking.headroom = value)}
    />
    <small class="whole-row">
      "Every rack stands beside an aisle. Headroom is over the aisle's middle {2 * half_a_head} mm."
    </small>
  </fieldset>
}

view TierRange(fewest: Int, most: Int) {
  var tiers = Range { low: fewest, high: most }

  // The slider needs a var of its own, and the design can also change without it, as by Undo.
  task follow_design {
    restart on fewest, most

    @tiers = Range { low: fewest, high: most }
  }

  fn apply(edit design: Design) { design.set_tiers(@tiers.low, @tiers.high) }

  <div class="slider">
    <span>
      "Tiers in a rack"
      <span class="muted">
        if fewest == most { "{most}" } else { "{fewest} to {most}" }
      </span>
    </span>
    <range_slider.Slider
      aria-label="Tiers in a rack"
      low_label="Fewest tiers"
      high_label="Most tiers"
      min={1}
      max={8}
      value={edit @tiers}
      on.input={preview(it => apply(edit it))}
      on.change={change(it => apply(edit it))}
    />
  </div>
}

pub view CoverSettings() {
  live covering = workshop.design.covering

  <fieldset>
    <legend>"Cover"</legend>
    <LengthField
      label="Sides open up to"
      value={@covering.opening}
      on.change={change(it => it.covering.opening = value)}
    />
    <LengthField
      label="Hem at each edge"
      value={@covering.hem}
      on.change={change(it => it.covering.hem = value)}
    />
    <small class="whole-row">
      "Open sides let the heat out. For film down to the deck, enter 0."
    </small>
  </fieldset>
}
