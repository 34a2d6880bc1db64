// The racks, the aisles between them, and the film that goes over it all.
import widgets/range_slider { Range }
import ../rules/design { Design }
import ../rules/layout { half_a_head }
import ../workshop { change, preview }
import ./controls { NumberField }

pub view RackSettings() {
  live racking = workshop.design.racking

  <fieldset>
    <legend>"Racks"</legend>
    <NumberField measure={:rack_width}/>
    <NumberField measure={:margin}/>
    <NumberField measure={:tier_height}/>
    <NumberField measure={:leg_height}/>
    <TierRange fewest={@racking.fewest_tiers} most={@racking.most_tiers}/>
  </fieldset>
  <fieldset>
    <legend>"Aisles"</legend>
    <NumberField measure={:aisle_width}/>
    <NumberField measure={:headroom}/>
    <small class="whole-row">
      "Every rack stands beside an aisle. Headroom is over the aisle's middle {2 * half_a_head} mm."
    </small>
  </fieldset>
}

view TierRange(fewest: Int, most: Int) {
  var tiers = Range { low: fewest, high: most }

  // The slider needs a var of its own, and the design can also change without it, as by Undo.
  task follow_design {
    restart on fewest, most

    @tiers = Range { low: fewest, high: most }
  }

  fn apply(edit design: Design) { design.set_tiers(@tiers.low, @tiers.high) }

  <div class="slider">
    <span>
      "Tiers in a rack"
      <span class="muted">
        if fewest == most { "{most}" } else { "{fewest} to {most}" }
      </span>
    </span>
    <range_slider.Slider
      aria-label="Tiers in a rack"
      low_label="Fewest tiers"
      high_label="Most tiers"
      min={1}
      max={8}
      value={edit @tiers}
      on.input={preview(it => apply(edit it))}
      on.change={change(it => apply(edit it))}
    />
  </div>
}

pub view CoverSettings() {
  <fieldset>
    <legend>"Cover"</legend>
    <NumberField measure={:opening}/>
    <NumberField measure={:hem}/>
    <small class="whole-row">
      "Open sides let the heat out. For film down to the deck, enter 0."
    </small>
  </fieldset>
}
