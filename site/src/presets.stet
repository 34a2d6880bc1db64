// Shapes to start from, each with a small picture of itself.
import ./rules/geometry { Point }
import ./rules/shape { Preset }
import ./rules/sketch { Sketch }
import ./scene/camera { path_through }
import ./workshop

pub view Presets() {
  <div class="presets" role="group" aria-label="Shapes to start from">
    for preset in Preset.all {
      <button
        class="ghost"
        aria-pressed={workshop.design.shape == preset.shape()}
        on.click={workshop.change(design => design.start_from(preset))}
      >
        <svg viewBox="-720 -840 1440 900" aria-hidden="true"><path d={thumbnail(preset)}/></svg>
        {preset.label}
      </button>
    }
  </div>
}

fn thumbnail(preset: Preset) -> Text {
  path_through(Sketch(preset.shape(), 2000).poses.map(pose => Point { ..pose.at, y: -pose.at.y }))
}
