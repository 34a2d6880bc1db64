// The panel of settings beside the picture.
import ./hoop_settings { PipeSettings, ShapeSettings }

pub view Settings() {
  <aside class="settings" aria-label="Settings">
    <PipeSettings/>
    <ShapeSettings/>
  </aside>
}
