// The panel of settings beside the picture.
import widgets/tabs
import ../workshop
import ./growing_settings { CoverSettings, RackSettings }
import ./hoop_settings { PipeSettings, ShapeSettings }

table Topic | label: Str {
  hoop      | "Hoop"
  growing   | "Racks and cover"
}

pub view Settings() {
  var topic = Topic.hoop

  <aside class="settings" aria-label="Settings">
    <tabs.Tabs
      id="topics"
      aria-label="Settings"
      items={Topic.all}
      selected={@topic}
      on.select={@topic = value}
    >
      view label(tab) { {tab.label} }
    </tabs.Tabs>
    <tabs.Panel id="topics">
      match @topic {
        :hoop => {
          <PipeSettings/>
          <ShapeSettings/>
        }
        :growing => {
          <RackSettings/>
          <CoverSettings/>
        }
      }
    </tabs.Panel>
    <Key/>
  </aside>
}

view Key() {
  <ul class="key" aria-label="Key to the picture">
    <li class="sketch-key">"Your sketch"</li>
    <li class="pipe-key">"The bent pipe"</li>
    <li class="margin-key">"Margin"</li>
    <li class="aisle-key">"Aisle"</li>
    if workshop.design.bought_length is not none { <li class="joint-key">"Joint and sleeve"</li> }
  </ul>
}
