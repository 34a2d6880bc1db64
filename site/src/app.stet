// Greenhouse Hoop Bender. The rules are in rules/, and the design that they work on is in
// workshop.stet.
import ./figures { Figures }
import ./presets { Presets }
import ./scene/scene { Scene }
import ./settings/settings { Settings }
import ./sheet/sheet { Sheet }
import ./workshop

view Page() {
  <div class="page" on.keydown.escape={workshop.drop_draft()}>
    <header class="masthead">
      <img src="/icon.svg" alt="" width="40" height="40"/>
      <hgroup>
        <h1>"Greenhouse Hoop Bender"</h1>
        <p>"Pull a hoop into shape. The pipe stays the same length."</p>
      </hgroup>
    </header>
    <main>
      <div class="workspace">
        <div class="bench">
          <div class="toolbar"><Presets/></div>
          <Scene/>
          <Figures/>
        </div>
        <Settings/>
      </div>
      if workshop.shelter is some(shelter) { <Sheet shelter={shelter} design={workshop.design}/> }
    </main>
  </div>
}
