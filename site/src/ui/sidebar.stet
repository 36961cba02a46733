import widgets/tabs
import ../outing { Mode }
import ./breeding { Breeding }
import ./dials { Dials }
import ./identify { Identify }
import ./toolbar { Toolbar }

pub view Sidebar() {
  <aside class="sidebar">
    <header>
      <h1>"Birds of Nowhere"</h1>
      <p>"Describe a place, and see what evolves."</p>
    </header>
    <tabs.Tabs
      id="tools"
      aria-label="Tools"
      items={Mode.all}
      selected={outing.mode}
      on.select={outing.set_mode(value)}
    >
      view label(mode) { {mode.label} }
    </tabs.Tabs>
    <tabs.Panel id="tools" class="panel">
      match outing.mode {
        :habitat => {
          <Dials/>
          <Breeding/>
          <Toolbar/>
        }
        :identify => <Identify/>
      }
    </tabs.Panel>
  </aside>
}
