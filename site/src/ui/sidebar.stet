// The controls. They're beside the page in a wide window, and in a tray below it in a narrow one.
import icons { Icon }
import widgets/tabs
import ../outing { Mode }
import ./breeding { Breeding }
import ./dials { Dials }
import ./identify { Identify }
import ./toolbar { Toolbar }
import ./world_file { WorldFile }

pub view Sidebar() {
  <aside class="sidebar">
    <header>
      <h1>"Birds of Nowhere"</h1>
      <p>"Describe a place, and see what evolves."</p>
    </header>
    <Tray/>
  </aside>
}

view Tray() {
  var is_folded = false

  <div class="tray" class.folded={@is_folded}>
    <tabs.Tabs
      id="tools"
      class="modes"
      aria-label="Tools"
      items={Mode.all}
      selected={outing.mode}
      on.select={outing.set_mode(value)}
    >
      view label(mode) { {mode.label} }
    </tabs.Tabs>
    <button class="fold ghost" on.click={@is_folded = not @is_folded}>
      if @is_folded { "Show the controls" } else { "Hide" }
      <Icon name={if @is_folded { icons.chevron_up } else { icons.chevron_down }}/>
    </button>
    <tabs.Panel id="tools" class="panel" key={outing.mode.name}>
      match outing.mode {
        :habitat => {
          <Dials/>
          <Breeding/>
          <Toolbar/>
          <WorldFile/>
        }
        :identify => <Identify/>
      }
    </tabs.Panel>
  </div>
}
