import ./breeding { Breeding }
import ./dials { Dials }
import ./toolbar { Toolbar }

pub view Sidebar() {
  <aside class="sidebar">
    <header>
      <h1>"Birds of Nowhere"</h1>
      <p>"Describe a place, and see what evolves."</p>
    </header>
    <Dials/>
    <Breeding/>
    <Toolbar/>
  </aside>
}
