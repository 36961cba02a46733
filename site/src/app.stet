import ./state
import ./ui/plate { Plate }

view Page() {
  <div class="desk light">
    <main class="sheet">
      <h2 class="sheet-title">{state.current.title()}</h2>
      <Plate/>
    </main>
  </div>
}
