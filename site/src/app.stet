import widgets/tooltips
import ./state
import ./ui/plate { Plate }
import ./ui/printed_key { PrintedKey }
import ./ui/sidebar { Sidebar }

view Page() {
  <div class="desk light">
    <Sidebar/>
    <main class="sheet">
      <h2 class="sheet-title">{state.current.title()}</h2>
      <Plate/>
      <PrintedKey/>
    </main>
    <tooltips.Tooltips/>
  </div>
}
