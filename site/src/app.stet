import widgets/tooltips
import ./ui/heading { Heading }
import ./ui/plate { Plate }
import ./ui/printed_key { PrintedKey }
import ./ui/sidebar { Sidebar }

view Page() {
  <div class="desk light">
    <Sidebar/>
    <main class="sheet">
      <Heading/>
      <Plate/>
      <PrintedKey/>
    </main>
    <tooltips.Tooltips/>
  </div>
}
