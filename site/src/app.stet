import widgets/tabs
import widgets/tooltips
import ./state
import ./ui/family_tree { FamilyTree }
import ./ui/heading { Heading }
import ./ui/notice { Notice }
import ./ui/places { Places }
import ./ui/plate { Plate }
import ./ui/printed_key { PrintedKey }
import ./ui/sidebar { Sidebar }
import ./ui/species { SpeciesDialog }

view Page() {
  <div class="desk light">
    <Notice/>
    <Sidebar/>
    <main>
      <Places/>
      <tabs.Panel id="places" class="sheet" tabindex="-1">
        <Heading/>
        <Plate/>
        <PrintedKey/>
        <FamilyTree/>
      </tabs.Panel>
    </main>
    <SpeciesDialog/>
    <tooltips.Tooltips/>
  </div>
}
