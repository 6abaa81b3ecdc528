// The main screen: the flow of entries, every page at a glance, and one page up close.
import ./flow { Flow }
import ./open_page { OpenPage }
import ./shelf { Shelf }

pub view Books() {
  <Flow/>
  <div class="spread">
    <Shelf/>
    <OpenPage/>
  </div>
}
