// The sheet that the drawing is on, with its key.
import extra/zoomable { Zoomable }
import ./drawing { Drawing }

pub view DrawingSheet() {
  <section class="drawing-sheet light" aria-label="Drawing">
    <Zoomable label="Pan and zoom the drawing"><Drawing/></Zoomable>
    <footer>
      <ul aria-label="Key">
        <li class="worn">"Worn"</li>
        <li class="comes-off">"Must come off"</li>
        <li class="stays">"Stays on"</li>
        <li class="new-seal">"New seal"</li>
        <li class="cheap">"Cheap now"</li>
      </ul>
    </footer>
  </section>
}
