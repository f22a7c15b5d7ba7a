// The sheet that the drawing is on, with its key.
import extra/zoomable { Zoomable }
import ../figures { euros }
import ../parts { Part }
import ../preview
import ../repairs { repair_of }
import ../shop
import ../suggestions { compare }
import ./drawing { Drawing }
import ./picking

pub view DrawingSheet() {
  var is_assembled = false

  // If the last sheet went while the pointer was on a part, that part never heard it leave.
  task forget_old_preview { preview.clear() }

  <section class="drawing-sheet light" aria-label="Drawing">
    <Zoomable
      label="Pan and zoom the drawing"
      on.pointerdown={picking.press(event)}
      on.pointerup={picking.lift(event)}
      on.pointercancel={picking.cancel(event)}
    >
      <Drawing is_assembled={@is_assembled}/>
    </Zoomable>
    if shop.is_draft and preview.part is some(part) { <Caption part={part}/> }
    <footer>
      <ul aria-label="Key">
        <li class="worn">"Worn"</li>
        <li class="comes-off">"Must come off"</li>
        <li class="stays">"Stays on"</li>
        <li class="new-seal">"New seal"</li>
        if shop.is_draft { <li class="cheap">"Cheap now"</li> }
      </ul>
      <label><input type="checkbox" role="switch" checked={edit @is_assembled}/>"Assembled"</label>
    </footer>
  </section>
}

view Caption(part: Part) {
  <p class="caption">
    <strong>{repair_of(part).title}</strong>
    if shop.agreed_job.worn.has(part) {
      <span>"Click to leave it out"</span>
    } else {
      <span>"Adds {euros(compare(shop.agreed_job, [part], shop.tariff).now)} to the total"</span>
    }
  </p>
}
