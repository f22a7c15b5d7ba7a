// The exploded drawing, colored by what the job does to each part.
import ../figures { euros }
import ../parts { Part }
import ../preview
import ../seals { Seal }
import ../shop
import ./isometric { Shape }
import ./layout { Piece, Place, base_shapes, base_shift, leaders, pieces, place_of }
import ./picking

// Until something is picked, every part shows its own metal.
type Look = natural | worn | comes_off | would_come_off | stays

fn look_of(part: Part) -> Look {
  if shop.agreed_job.worn.has(part) { return :worn }
  if shop.agreed_estimate.work.removals.has(part) { return :comes_off }
  if preview.removals.has(part) { return :would_come_off }
  if shop.agreed_job.worn.is_empty() { :natural } else { :stays }
}

pub view Drawing(is_assembled: Bool) {
  var is_new_job = shop.agreed_job.worn.is_empty()

  <svg
    class.arriving={@is_new_job}
    class.assembled={is_assembled}
    viewBox="-490 -475 970 875"
    role="group"
    aria-label="Exploded drawing of the machine"
  >
    for index, (from, to) in leaders key index {
      <line x1={from.0} y1={from.1} x2={to.0} y2={to.1}/>
    }
    <g class.stays={not shop.agreed_job.worn.is_empty()}>
      <Shifted shapes={base_shapes} shift={base_shift}/>
    </g>
    for piece in pieces { <DrawnPart piece={piece}/> }
    for seal in Seal.all {
      if shop.agreed_estimate.work.items.has(:seal(seal)) { <DrawnSeal seal={seal}/> }
    }
  </svg>
}

view DrawnPart(piece: Piece) {
  live look = look_of(piece.part)

  fn click(event: PointerEvent) {
    picking.click(piece.part, event)
    preview.end(piece.part)
  }

  fn press_key(event: KeyEvent) {
    if event.repeat { return }
    shop.toggle(piece.part)
    preview.end(piece.part)
  }

  <g
    class="part {@look.name}"
    role="button"
    tabindex={if shop.is_draft { 0 } else { -1 }}
    aria-disabled={not shop.is_draft}
    aria-label={piece.part.label}
    aria-pressed={@look == :worn}
    on.pointerenter={preview.start(piece.part)}
    on.pointerleave={preview.end(piece.part)}
    on.focus={preview.start(piece.part)}
    on.blur={preview.end(piece.part)}
    on.click={click(event)}
    on.keydown.enter={press_key(event)}
    on.keydown.space.prevent={press_key(event)}
  >
    <Shifted shapes={piece.shapes} shift={piece.shift}/>
    <text class="name" x={piece.label.0} y={piece.label.1}>{piece.part.label}</text>
    if shop.suggestions.first_where(it => it.part == piece.part) is some(suggestion) {
      <PriceTag cents={suggestion.price.now} under={piece.label}/>
    }
  </g>
}

view PriceTag(cents: Int, under: Place) {
  <g class="tag" transform="translate({under.0} {under.1})">
    <rect x="-33" y="5" width="66" height="19" rx="9.5"/>
    <text y="19">"+{euros(cents)}"</text>
  </g>
}

view Shifted(shapes: [Shape], shift: Place) {
  <g class="shifted" style.translate="{shift.0}px {shift.1}px">
    // This wide, clear edge makes a thin pipe easy to click.
    <path class="halo" d={shapes.map(shape => shape.path).join(" ")}/>
    for index, shape in shapes key index {
      <path
        class="{shape.material.name} {shape.paint.name}"
        d={shape.path}
        stroke-width={shape.stroke_width}
      />
    }
  </g>
}

view DrawnSeal(seal: Seal) {
  (x, y) = place_of(seal)

  <circle
    class="seal"
    cx={x}
    cy={y}
    r="6"
    role="img"
    aria-label={seal.label}
    data-tip={seal.label}
  />
}
