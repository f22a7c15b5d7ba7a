// The exploded drawing.
import ./isometric { Shape }
import ./layout { Piece, Place, base_shapes, base_shift, leaders, pieces }

pub view Drawing() {
  <svg viewBox="-490 -475 970 875" role="group" aria-label="Exploded drawing of the machine">
    for index, (from, to) in leaders key index {
      <line x1={from.0} y1={from.1} x2={to.0} y2={to.1}/>
    }
    <Shifted shapes={base_shapes} shift={base_shift}/>
    for piece in pieces { <DrawnPart piece={piece}/> }
  </svg>
}

view DrawnPart(piece: Piece) {
  <g class="part">
    <Shifted shapes={piece.shapes} shift={piece.shift}/>
    <text class="name" x={piece.label.0} y={piece.label.1}>{piece.part.label}</text>
  </g>
}

view Shifted(shapes: [Shape], shift: Place) {
  <g class="shifted" style.translate="{shift.0}px {shift.1}px">
    for index, shape in shapes key index {
      <path
        class="{shape.material.name} {shape.paint.name}"
        d={shape.path}
        stroke-width={shape.stroke_width}
      />
    }
  </g>
}
