// A label in the observer's handwriting, for the controls that aren't on a canvas.
import ./handwriting

pub view Handwritten(text: Str) {
  <svg class="handwritten" viewBox="-2 -21 {handwriting.width(text) + 5.0} 30" aria-hidden="true">
    for i, stroke in handwriting.strokes(text) key i {
      <polyline points={stroke.map(spot => "{spot.x.to_fixed(1)},{spot.y.to_fixed(1)}").join(" ")}/>
    }
  </svg>
  <span class="sr-only">{text}</span>
}
