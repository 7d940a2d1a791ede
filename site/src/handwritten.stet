// Text in the observer's handwriting, for whatever isn't on a canvas.
import ./handwriting

pub view Handwritten(text: Str) {
  <Strokes text={text}/>
  <span class="sr-only">{text}</span>
}

// The same, for writing that may have to go on to another line.
pub view HandwrittenWords(text: Str) {
  <span class="words">
    for i, word in text.split(' ').list() key i { <Strokes text={word}/> }
    <span class="sr-only">{text}</span>
  </span>
}

view Strokes(text: Str) {
  <svg class="handwritten" viewBox="-2 -21 {handwriting.width(text) + 5.0} 30" aria-hidden="true">
    for i, stroke in handwriting.strokes(text) key i {
      <polyline points={stroke.map(spot => "{spot.x.to_fixed(1)},{spot.y.to_fixed(1)}").join(" ")}/>
    }
  </svg>
}
