// What makes the drawings look as if they were done in crayon.
import random

// Draw this once. Styles then use `filter: url(#wax)` for coloring in, and `url(#wobble)` for
// figures.
pub view CrayonFilters() {
  <svg width="0" height="0" aria-hidden="true" style.position="absolute">
    <filter id="wax">
      <feTurbulence type="fractalNoise" baseFrequency="0.55 0.8" numOctaves="2" result="grain"/>
      <feColorMatrix values="0 0 0 0 0  0 0 0 0 0  0 0 0 0 0  3.6 0 0 0 -1" result="tooth"/>
      <feDisplacementMap in="SourceGraphic" in2="grain" scale="5" xChannelSelector="G"/>
      <feComposite in2="tooth" operator="in"/>
    </filter>
    <filter id="wobble">
      <feTurbulence type="fractalNoise" baseFrequency="0.6" result="grain"/>
      <feColorMatrix values="0 0 0 0 0  0 0 0 0 0  0 0 0 0 0  2.4 0 0 0 -0.05" result="tooth"/>
      <feDisplacementMap in="SourceGraphic" in2="grain" scale="2" xChannelSelector="G"/>
      <feComposite in2="tooth" operator="in"/>
    </filter>
  </svg>
}

// The path of a crayon that's rubbed up and down at a slant, all the way across a band.
pub fn scribble(width: F64, top: F64, bottom: F64, spacing: F64, seed: Int) -> Text {
  var rng = random.new(seed)
  height = bottom - top
  slant = height * 1.3
  var path = "M{-slant} {bottom}", x = -slant
  while x < width {
    for (lean, edge) in [(slant, top), (0.0, bottom)] {
      x += spacing * (0.2 + 0.6 * rng.float())
      overshoot = height * 0.3 * (rng.float() - 0.5)
      path.add(" Q{(x + slant * 0.42).round()} {(top + height * 0.45).round()}")
      path.add(" {(x + lean - overshoot * 1.3).round()} {(edge + overshoot).round()}")
    }
  }

  path
}
