// Prints a moving picture in two inks. Each ink is a layer that's multiplied onto the paper, so the
// two make violet wherever they cross.
import ../art/grain { flecks, grain_tile }
import ../art/picture { Ink, Layers, transform }
import ../geometry { Bounds }

// Each plate is an <svg> of its own, since a browser blurs a layer that's blended inside one.
pub view Plate(ink: Ink, layers: Layers, frame: Bounds) {
  live seen = frame.moved(ink.slip * -0.55)

  <svg
    class="plate"
    data-ink={ink.name}
    viewBox="{@seen.left} {@seen.top} {@seen.width()} {@seen.height()}"
    aria-hidden="true"
  >
    for i, piece in layers.fittings + layers.loads key i {
      color = ink.color.toned(piece.paint.tone(ink) else continue)
      <path
        d={piece.path}
        transform={transform(piece.place)}
        fill="rgb({color.red},{color.green},{color.blue})"
        stroke="rgb({color.red},{color.green},{color.blue})"
        fill-opacity={if piece.line_width is none { 1 } else { 0 }}
        stroke-width={piece.line_width else 0}
        data-part={piece.part.name}
      />
    }
    <rect x={@seen.left} y={@seen.top} width="100%" height="100%" fill="url(#grain)"/>
  </svg>
}

// The plates need this to be drawn once, in any <svg>.
pub view GrainPattern() {
  <pattern
    id="grain"
    width="100"
    height="100"
    patternUnits="userSpaceOnUse"
    viewBox="0 0 {grain_tile} {grain_tile}"
  >
    <g stroke="white" stroke-linecap="round" stroke-opacity="0.7">
      for dots in flecks { <path d={dots.path} stroke-width={dots.width}/> }
    </g>
  </pattern>
}
