// Prints a picture in two inks. Each ink is a layer of its own, which is multiplied onto the paper,
// so the two make violet wherever they cross.
import random
import ../art/picture { Ink, Piece, transform }
import ../geometry { Bounds }

const grain_tile = 1000

// Flecks of bare paper, as dots to be stroked. They keep off the tile's edges, which would cut
// them.
fn flecks(seed: u64, count: Int) -> Text {
  var rng = random.new(seed), path = ""
  for _ in 0..count {
    path.add("M{3 + rng.below(grain_tile - 5)},{3 + rng.below(grain_tile - 5)}h0")
  }

  path
}

const fine_flecks = flecks(1, 5000)
const coarse_flecks = flecks(2, 700)

// One tile of the grain, which is `width` by `height`.
pub view GrainPattern(width: F64, height: F64, strength: F64) {
  <pattern
    id="grain"
    width={width}
    height={height}
    patternUnits="userSpaceOnUse"
    viewBox="0 0 {grain_tile} {grain_tile}"
    preserveAspectRatio="none"
  >
    <g stroke="white" stroke-linecap="round" stroke-opacity={strength}>
      <path d={fine_flecks} stroke-width="3"/>
      <path d={coarse_flecks} stroke-width="5"/>
    </g>
  </pattern>
}

pub view Grain(over: Bounds) {
  <rect x={over.left} y={over.top} width={over.width()} height={over.height()} fill="url(#grain)"/>
}

// One ink's share of some pieces.
pub view Pieces(pieces: [Piece], ink: Ink) {
  for i, piece in pieces key i {
    (red, green, blue) = ink.color(piece.paint.tone(ink) else continue)
    <path
      d={piece.path}
      transform={transform(piece.place)}
      fill="rgb({red},{green},{blue})"
      stroke="rgb({red},{green},{blue})"
      fill-opacity={if piece.line_width is none { 1 } else { 0 }}
      stroke-width={piece.line_width else 0}
      data-part={piece.part.name}
    />
  }
}

// The pink is printed `slip` out of register with the blue.
pub view Plate(ink: Ink, slip: F64, children: view()) {
  shift = if ink == :pink { slip } else { 0.0 }

  <g data-ink={ink.name} style.mix-blend-mode="multiply">
    <g transform="translate({shift},{0.6 * shift})" stroke-linecap="round" stroke-linejoin="round">
      children()
    </g>
  </g>
}
