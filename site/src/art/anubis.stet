// Anubis, in profile and facing right. He stands on the origin, and is 266 units to his ear tips.
import ../geometry { Bounds, Place, Point, origin, toward }
import ./picture { Piece, disc, fill, line, placed, xy }

pub const bounds = Bounds { left: -56, top: -274, right: 60, bottom: 0 }

// He works most easily with his fingers this far in front of him.
pub const working_distance = 98.0

const neck = Point(2, -207)
const shoulder = Point(25, -182)
const upper_arm_length = 42.0
const forearm_length = 38.0
const wrist_to_fingers = Point(19, -8)
const longest_reach = upper_arm_length + forearm_length - 1

// His fingers are at `grip`, and he looks down by the angle `nod`. If the beam dips out of his
// reach, he steps closer.
pub fn anubis(grip: Point, nod: F64) -> List<Piece> {
  wanted = grip - wrist_to_fingers - shoulder
  step = Point(max(0, wanted.x - max(0, longest_reach.powi(2) - wanted.y.powi(2)).sqrt()), 0)
  placed(figure(grip - step, nod), Place { at: step })
}

fn figure(grip: Point, nod: F64) -> List<Piece> {
  halo
    + legs
    + kilt
    + resting_arm
    + torso
    + steadying_arm(grip)
    + collar()
    + placed(head, Place { at: neck, angle: nod })
    + wig
}

// Fine rings of solid ink make a pale disc.
const halo: List<Piece> = [
  line(:pink, 0.4, List.filled_by(30, i => disc(Point(8, -226), 1.6 * F64(i + 1))).join("")),
]

const legs: List<Piece> = [
  line(:violet, 1.8, "M-14,-134C-27,-122 -30,-96 -33,-56"),
  fill(:violet, "M-33,-59C-37,-52 -36.5,-46 -35,-40C-31,-46 -30,-52 -33,-59z"),
  fill(:violet, """
    M-19,-86C-18,-78 -18,-73 -19,-67C-26,-56 -26,-44 -24,-31C-23,-23 -23,-16 -24,-11
    C-27,-6 -28,-3 -26,0H9C10,-2 7,-3.5 3,-4C-4,-6 -11,-9 -15,-14C-14,-27 -8,-48 -4.5,-61
    C0,-67 1,-76 3,-86z
    """),
  fill(:violet, """
    M6,-86C10,-78 13,-73 14,-66C11,-54 15,-42 20,-30C23,-22 25,-16 25,-11C23,-6 21,-3 23,0H58
    C59,-2 56,-3.5 52,-4C45,-6 38,-9 34,-14C31,-27 30,-48 29,-61C31,-68 29,-76 27,-86z
    """),
  line(:pink_alone, 2.6, "M-23,-18l8,.8M24.6,-17l8,-1.4"),
]

const kilt_edge = "M-13,-138C-20,-127 -22,-114 -22,-102L-23,-82L35,-82C29,-102 20,-122 13,-135z"

const kilt: List<Piece> = [
  fill(:paper, kilt_edge),
  line(:blue, 0.7, """
    M4,-132Q-4,-121 -20,-119M5,-132Q-2,-114 -21.5,-109M6,-132Q0,-107 -22,-99
    M7,-132Q2,-100 -22.5,-89M7,-132Q5,-96 -17,-82M8,-132Q8,-97 -7,-82M8,-132Q11,-99 2,-82
    """),
  fill(:pink_alone, "M8,-134H13C20,-122 29,-102 35,-82H10C13,-98 11,-118 8,-134z"),
  line(:blue, 0.7, "M10,-132L16,-82M11,-132L22,-82M12,-132L28.5,-82"),
  line(:violet, 1.1, kilt_edge),
]

const torso: List<Piece> = [
  fill(:violet, """
    M-8,-204V-196C-15,-192 -22,-191 -28,-189L-21,-168C-18,-156 -12,-149 -13,-136L13,-133
    C13,-146 20,-156 22,-168L27,-189C22,-191 17,-192 12,-196V-204z
    """),
  fill(:pink_alone, "M-19.4,-163C-16,-154 -12,-148 -13,-138L13,-135C14,-146 18,-154 20.8,-163z"),
  line(:blue, 0.8, """
    M-17,-160a3,3 0 0 0 6,0a3,3 0 0 0 6,0a3,3 0 0 0 6,0a3,3 0 0 0 6,0a3,3 0 0 0 6,0a3,3 0 0 0 6,0
    M-14,-155a3,3 0 0 0 6,0a3,3 0 0 0 6,0a3,3 0 0 0 6,0a3,3 0 0 0 6,0a3,3 0 0 0 6,0
    M-11,-150a3,3 0 0 0 6,0a3,3 0 0 0 6,0a3,3 0 0 0 6,0a3,3 0 0 0 6,0
    M-8,-145a3,3 0 0 0 6,0a3,3 0 0 0 6,0a3,3 0 0 0 6,0
    """),
  fill(:blue_alone, "M-13.4,-140L13.4,-137L15.6,-131L-16,-134z"),
  line(:paper, 1.8, "M-10,-136.5h0m5,.5h0m5,.5h0m5,.5h0m5,.5h0"),
]

fn collar() -> List<Piece> {
  center = Point(1, -197)
  band = Place { at: center }
  beads = List.filled_by(17, i => "M{xy(center - toward(F64(i - 8) * 0.152) * 24.4)}h0")
  placed(
    [
      fill(:paper, "M-10,1L-21,5A21.6,21.6 0 0 0 21,5L11,1A11,11 0 0 1 -10,1z"),
      line(:blue_alone, 2.4, "M-12.6,3.6A13.2,13.2 0 0 0 12.8,3.6"),
      line(:pink_alone, 4, "M-17.2,5.6A18.1,18.1 0 0 0 17.2,5.6"),
    ],
    band,
  ) + [line(:paper, 2.4, beads.join(""))]
}

const head: List<Piece> = [
  fill(:blue_alone, "M4,-24C4,-36 8,-48 13,-57C16,-46 16,-33 14,-22z"),
  fill(:violet, """
    M-9,4C-12,-6 -11,-16 -7,-22C-10,-34 -8,-48 -3,-60C3,-50 8,-38 8.5,-26.5C14,-25.5 18,-22 21,-18.6
    C29,-15.5 39,-13.4 46,-12C49,-11 48.6,-7.4 45.6,-6.4C43,-3.4 38,-2.8 32,-2.2
    C24,-1.6 17,.6 11,4L10,8H-8z
    """),
  fill(:pink_alone, "M-1.6,-27C-5,-34 -4.8,-43 -2.6,-51C1.4,-43 4,-35 4,-28z"),
  fill(:paper, "M10,-16.4C12.6,-19.6 17,-19.2 20,-14.8C16.4,-13.4 12.6,-13.8 10,-16.4z"),
  fill(:violet, disc(Point(16, -16.3), 1.9)),
  line(:pink_alone, 0.9, "M10,-16.4L5,-16.8M7,-20.2C11,-22.6 15,-22.4 18,-19.8"),
  line(:paper, 0.6, "M44,-6.6C36,-5.6 28,-6.8 21,-5.4"),
]

const wig: List<Piece> = [
  fill(:blue_alone, """
    M-6,-232C-18,-228 -22,-214 -22.5,-200L-23,-187L-9,-194C-4,-196 0,-192 1,-186L2,-165H14L13,-190
    C12,-200 5,-207 4,-217C3.6,-222 4,-227 5,-231z
    """),
  line(:paper, 0.7, """
    M1,-230C-2,-210 9,-203 9.8,-189L10.8,-170M-2.6,-230C-7,-210 5,-201 6.6,-188L7.6,-170
    M-6,-229.6C-13,-210 2,-200 3.6,-187L4.6,-170M-9.4,-228C-15,-216 -12,-204 -8,-196
    M-12.4,-226C-18,-216 -16,-202 -13.4,-193.4M-16.4,-221C-20,-212 -19.6,-200 -18.6,-191
    """),
  fill(:pink_alone, "M1.8,-169H13.8L14,-164.6H2z"),
]

// Each limb points up from its joint.
const upper_arm: List<Piece> = [
  fill(:violet, "M-7.4,0C-7.6,-14 -6,-30 -4.6,-42H4.6C6.6,-30 7.8,-14 7.4,0z" + disc(origin, 7.4)),
  fill(:pink_alone, "M-7,-18H7.3L6.8,-24H-6.5z"),
  line(:paper, 0.8, "M-6.8,-17.4H7M-6.2,-24.6H6.5"),
]

const forearm: List<Piece> = [
  fill(:violet, "M-4.7,0C-6.4,-10 -4,-26 -3,-38H3C4,-26 6,-10 4.7,0z" + disc(origin, 4.7)),
  fill(:pink_alone, "M-4.2,-28H4.2L3.5,-35H-3.5z"),
  line(:paper, 0.8, "M-3.9,-27.4H3.9"),
]

const open_hand: List<Piece> = [
  fill(:violet, """
    M-3,-1.4C-1,-5 1,-7.4 3.6,-9.6C5,-11.4 6.4,-13.6 8.6,-14.2C10,-13.8 9.6,-12.6 8.8,-11.6
    C7.8,-10 7.2,-8.4 7.4,-7C11.6,-6 16,-6.6 20.4,-8.4C22.6,-8.8 23,-7 21.6,-6
    C17,-2.4 12,-.4 7,.4C4.6,1 3,2 1.6,3z
    """),
] + placed([fill(:violet, disc(origin, 0.8)).named(:hand)], Place { at: wrist_to_fingers })

// His other hand holds the comb.
const resting_arm: List<Piece> = placed(upper_arm, Place { at: Point(-26, -182), angle: 3.36 })
  + placed(forearm, Place { at: Point(-35.1, -141), angle: 3.24 })
  + placed(
    [
      line(:blue_alone, 2.6, "M0,8V20"),
      fill(:blue_alone, "M-9,26C-9,20 -4,18 0,18C4,18 9,20 9,26z"),
      fill(:pink_alone, disc(Point(0, 22.4), 1.9)),
      line(
        :blue_alone,
        1.1,
        "M-8.4,26v11m2.8,0v-11m2.8,0v11m2.8,0v-11m2.8,0v11m2.8,0v-11m2.8,0v11",
      ),
      fill(:violet, "M-3,-1H3C5,3 6.4,6 5.6,11C3,13.4 -2,13.4 -4.6,11.4C-5.6,7 -4.6,3 -3,-1z"),
    ],
    Place { at: Point(-38.8, -103.4), angle: 0.24 },
  )

fn steadying_arm(grip: Point) -> List<Piece> {
  wanted = grip - wrist_to_fingers - shoulder
  span = wanted.length().clamp(10, longest_reach)
  wrist = shoulder + toward(wanted.angle()) * span

  // The law of cosines says how far the elbow hangs below the line from the shoulder to the wrist.
  squares = span.powi(2) + upper_arm_length.powi(2) - forearm_length.powi(2)
  angle = wanted.angle() + (squares / (2 * span * upper_arm_length)).acos()
  elbow = shoulder + toward(angle) * upper_arm_length
  placed(upper_arm, Place { at: shoulder, angle })
    + placed(open_hand, Place { at: wrist })
    + placed(forearm, Place { at: elbow, angle: (wrist - elbow).angle() })
}
