// A numbered arrow on the tracing pattern, and where its parts go beside a stitch.
import ../geometry/lengths { is_short }
import ../geometry/point { Point, between, distance, is_part_way }
import ../rules/plan { Step }
import ./ink { Blot, Spot, are_apart }

// These allow for the sizes in style.css, with a wide font.
const half_digit = 385
const half_number_height = 700
const half_arrow_pen = 65

const half_shaft = 900
const barb_ahead = 300

// How far each part is to the side of the stitch.
const tie_aside = 400
const shaft_aside = 700
const barb_aside = 1100
const number_aside = 1200

// A stitch that's shorter than this has doubled back, and shows no direction.
const shortest_followed = 150

// It's `part` along the stitch that a plan's `step` makes.
pub data Place { step: Size, part: Size }

pub type Side = right | left

pub data Arrow { tail: Spot, tip: Spot, barb: Spot }

pub fn Arrow.shaft(self) -> Blot { ink.line(@tail, @tip, half_arrow_pen) }
pub fn Arrow.head(self) -> Blot { ink.line(@tip, @barb, half_arrow_pen) }

// `tie` isn't printed. It runs from just off the stitch to the number, and nothing may cross it, or
// the sign would seem to belong to another line.
pub data Sign { place: Place, arrow: Arrow, number: Blot, tie: Blot }

pub fn Place.is_before(self, other: Place) -> Bool { (@step, @part) < (other.step, other.part) }

// Whether the arrow is right beside its place on a stitch, and points the way that it's sewn.
pub spec fn follows_stitch(sign: Sign, steps: [Step]) -> Bool {
  (place, tail, tip) = (sign.place, sign.arrow.tail, sign.arrow.tip)
  if not (1 <= place.step < steps.size) or steps[place.step].move is :jump { return false }
  (from, to) = (steps[place.step - 1].to, steps[place.step].to)
  (dx, dy, x, y) = (to.x - from.x, to.y - from.y, tip.x - tail.x, tip.y - tail.y)
  place.part <= distance(from, to)
    and x * dx + y * dy > 0
    and (x * dy - y * dx).abs() <= 2 * (dx.abs() + dy.abs())
    and any foot: Point {
      is_part_way(foot, from, to, place.part, distance(from, to))
        and (tail.x + tip.x - 2 * foot.x).abs() <= 2 * shaft_aside
        and (tail.y + tip.y - 2 * foot.y).abs() <= 2 * shaft_aside
    }
}

// Whether no part of it that's printed is on the blot.
pub spec fn is_off(sign: Sign, blot: Blot) -> Bool {
  are_apart(sign.number, blot)
    and are_apart(sign.arrow.shaft(), blot)
    and are_apart(sign.arrow.head(), blot)
}

// Whether it has room for the number's digits, which is next to its arrow and not on it.
pub spec fn is_numbered(sign: Sign, number: Int) -> Bool {
  (room, tail, tip) = (sign.number, sign.arrow.tail, sign.arrow.tip)
  reach = room.half_width + room.half_height + number_aside + shaft_aside
  room.from == room.to
    and room.half_width >= "{number}".size * half_digit
    and room.half_height >= half_number_height
    and are_apart(room, sign.arrow.shaft())
    and are_apart(room, sign.arrow.head())
    and (tail.x + tip.x - 2 * room.from.x).abs() <= 2 * reach
    and (tail.y + tip.y - 2 * room.from.y).abs() <= 2 * reach
}

// Returns none if there's no stitch there to follow.
pub fn sign_at(steps: [Step], place: Place, side: Side, number: Int) -> Sign? {
  require 1 <= place.step < steps.size
  claim if result is some(sign) { sign.place == place and follows_stitch(sign, steps) }
  claim if result is some(sign) { is_numbered(sign, number) }

  (from, to) = (steps[place.step - 1].to, steps[place.step].to)
  length = distance(from, to)
  if steps[place.step].move is :jump or length < shortest_followed { return none }
  hole = between(from, to, place.part, length)
  foot = Spot.of(hole)
  ahead = Heading { x: to.x - from.x, y: to.y - from.y, length }
  aside = match side {
    :right => Heading { x: -ahead.y, y: ahead.x, length }
    :left => Heading { x: ahead.y, y: -ahead.x, length }
  }

  // Text is upright, so how far it sticks out toward the stitch depends on the stitch's slope.
  half_width = "{number}".size * half_digit
  overhang = (half_width * aside.x.abs() + half_number_height * aside.y.abs()) / length
  (shaft, middle) = (aside.go(foot, shaft_aside), aside.go(foot, number_aside + overhang))
  proof shaft_is_parallel(ahead.x, ahead.y, length)
  proof share_is_within(aside.x, length, shaft_aside)
  proof share_is_within(aside.y, length, shaft_aside)
  proof overhang_is_within(aside.x, aside.y, length, half_width)
  proof share_is_within(aside.x, length, number_aside + overhang)
  proof share_is_within(aside.y, length, number_aside + overhang)
  sign = Sign {
    place,
    arrow: Arrow {
      tail: ahead.go(shaft, -half_shaft),
      tip: ahead.go(shaft, half_shaft),
      barb: ahead.go(aside.go(foot, barb_aside), barb_ahead),
    },
    number: ink.box(middle, half_width, half_number_height),
    tie: ink.line(aside.go(foot, tie_aside), middle, 0),
  }

  is_clear =
    sign.number.is_clear_of(sign.arrow.shaft()) and sign.number.is_clear_of(sign.arrow.head())
  if is_clear { sign } else { none }
}

proof fn shaft_is_parallel(dx: Int, dy: Int, length: Int) {
  require length >= shortest_followed and not is_short(dx, dy, length - 1)

  spec (x, y) = (dx * half_shaft / length, dy * half_shaft / length)
  claim x * dx + y * dy > 0 and (x * dy - y * dx).abs() <= dx.abs() + dy.abs()
  claim dx * -half_shaft / length == -x and dy * -half_shaft / length == -y

  (lost_x, lost_y) = (dx * half_shaft - x * length, dy * half_shaft - y * length)

  // It's only out of line by what's lost in rounding.
  prove (x * dy - y * dx) * length == lost_y * dx - lost_x * dy
  lengths.product_is_within(lost_x, length, dy)
  lengths.product_is_within(lost_y, length, dx)
}

proof fn share_is_within(x: Int, length: Int, way: Int) {
  require length > 0 and x * x <= length * length and way >= 0
  claim (x * way / length).abs() <= way

  prove x.abs() <= length
}

proof fn overhang_is_within(x: Int, y: Int, length: Int, half_width: Int) {
  require length > 0 and is_short(x, y, length) and half_width >= 0
  claim 0
    <= (half_width * x.abs() + half_number_height * y.abs()) / length
    <= half_width + half_number_height
}

data Heading { x: Int, y: Int, length: Int }

fn Heading.go(self, from: Spot, way: Int) -> Spot {
  Spot { x: from.x + @x * way / @length, y: from.y + @y * way / @length }
}

// All the paper that it needs.
pub fn Sign.blots(self) -> List<Blot> { [@number, @tie, @arrow.shaft(), @arrow.head()] }

// The `d` of the signs' arrows.
pub fn arrows(signs: [Sign]) -> Text {
  signs
    .map(sign => {
      (tail, tip, barb) = (sign.arrow.tail, sign.arrow.tip, sign.arrow.barb)
      "M{tail.x} {tail.y}L{tip.x} {tip.y}L{barb.x} {barb.y}"
    })
    .join("")
}
