// Reads the `d` attribute of an SVG path. As a browser does, it keeps all that comes before a
// mistake.
import math { tau }
import vectors { vec2 }
import ../geometry/outline { Figure, Outline, arc, bulge_of_arc, turn_of }
import ../geometry/vector { Vector }

const parts_to_a_curve = 32
const separators = ascii_set(" ,\t\r\n")
const digits = ascii_set("0123456789")

type Reader { text: [u8], at: Size = 0 }

fn Reader.peek(edit self) -> u8? {
  @at = @text.skip(@at, separators)
  @text.get(@at)
}

// A number needs no separator before it, as in "1.5.5-2", which is three.
fn Reader.number(edit self) -> F64? {
  _ = try @peek()
  var end = @after_digits(@at)
  if @text.get(end) == '.' { end = @text.skip(end + 1, digits) }
  if @text.get(end) is some('e' | 'E') and @after_digits(end + 1) > end + 1 {
    end = @after_digits(end + 1)
  }

  value = try @text[@at..end].utf8()?.to_float()
  @at = end
  value
}

fn Reader.after_digits(self, start: Size) -> Size {
  @text.skip(if @text.get(start) is some('+' | '-') { start + 1 } else { start }, digits)
}

fn Reader.pair(edit self) -> Vector? { vec2(try @number(), try @number()) }

fn Reader.flag(edit self) -> Bool? {
  digit = try @peek()
  if digit is not ('0' | '1') { return none }
  @at += 1
  digit == '1'
}

// The numbers that a text begins with, as in a polygon's `points`. A unit after one ends the list.
pub fn numbers_in(text: Str) -> List<F64> {
  var reader = Reader { text: text.bytes }, numbers = List<F64>()
  while reader.number() is some(number) { numbers.push(number) }
  numbers
}

// The last control point of the curve before, which a smooth curve of the same kind mirrors.
type Control = nothing | cubic(Vector) | quadratic(Vector)

type Pen {
  outlines: List<Outline> = [],
  at: Vector = Vector.zero(),
  control: Control = :nothing,
  bulge: F64 = 0.0,
}

pub fn read_path(data: Str) -> List<Outline> { read_figure(data).outlines }

pub fn read_figure(data: Str) -> Figure {
  var reader = Reader { text: data.bytes }, pen = Pen {}, command: u8 = ' '
  while reader.peek() is some(next) {
    if next is 'a'..='z' | 'A'..='Z' {
      command = next
      reader.at += 1
    } else if command is 'z' | 'Z' {
      break
    }

    if pen.outlines.is_empty() and command is not ('m' | 'M') { break }
    pen.control = pen.obey(command, edit reader) else break

    // More numbers after a move are lines.
    if command == 'M' { command = 'L' }
    if command == 'm' { command = 'l' }
  }

  Figure { outlines: pen.outlines.filter(outline => outline.size >= 2), bulge: pen.bulge }
}

// Returns none if the command or its numbers can't be read.
fn Pen.obey(edit self, command: u8, edit reader: Reader) -> Control? {
  origin = if command is 'a'..='z' { @at } else { Vector.zero() }
  match command {
    'M' | 'm' => @move_to(origin + try reader.pair())
    'L' | 'l' => @line_to(origin + try reader.pair())
    'H' | 'h' => @line_to(vec2(origin.x + try reader.number(), @at.y))
    'V' | 'v' => @line_to(vec2(@at.x, origin.y + try reader.number()))
    'Z' | 'z' => @close()
    'A' | 'a' => {
      (radii, degrees) = (try reader.pair(), try reader.number())
      (is_large, is_clockwise) = (try reader.flag(), try reader.flag())
      @arc_to(origin + try reader.pair(), radii.abs(), degrees, is_large, is_clockwise)
    }
    else => return @obey_curve(command, origin, edit reader)
  }

  Control.nothing
}

fn Pen.obey_curve(edit self, command: u8, origin: Vector, edit reader: Reader) -> Control? {
  first = match (command, @control) {
    ('C' | 'c' | 'Q' | 'q', _) => origin + try reader.pair()
    ('S' | 's', :cubic(last)) | ('T' | 't', :quadratic(last)) => @at * 2.0 - last
    ('S' | 's' | 'T' | 't', _) => @at
    else => return none
  }

  if command is 'C' | 'c' | 'S' | 's' {
    second = origin + try reader.pair()
    @curve_to(first, second, origin + try reader.pair())
    return Control.cubic(second)
  }

  end = origin + try reader.pair()
  @curve_to(@at.mix(first, 2.0 / 3.0), end.mix(first, 2.0 / 3.0), end)
  Control.quadratic(first)
}

fn Pen.move_to(edit self, point: Vector) {
  @outlines.push([point])
  @at = point
}

fn Pen.line_to(edit self, point: Vector) {
  @outlines[@outlines.size - 1].push(point)
  @at = point
}

fn Pen.close(edit self) {
  start = copy @outlines[@outlines.size - 1][0]
  @line_to(start)
  @move_to(start)
}

fn Pen.curve_to(edit self, first: Vector, second: Vector, end: Vector) {
  start = copy @at

  // It bends most at an end, by 6 times this, and a part bulges by an eighth of its own bend.
  bend = max((start - first * 2.0 + second).length(), (first - second * 2.0 + end).length())
  @bulge = max(@bulge, bend * 6.0 / 8.0 / F64(parts_to_a_curve * parts_to_a_curve))
  for i in 1..parts_to_a_curve {
    t = F64(i) / F64(parts_to_a_curve)
    (a, b, c) = (start.mix(first, t), first.mix(second, t), second.mix(end, t))
    @line_to(a.mix(b, t).mix(b.mix(c, t), t))
  }

  @line_to(end)
}

// The arc is worked out in a space where its ellipse is a circle of radius 1.
fn Pen.arc_to(
  edit self,
  end: Vector,
  radii: Vector,
  degrees: F64,
  is_large: Bool,
  is_clockwise: Bool,
) {
  if radii.x == 0.0 or radii.y == 0.0 or end == @at { return @line_to(end) }
  tilt = degrees.to_radians()
  half_chord = ((end - @at) / 2.0).rotate(turn_of(-tilt)) / radii

  // Radii that are too small to reach the end are enlarged until they do.
  growth = max(half_chord.length(), 1.0)
  half = half_chord / growth
  rise = max(1.0 / half.length_squared() - 1.0, 0.0).sqrt()
  to_center = half.perpendicular() * if is_large == is_clockwise { -rise } else { rise }
  (first, last) = (-half - to_center, half - to_center)
  clockwise = first.cross(last).atan2(first.dot(last)).floor_mod(tau)
  sweep = if is_clockwise { clockwise } else { clockwise - tau }
  points = arc(radii * growth, first.y.atan2(first.x), sweep)
  @bulge = max(@bulge, bulge_of_arc(radii * growth, sweep))
  start = copy @at
  for point in points[1..points.size - 1] {
    @line_to(start + (point - points[0]).rotate(turn_of(tilt)))
  }

  @line_to(end)
}
