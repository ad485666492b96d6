// The outline of each kind of shape in an SVG file.
import html { Tag }
import math { tau }
import vectors { vec2 }
import ../geometry/outline { Figure, bulge_of_arc, ellipse }
import ../geometry/vector { Vector }
import ./path_data { read_figure }
import ./viewport { Frame, length, pair }

// Percentages are of `room`. As in a browser, a shape with no width or height isn't drawn.
pub fn figure_of(tag: Tag, room: Vector) -> Figure {
  match tag.name {
    "path" => read_figure(tag.get("d") else "")
    "polyline" => read_figure("M{tag.get("points") else ""}")
    "polygon" => read_figure("M{tag.get("points") else ""}z")
    "line" => Figure { outlines: [[pair(tag, "x1", "y1", room), pair(tag, "x2", "y2", room)]] }
    "circle" => {
      radius = length(tag, "r", room.length() / 2.0.sqrt()) else 0.0
      oval(pair(tag, "cx", "cy", room), vec2(radius, radius))
    }
    "ellipse" => oval(pair(tag, "cx", "cy", room), radii_of(tag, room))
    "rect" => rectangle(frame_of(tag, room), radii_of(tag, room))
    else => Figure {}
  }
}

fn frame_of(tag: Tag, room: Vector) -> Frame {
  Frame { corner: pair(tag, "x", "y", room), size: pair(tag, "width", "height", room) }
}

// A curve that's given one radius is round.
fn radii_of(tag: Tag, room: Vector) -> Vector {
  (x, y) = (length(tag, "rx", room.x), length(tag, "ry", room.y))
  vec2(x else y else 0.0, y else x else 0.0).max(Vector.zero())
}

fn oval(center: Vector, radii: Vector) -> Figure {
  if not (radii.x > 0.0 and radii.y > 0.0) { return Figure {} }
  Figure { outlines: [ellipse(center, radii)], bulge: bulge_of_arc(radii, tau) }
}

fn rectangle(frame: Frame, radii: Vector) -> Figure {
  if frame.is_empty() { return Figure {} }
  (rx, ry) = (min(radii.x, frame.size.x / 2.0), min(radii.y, frame.size.y / 2.0))
  (across, down, corner) = (frame.size.x - 2.0 * rx, frame.size.y - 2.0 * ry, "a{rx} {ry} 0 0 1")
  top_and_right = "h{across} {corner} {rx} {ry} v{down} {corner} {-rx} {ry}"
  bottom_and_left = "h{-across} {corner} {-rx} {-ry} v{-down} {corner} {rx} {-ry}"
  read_figure("M{frame.corner.x + rx} {frame.corner.y} {top_and_right} {bottom_and_left}")
}
