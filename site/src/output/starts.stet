// Where each thread starts and stops on the tracing pattern, and the labels that say so.
import ../geometry/point { Point, inch }
import ./ink { Blot, Ink, Spot, are_apart }
import ./pattern { Tiling, is_whole }

// These allow for the sizes in style.css, with a wide font and the white edge round each.
const half_mark = 750
const half_letter = 600
const half_label_height = 1300
const middle_to_baseline = 650

// It's usually right above its start.
const rise = 2650

// The places that are tried for a label's middle, from its start, with the nearest first.
const offsets: List<Spot> = offsets_within(inch)

fn offsets_within(reach: Int) -> List<Spot> {
  (across, down) = (reach / 10, rise / 2)
  var found = List<Spot>()
  for row in -(reach / down)..=reach / down {
    for column in -10..=10 { found.push(Spot { x: column * across, y: row * down }) }
  }

  // A label is wide, so it still reaches its start when it's moved some way to the side.
  found.sorted_by(it => it.x * it.x / 2 + it.y * it.y)
}

pub data Label { key text: Text, room: Blot }

// The middle of its baseline.
pub fn Label.at(self) -> Spot {
  Spot { x: @room.from.x, y: @room.from.y + middle_to_baseline }
}

// The paper under the dot where a thread starts, or the square where it stops.
fn mark_at(point: Point) -> Blot { ink.box(Spot.of(point), half_mark, half_mark) }

pub fn marks_of(threads: [List<Point>]) -> List<Blot> {
  claim every thread in threads {
    result.has(mark_at(thread[0])) and result.has(mark_at(thread[thread.size - 1]))
  }

  var marks = List<Blot>()
  for thread in threads {
    marks.push(mark_at(thread[0]))
    marks.push(mark_at(thread[thread.size - 1]))
  }

  marks
}

// Whether each label has room for its text, is whole on a sheet, and is on no other and no mark.
pub spec fn are_legible(labels: [Label], marks: [Blot], tiling: Tiling) -> Bool {
  every i, label in labels {
    label.room.half_width >= label.text.size * half_letter
      and label.room.half_height >= half_label_height
      and is_whole(label.room, tiling)
      and (every earlier in labels[..i] { are_apart(label.room, earlier.room) })
      and (every mark in marks { are_apart(label.room, mark) })
  }
}

// Inks each thread's marks, and then its label if there's room for one.
pub fn labels_for(threads: [List<Point>], tiling: Tiling, edit inked: Ink) -> List<Label> {
  claim are_legible(result, marks_of(threads), tiling)
  claim every mark in marks_of(threads) { inked.blots.has(mark) }
  claim every label in result { inked.blots.has(label.room) }

  marks = marks_of(threads)
  for mark in marks { inked.add(mark) }

  var labels = List<Label>()
  for i, thread in threads {
    text = if threads.size == 1 { "Start" } else { "Start {i + 1}" }
    room = room_near(thread[0], text.size * half_letter, tiling, inked) else continue
    inked.add(room)
    labels.push(Label { text, room })
  }

  labels
}

fn room_near(start: Point, half_width: Int, tiling: Tiling, inked: Ink) -> Blot? {
  claim if result is some(room) {
    (room.half_width, room.half_height) == (half_width, half_label_height)
      and is_whole(room, tiling)
      and every blot in inked.blots { are_apart(room, blot) }
  }

  for offset in offsets {
    middle = Spot { x: start.x + offset.x, y: start.y + offset.y }
    room = ink.box(middle, half_width, half_label_height)
    if tiling.has_whole(room) and inked.has_room_for(room) { return room }
  }

  none
}
