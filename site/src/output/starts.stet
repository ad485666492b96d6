// Where each thread starts and stops on the tracing pattern, and the labels that say so.
import ../geometry/point { Point, inch }
import ./ink { Blot, Ink, Spot }
import ./pattern { Tiling }

// These allow for the sizes in style.css, with a wide font and the white edge round each.
const half_mark = 750
const half_letter = 600
const half_label_height = 1300
const middle_to_baseline = 650

// It's usually right above its start.
const rise = 2650

// The places that are tried for a label's middle, from its start, with the nearest first.
const offsets: List<Spot> = offsets_within(inch)

fn offsets_within(reach: Int) -> List<Spot> {
  (across, down) = (reach / 10, rise / 2)
  var found = List<Spot>()
  for row in -(reach / down)..=reach / down {
    for column in -10..=10 { found.push(Spot { x: column * across, y: row * down }) }
  }

  // A label is wide, so it still reaches its start when it's moved some way to the side.
  found.sorted_by(it => it.x * it.x / 2 + it.y * it.y)
}

// `at` is the middle of its baseline.
pub data Label { key text: Text, at: Spot }

// Inks each thread's marks, and then its label if there's room for one.
pub fn labels_for(threads: [List<Point>], tiling: Tiling, edit inked: Ink) -> List<Label> {
  for thread in threads {
    for end in [thread[0], thread[thread.size - 1]] {
      inked.add(ink.box(Spot.of(end), half_mark, half_mark))
    }
  }

  var labels = List<Label>()
  for i, thread in threads {
    text = if threads.size == 1 { "Start" } else { "Start {i + 1}" }
    room = room_near(thread[0], text.size * half_letter, tiling, inked) else continue
    inked.add(room)
    labels.push(Label { text, at: Spot { x: room.from.x, y: room.from.y + middle_to_baseline } })
  }

  labels
}

fn room_near(start: Point, half_width: Int, tiling: Tiling, inked: Ink) -> Blot? {
  for offset in offsets {
    middle = Spot { x: start.x + offset.x, y: start.y + offset.y }
    room = ink.box(middle, half_width, half_label_height)
    if tiling.has_whole(room) and inked.has_room_for(room) { return room }
  }

  none
}
