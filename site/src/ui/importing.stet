// Line art that's pasted, dropped or opened. It replaces the drawing, as a step that can be undone.
import browser
import widgets/toasts
import ../geometry/outline { Outline }
import ../picture/picture { Picture }
import ../picture/shades { Shades }
import ../picture/tracing { trace_picture }
import ../sheet/sketch { Sketch, centered_on_sheet, strokes_of }
import ../state/studio
import ../svg/svg { read_svg }

const largest_svg = 5_000_000

// A picture is traced at this many pixels along its longer side, and searched for faint lines at up
// to four times as many.
const tracing_size = 900
const searching_size = 4 * tracing_size

table Problem  | message: Str {
  not_line_art | "That isn't line art. Paste or open a picture, or an SVG file or its text."
  no_lines     | "No lines were found in that. Dark lines on a plain background work best."
  too_detailed | "That has too much detail to quilt. Try a simpler drawing."
}

// Returns whether the text could be used.
pub fn paste_text(text: Str) -> Bool {
  use_svg(text) catch Problem(problem) {
    toasts.show(problem.message, kind: :error)
    return false
  }

  true
}

pub action open_file(file: File) {
  restart if running

  await read_file(file) catch Problem(problem) { toasts.show(problem.message, kind: :error) }
}

fn read_file(file: File) {
  is_svg = Files.content_type(file) == "image/svg+xml" or Files.name(file).ends_with(".svg")
  if is_svg and Files.size(file) > largest_svg { fail Problem.too_detailed }
  bytes = await Files.read_bytes(file) else fail Problem.not_line_art
  if is_svg { return use_svg(bytes.utf8_lossy()) }
  outlines = await trace(bytes) catch _ { fail Problem.not_line_art }
  use_outlines(outlines)
}

fn use_svg(source: Str) {
  if not source.contains("<svg") { fail Problem.not_line_art }
  if source.size > largest_svg { fail Problem.too_detailed }
  art = read_svg(source) catch _ { fail Problem.too_detailed }

  // This is said first, since it may be why there are no lines.
  if art.has_scraps {
    toasts.show("Something off the page was left out.", kind: :warning)
  }

  use_outlines(art.outlines)
  if art.has_text_or_pictures {
    toasts.show("Its text and embedded pictures were left out.", kind: :warning)
  }

  if art.has_backdrop {
    toasts.show("A rectangle that only colors the page was left out.", kind: :warning)
  }

  if art.is_approximate {
    toasts.show(
      "Its clipping, markers or some styles were ignored, so check the lines.",
      kind: :warning,
    )
  }
}

fn trace(bytes: [u8]) -> List<Outline> {
  bitmap = await window.create_image_bitmap(Blob([Uint8Array(bytes)]))
  full_size = max(bitmap.width, bitmap.height).clamp(tracing_size, searching_size)
  picture = Picture { small: shades_of(bitmap, tracing_size), full: shades_of(bitmap, full_size) }
  trace_picture(picture)
}

fn shades_of(bitmap: ImageBitmap, size: Int) -> Shades {
  longer = max(bitmap.width, bitmap.height)
  (width, height) = (max(bitmap.width * size / longer, 1), max(bitmap.height * size / longer, 1))
  pen = OffscreenCanvas(width, height).get_context("2d") else panic("a new canvas has a 2D context")
  pen.image_smoothing_quality = :high
  pen.draw_image(bitmap, 0, 0, F64(width), F64(height))
  Shades(pen.get_image_data(0, 0, width, height).data.list(), width, height)
}

fn use_outlines(outlines: [Outline]) {
  strokes = strokes_of(centered_on_sheet(outlines))
  if strokes.is_empty() { fail Problem.no_lines }
  studio.replace_drawing(Sketch.blank().adding(strokes) else fail Problem.too_detailed)
  toasts.show(
    "Found {strokes.size.with_noun("stroke", "strokes")}. Undo brings your last drawing back."
  )
}
