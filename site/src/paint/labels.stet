// Where the rings' labels go. In a small frame they're large beside the rings, and could hide one.
import ../geometry { Span }
import ../rules/camera { frame_height, frame_width }
import ../rules/picture { Mark, tolerance }

// Labels are never smaller than this on the screen, in pixels.
const smallest_font = 14.0

// These are in the frame's units.
pub data Patch { across: Span, down: Span }

fn Patch.overlaps(self, other: Patch) -> Bool {
  @across.widened(other.across.length() / 2.0).has(other.across.middle())
    and @down.widened(other.down.length() / 2.0).has(other.down.middle())
}

// `scale` is the number of pixels in one of the frame's units.
pub fn label_font_size(scale: F64) -> F64 { max(21.0, smallest_font / scale) }

// Each goes below its ring, or else on the first side where it's clear of the rest.
pub fn place_labels(marks: [Mark], font_size: F64) -> List<Patch> {
  var taken = marks.map(ring_of)
  if fit(marks, font_size, edit taken) { return taken[marks.size..] }
  marks.map(mark => sides_of(mark, font_size)[0])
}

// Adds a label for each mark, or returns false if they can't all be kept clear of what's taken.
fn fit(marks: [Mark], font_size: F64, edit taken: List<Patch>) -> Bool {
  mark = marks.first() else return true
  for choice in sides_of(mark, font_size) {
    if taken.any(other => other.overlaps(choice)) { continue }
    taken.push(choice)
    if fit(marks[1..], font_size, edit taken) { return true }
    _ = taken.pop()
  }

  false
}

fn ring_of(mark: Mark) -> Patch {
  size = 2.0 * F64(tolerance)
  Patch { across: Span.around(F64(mark.place.x), size), down: Span.around(F64(mark.place.y), size) }
}

fn sides_of(mark: Mark, font_size: F64) -> List<Patch> {
  (width, height) = (font_size * (0.8 + 0.46 * F64(mark.feature.name.size)), font_size * 1.3)
  gap = F64(tolerance) + 6.0
  sides = [
    (0.0, 1.0), (0.0, -1.0), (1.0, 0.0), (-1.0, 0.0), (1.0, 1.0), (-1.0, 1.0), (1.0, -1.0),
    (-1.0, -1.0),
  ]
  sides.map(((right, down)) => Patch {
    across: inside(F64(mark.place.x) + right * (gap + width / 2.0), width, frame_width),
    down: inside(F64(mark.place.y) + down * (gap + height / 2.0), height, frame_height),
  })
}

fn inside(middle: F64, length: F64, frame: Int) -> Span {
  Span.around(max(length / 2.0, min(middle, F64(frame) - length / 2.0)), length)
}
