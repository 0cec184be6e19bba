// Where each part of a strand's diagram goes, in the drawing's units. The origin is level with the
// middle of the tiles, and in line with the middle of the head.
import ../rules/anatomy { pitch }
import ../rules/gene { Gene, Origin }
import ../rules/repeats { Repeat, repeats }

// From left to right. The labels are in the left margin, and the bands begin just past them.
const left_margin = 230
pub const label_width = left_margin + 8
pub const band_left = 12
const band_overhang = 14  // A band is this much longer than its strand.
const right_margin = 110

// From top to bottom.
const top_of_body = -178
const top_of_tiles = -32
pub const tile_bottom = 23
const era_gap = 8
const lane_height = 18
const line_overhang = 22  // An original gene's line runs on this far below the last band.
const bottom_margin = 8

pub data Layout {
  left: Int,
  top: Int,
  width: Int,
  height: Int,
  band_width: Int,
  line_bottom: Int,
  eras: List<Era>,
}

// There's room for `room` genes, so that diagrams which share that number line up.
pub fn lay_out(strand: [Gene], room: Int, shows_body: Bool, label_heights: [Int]) -> Layout {
  eras = eras_of(repeats(strand), label_heights)
  top = if shows_body { top_of_body } else { top_of_tiles }
  line_bottom = bottom_of(eras) + line_overhang
  Layout {
    left: -left_margin,
    top,
    width: left_margin + room * pitch + right_margin,
    height: line_bottom + bottom_margin - top,
    band_width: strand.size * pitch + band_overhang,
    line_bottom,
    eras,
  }
}

// The band for the repeats that began together. Each has a lane of its own there, so that no line
// runs along another, or through another's dot.
pub data Era { key origin: Origin, top: Int, height: Int, repeats: List<Repeat> }

// The lanes keep to the middle of a band that has grown to hold its label.
pub fn Era.lane_y(self, lane: Int) -> Int {
  @top + (@height - (@repeats.size - 1) * lane_height) / 2 + lane * lane_height
}

// Time runs upward, so the newest comes first.
fn eras_of(found: [Repeat], label_heights: [Int]) -> List<Era> {
  // These don't go by their labels, since a brood's two parents may have been given the same name.
  var groups = Map<Origin, List<Repeat>>()
  for repeat in found.sorted_by(it => if it.origin is :slip(brood, _) { -brood } else { 0 }) {
    origin = if repeat.origin is :wild(_) { Origin.wild(0) } else { repeat.origin }
    groups.get_or_insert(origin, []).push(repeat)
  }

  var eras = List<Era>()
  for origin, together in groups {
    top = bottom_of(eras) + era_gap
    height = max((together.size + 1) * lane_height, label_heights.get(eras.size) else 0)
    eras.push(Era { origin, top, height, repeats: together })
  }

  eras
}

fn bottom_of(eras: [Era]) -> Int {
  if eras.last() is some(last) { last.top + last.height } else { tile_bottom }
}
