// A strand, with a line from each repeat down to the brood in which it split from its source.
import browser
import ../game
import ../rules/anatomy { pitch }
import ../rules/gene { Gene, Origin }
import ../rules/repeats { Repeat, repeats }
import ./creature { Body, Perch }
import ./portrait { describe }
import ./strand { Thread, Tiles }

const least_margin = 230
const lane_height = 18
const era_gap = 8
const corner = 10
const tile_bottom = 23

// How wide each label was when it was drawn. A player's name may be in any script, and the font
// is the device's, so that can't be worked out.
var label_widths = Map<Text, Int>()

fn measure(label: Str, element: SVGTextElement) {
  @label_widths[label] = element.get_computed_text_length().to_int_clamped(0, Int.max_value())
}

// Returns how much room the labels of this strand's diagram need on its left.
pub fn margin_for(strand: [Gene]) -> Int {
  widths = repeats(strand).filter_map(it => @label_widths.get(origin_label(it.origin)))
  max(least_margin, (widths.max() else 0) + 12)
}

pub view RepeatTree(strand: [Gene], room: Int, margin: Int, shows_body: Bool) {
  eras = eras_of(repeats(strand))
  top = if shows_body { -178 } else { -32 }
  bottom = (eras.last()?.bottom() else tile_bottom) + 22

  <svg
    viewBox="{-margin} {top} {margin + room * pitch + 110} {bottom - top + 8}"
    role="img"
    aria-label={describe(strand)}
  >
    if shows_body {
      <g transform="translate(0 -88)"><Perch genes={strand.size}/><Body strand={strand}/></g>
    }
    for era in eras {
      label = origin_label(era.origin)
      <g class="era">
        <text key={label} y={era.top + era.height() / 2 + 5} on.mount={measure(label, element)}>
          {label}
        </text>
        <rect x="12" y={era.top} width={strand.size * pitch + 14} height={era.height()} rx="10"/>
      </g>
    }
    for at, gene in strand key at {
      if gene.history.is_empty() {
        <path class="original" d="M{column_x(at)} {tile_bottom}V{bottom}"/>
      }
    }
    for era in eras {
      for lane, repeat in era.repeats {
        <Offshoot repeat={repeat} y={era.top + (lane + 1) * lane_height}/>
      }
    }
    <Thread genes={strand.size}/>
    <Tiles strand={strand}/>
  </svg>
}

view Offshoot(repeat: Repeat, y: Int) {
  (x, root_x) = (column_x(repeat.at), column_x(repeat.source else repeat.at))
  turn_x = x + (root_x - x).clamp(-corner, corner)

  <g class="offshoot" class.wild={repeat.origin is :wild(_)} class.parted={repeat.source is none}>
    <path d="M{x} {tile_bottom}V{y - corner}Q{x} {y} {turn_x} {y}L{root_x} {y}"/>
    <circle cx={root_x} cy={y} r="6"/>
  </g>
}

fn column_x(at: Int) -> Int { (at + 1) * pitch }

// The band for the repeats that began together. Each has a lane of its own there, so that no line
// runs along another, or through another's dot.
data Era { key origin: Origin, top: Int, repeats: List<Repeat> }

fn Era.height(self) -> Int { (@repeats.size + 1) * lane_height }
fn Era.bottom(self) -> Int { @top + @height() }

// Time runs upward, so the newest comes first.
fn eras_of(found: [Repeat]) -> List<Era> {
  // These don't go by their labels, since a brood's two parents may have been given the same name.
  var groups = Map<Origin, List<Repeat>>()
  for repeat in found.sorted_by(it => if it.origin is :slip(brood, _) { -brood } else { 0 }) {
    origin = if repeat.origin is :wild(_) { Origin.wild(0) } else { repeat.origin }
    groups.get_or_insert(origin, []).push(repeat)
  }

  var eras = List<Era>()
  for origin, together in groups {
    top = (eras.last()?.bottom() else tile_bottom) + era_gap
    eras.push(Era { origin, top, repeats: together })
  }

  eras
}

fn origin_label(origin: Origin) -> Text {
  match origin {
    :wild(_) => "Long ago, in the wild"
    :slip(brood, parent) => "Brood {brood}, in {game.name_of_parent(parent)}"
  }
}
