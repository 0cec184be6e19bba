// A strand, with a line from each repeat down to the brood in which it split from its source.
import browser
import ../game
import ../rules/anatomy { pitch, segment_x }
import ../rules/gene { Gene, Origin }
import ../rules/repeats { Repeat, repeats }
import ./creature { Body, Perch }
import ./portrait { describe_strand }
import ./strand { Thread, Tiles }

// The labels are in the margin, and the bands begin just past them.
const margin = 230
const label_width = margin + 8
const band_left = 12

const lane_height = 18
const era_gap = 8
const corner = 10
const tile_bottom = 23

pub view RepeatTree(strand: [Gene], room: Int, shows_body: Bool) {
  // How tall each label came out, in the drawing's units. A player's name may be in any script,
  // and the font is the device's, so that can't be worked out.
  var label_heights = List<Int>()

  // One observer has them all, since a crowded page is slow to draw again for each.
  fn follow_sizes(column: HTMLElement) {
    labels = column.query_selector_all("p").list()
    observer = ResizeObserver(_ => @label_heights = labels.map(it => height_of(it)))
    for label in labels { observer.observe(label) }
  }

  eras = eras_of(repeats(strand), @label_heights)
  width = margin + room * pitch + 110
  top = if shows_body { -178 } else { -32 }
  bottom = (eras.last()?.bottom() else tile_bottom) + 22

  <div class="tree" style.--units-across={width} style.--label-width={label_width}>
    <svg
      viewBox="{-margin} {top} {width} {bottom - top + 8}"
      role="img"
      aria-label={describe_strand(strand)}
    >
      if shows_body {
        <g transform="translate(0 -88)"><Perch genes={strand.size}/><Body strand={strand}/></g>
      }
      for era in eras {
        <rect
          class="band"
          x={band_left}
          y={era.top}
          width={strand.size * pitch + 14}
          height={era.height}
          rx="10"
        />
      }
      for at, gene in strand key at {
        if gene.history.is_empty() {
          <path class="original" d="M{segment_x(at)} {tile_bottom}V{bottom}"/>
        }
      }
      for era in eras {
        for lane, repeat in era.repeats { <Offshoot repeat={repeat} y={era.lane_y(lane)}/> }
      }
      <Thread genes={strand.size}/>
      <Tiles strand={strand}/>
    </svg>
    // The labels aren't in the SVG, so they don't shrink with it, and they wrap instead.
    <div key={eras.size} aria-hidden="true" on.mount={follow_sizes(element)}>
      for row, era in eras key row {
        <div class="era" style.--top={era.top - top} style.--height={era.height}>
          <p><span>{origin_label(era.origin)}</span></p>
        </div>
      }
    </div>
  </div>
}

// This goes by the label's shape, which the zoom doesn't change. One that isn't laid out has none.
fn height_of(label: Element) -> Int {
  box = label.get_bounding_client_rect()
  (box.height / box.width * F64(label_width)).ceil().to_int() else 0
}

view Offshoot(repeat: Repeat, y: Int) {
  (x, root_x) = (segment_x(repeat.at), segment_x(repeat.source else repeat.at))
  turn_x = x + (root_x - x).clamp(-corner, corner)

  <g class="offshoot" class.wild={repeat.origin is :wild(_)} class.parted={repeat.source is none}>
    <path d="M{x} {tile_bottom}V{y - corner}Q{x} {y} {turn_x} {y}L{root_x} {y}"/>
    <circle cx={root_x} cy={y} r="6"/>
  </g>
}

// The band for the repeats that began together. Each has a lane of its own there, so that no line
// runs along another, or through another's dot.
data Era { key origin: Origin, top: Int, height: Int, repeats: List<Repeat> }

fn Era.bottom(self) -> Int { @top + @height }

// The lanes keep to the middle of a band that has grown to hold its label.
fn Era.lane_y(self, lane: Int) -> Int {
  @top + (@height - (@repeats.size - 1) * lane_height) / 2 + lane * lane_height
}

// Time runs upward, so the newest comes first.
fn eras_of(found: [Repeat], label_heights: [Int]) -> List<Era> {
  // These don't go by their labels, since a brood's two parents may have been given the same name.
  var groups = Map<Origin, List<Repeat>>()
  for repeat in found.sorted_by(it => if it.origin is :slip(brood, _) { -brood } else { 0 }) {
    origin = if repeat.origin is :wild(_) { Origin.wild(0) } else { repeat.origin }
    groups.get_or_insert(origin, []).push(repeat)
  }

  var eras = List<Era>()
  for origin, together in groups {
    top = (eras.last()?.bottom() else tile_bottom) + era_gap
    height = max((together.size + 1) * lane_height, label_heights.get(eras.size) else 0)
    eras.push(Era { origin, top, height, repeats: together })
  }

  eras
}

fn origin_label(origin: Origin) -> Text {
  match origin {
    :wild(_) => "Long ago, in the wild"
    :slip(brood, parent) => "Brood {brood}, in {game.name_of_parent(parent)}"
  }
}
