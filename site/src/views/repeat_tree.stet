// A strand, with a line from each repeat down to the brood in which it split from its source.
import ../rules/anatomy { pitch }
import ../rules/gene { Gene, Origin }
import ../rules/repeats { Repeat, repeats }
import ./creature { Body, Perch }
import ./portrait { describe }
import ./strand { Thread, Tiles }

const label_width = 230
const row_height = 36
const tile_bottom = 23

pub view RepeatTree(strand: [Gene], room: Int, shows_body: Bool) {
  found = repeats(strand)
  rows = row_labels(found)
  top = if shows_body { -178 } else { -32 }
  bottom = row_y(rows.size) - 14

  <svg
    viewBox="{-label_width} {top} {label_width + room * pitch + 110} {bottom - top + 8}"
    role="img"
    aria-label={describe(strand)}
  >
    if shows_body {
      <g transform="translate(0 -88)"><Perch genes={strand.size}/><Body strand={strand}/></g>
    }
    for row, label in rows key row {
      <g class="era" transform="translate(0 {row_y(row)})">
        <text y="5">{label}</text>
        <path d="M12 0H{strand.size * pitch + 26}"/>
      </g>
    }
    for at, gene in strand key at {
      if gene.history.is_empty() {
        <path class="original" d="M{column_x(at)} {tile_bottom}V{bottom}"/>
      }
    }
    for repeat in found {
      <Offshoot repeat={repeat} row={rows.find(origin_label(repeat.origin)) else panic("no row")}/>
    }
    <Thread genes={strand.size}/>
    <Tiles strand={strand}/>
  </svg>
}

view Offshoot(repeat: Repeat, row: Int) {
  (x, y) = (column_x(repeat.at), row_y(row))
  root_x = column_x(repeat.source else repeat.at)

  <g class="offshoot" class.wild={repeat.origin is :wild(_)} class.parted={repeat.source is none}>
    <path d="M{x} {tile_bottom}V{y - 26}Q{x} {y} {root_x} {y}"/>
    <circle cx={root_x} cy={y} r="6"/>
  </g>
}

fn column_x(at: Int) -> Int { (at + 1) * pitch }
fn row_y(row: Int) -> Int { tile_bottom + (row + 1) * row_height }

// Time runs upward, so the newest row comes first.
fn row_labels(found: [Repeat]) -> List<Text> {
  var labels = List<Text>()
  for repeat in found.sorted_by(it => if it.origin is :slip(brood, _) { -brood } else { 0 }) {
    label = origin_label(repeat.origin)
    if not labels.has(label) { labels.push(label) }
  }

  labels
}

fn origin_label(origin: Origin) -> Text {
  match origin {
    :wild(_) => "Long ago, in the wild"
    :slip(brood, parent) => "Brood {brood}, in {parent}"
  }
}
