// A strand, with a line from each repeat down to the brood in which it split from its source.
import ../rules/anatomy { segment_x }
import ../rules/gene { Gene }
import ../rules/repeats { Repeat }
import ./creature { Body, Perch }
import ./portrait { describe_strand, strand_y }
import ./row_labels { RowLabels }
import ./strand { Thread, Tiles }
import ./tree_layout { band_left, label_width, lay_out, tile_bottom }

// The radius of the turn in a repeat's line.
const corner = 10

pub view RepeatTree(strand: [Gene], room: Int, shows_body: Bool) {
  var label_heights = List<Int>()

  layout = lay_out(strand, room, shows_body, @label_heights)

  <div class="tree" style.--units-across={layout.width} style.--label-width={label_width}>
    <svg
      viewBox="{layout.left} {layout.top} {layout.width} {layout.height}"
      role="img"
      aria-label={describe_strand(strand)}
    >
      if shows_body {
        <g transform="translate(0 {-strand_y})">
          <Perch genes={strand.size}/><Body strand={strand}/>
        </g>
      }
      for era in layout.eras {
        <rect
          class="band"
          x={band_left}
          y={era.top}
          width={layout.band_width}
          height={era.height}
          rx="10"
        />
      }
      for at, gene in strand key at {
        if gene.history.is_empty() {
          <path class="original" d="M{segment_x(at)} {tile_bottom}V{layout.line_bottom}"/>
        }
      }
      for era in layout.eras {
        for lane, repeat in era.repeats { <Offshoot repeat={repeat} y={era.lane_y(lane)}/> }
      }
      <Thread genes={strand.size}/>
      <Tiles strand={strand}/>
    </svg>
    <RowLabels layout={layout} heights={edit @label_heights}/>
  </div>
}

view Offshoot(repeat: Repeat, y: Int) {
  (x, root_x) = (segment_x(repeat.at), segment_x(repeat.source else repeat.at))
  turn_x = x + (root_x - x).clamp(-corner, corner)

  <g class="offshoot" class.wild={repeat.origin is :wild(_)} class.parted={repeat.source is none}>
    <path d="M{x} {tile_bottom}V{y - corner}Q{x} {y} {turn_x} {y}L{root_x} {y}"/>
    <circle cx={root_x} cy={y} r="6"/>
  </g>
}
