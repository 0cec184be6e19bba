import ../rules/anatomy { features, pitch, segment_x }
import ../rules/gene { Gene }
import ./creature { Body, Perch }
import ./strand { Thread, Tiles }

// How far below the middle of a body its strand is drawn.
pub const strand_y = 88

// The stretch from side to side that a picture shows.
pub data Frame { left: Int, width: Int }

// This centers a strand, with room for its head, its tail and at least `room` segments. So
// pictures that share that number are drawn to the same scale.
fn centered_frame(strand: [Gene], room: Int) -> Frame {
  width = max(room, strand.size) * pitch + 100
  Frame { left: (strand.size * pitch - width) / 2, width }
}

// A caterpillar with its strand beneath it.
pub view Portrait(strand: [Gene], room: Int, highlight: Int? = none) {
  frame = centered_frame(strand, room)

  <svg
    class="portrait"
    viewBox="{frame.left} -88 {frame.width} 208"
    role="img"
    aria-label={describe_strand(strand)}
  >
    <Perch genes={strand.size}/>
    if highlight is some(at) {
      <rect class="highlight" x={segment_x(at) - 23} y="-86" width="46" height="204" rx="20"/>
    }
    <Body strand={strand}/>
    <g transform="translate(0 {strand_y})"><Thread genes={strand.size}/><Tiles strand={strand}/></g>
  </svg>
}

// The strand that goes with a portrait, and that no body follows.
pub view CarriedStrand(strand: [Gene], room: Int) {
  <StrandPicture
    class="carried-strand"
    kind="Carried"
    strand={strand}
    frame={centered_frame(strand, room)}
  />
}

// A strand by itself. `kind` tells a screen reader which one it is.
pub view StrandPicture(kind: Str, strand: [Gene], frame: Frame, ...svg) {
  <svg
    viewBox="{frame.left} -27 {frame.width} 54"
    role="img"
    aria-label="{kind} strand. {describe_strand(strand)}"
    ...
  >
    <Thread genes={strand.size}/>
    <Tiles strand={strand}/>
  </svg>
}

pub fn describe_strand(strand: [Gene]) -> Text {
  "From head to tail: {strand.map(it => it.label()).join(", ")}"
}

pub view Features(strand: [Gene]) {
  <ul class="features">
    for feature in features(strand) { <li class="tone-{feature.tone.name}">{feature.text}</li> }
  </ul>
}
