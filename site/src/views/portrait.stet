import ../rules/anatomy { features, pitch }
import ../rules/gene { Gene }
import ./creature { Body, Perch }
import ./strand { Thread, Tiles }

// A caterpillar with its strand beneath it. There's room for at least `room` segments, so that
// portraits which share that number are drawn to the same scale.
pub view Portrait(strand: [Gene], room: Int, highlight: Int? = none) {
  live width = max(room, strand.size) * pitch + 100
  live left = (strand.size * pitch - @width) / 2

  <svg
    class="portrait"
    viewBox="{@left} -88 {@width} 208"
    role="img"
    aria-label={describe_strand(strand)}
  >
    <Perch genes={strand.size}/>
    if highlight is some(at) {
      <rect class="highlight" x={(at + 1) * pitch - 23} y="-86" width="46" height="204" rx="20"/>
    }
    <Body strand={strand}/>
    <g transform="translate(0 88)"><Thread genes={strand.size}/><Tiles strand={strand}/></g>
  </svg>
}

// The strand that goes with a portrait, and that no body follows.
pub view CarriedStrand(strand: [Gene], room: Int) {
  live width = max(room, strand.size) * pitch + 100
  live left = (strand.size * pitch - @width) / 2

  <svg
    class="carried-strand"
    viewBox="{@left} -27 {@width} 54"
    role="img"
    aria-label="Carried strand. {describe_strand(strand)}"
  >
    <Thread genes={strand.size}/>
    <Tiles strand={strand}/>
  </svg>
}

pub fn describe_strand(strand: [Gene]) -> Text {
  "From head to tail: {strand.map(it => it.label()).join(", ")}"
}

pub view Features(strand: [Gene]) {
  <ul class="features">
    for feature in features(strand) { <li class="tone-{feature.tone.name}">{feature.text}</li> }
  </ul>
}
