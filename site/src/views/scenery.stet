// The night trail in SVG. The walker stays in place, and the land slides past it.
import ../rules/gene { Gene }
import ../rules/trail { Stop }
import ./creature { Body, Head, Marks }

const walker_x = 560

table stop_x(stop: Stop) -> Int {
  :gate       => walker_x
  :bramble    => 740
  :pond       => 1250
  :log        => 2050
  :moonflower => 3100
}

pub view Scene(strand: [Gene], stop: Stop, is_walking: Bool) {
  live shift = walker_x - stop_x(stop)

  <svg
    class="scene"
    class.walking={is_walking}
    viewBox="0 0 1000 460"
    role="img"
    aria-label="{stop.title}, at night"
  >
    <Sky/>
    <g class="land" style.translate="{@shift / 4}px">
      <path class="hills" d="M0 300q150-110 330-30t340-20 360 10 340-20 330 30V460H0z"/>
    </g>
    <g class="land" style.translate="{@shift}px">
      <Meadow/>
      <Bramble is_parted={Int(stop) > Int(Stop.bramble)}/>
      <HollowLog is_lit={stop == :moonflower}/>
      <Moonflower/>
    </g>
    <g transform="translate({walker_x} 352) scale(-0.64 0.64)"><Body strand={strand}/></g>
    <g class="land" style.translate="{@shift}px"><Pond/></g>
    if stop == :moonflower and not is_walking { <Moth strand={strand}/> }
  </svg>
}

// The multipliers here and in the meadow only scatter things, the same way each time.
view Sky() {
  for i in 0..50 {
    <circle class="star" cx={i * 373 % 1000} cy={i * i * 37 % 230} r={1 + i % 2}/>
  }
  <circle class="halo" cx="890" cy="76" r="58"/>
  <circle class="moon" cx="890" cy="76" r="38"/>
}

view Meadow() {
  for i in 0..60 {
    <path
      class="grass"
      d="M{i * 61} 384q-2-40-16-{50 + i * 29 % 50}q22 30 24 70q4-30 20-{30 + i * 17 % 40}q-12 40-14 120z"
    />
  }
  for i in 0..26 {
    <circle
      class="firefly"
      cx={i * 139 + 40}
      cy={210 + i * 53 % 110}
      r="2.5"
      style.animation-delay="{-370 * i}ms"
    />
  }
  <rect class="ground" y="382" width="3600" height="80"/>
  for i in 0..40 {
    <ellipse class="pebble" cx={i * 91} cy={402 + i * 23 % 46} rx={6 + i % 4 * 3} ry="4"/>
  }
}

view Bramble(is_parted: Bool) {
  for side in [-1, 1] {
    <g transform="translate({860 + side * 30} 386) scale({side} 1)">
      <g class="bramble" class.parted={is_parted}>
        for cane in [
          "M0 0C70-70 30-190-40-170S-70-80-20-90",
          "M20 0C0-60-90-110-100-40",
          "M30 0C80-60 50-130 0-120",
        ] {
          <path class="thorns" d={cane}/>
          <path class="cane" d={cane}/>
        }
        <path class="berries" d="M-20-88h.1m8 6h.1m-12 3h.1M36-140h.1m9 3h.1m-6 7h.1"/>
      </g>
    </g>
  }
}

view Pond() {
  <path class="pond" d="M1290 382q20-12 60-12h420q40 0 60 12-40 66-270 66t-270-66z"/>
  <path class="ripples" d="M1380 392h50m60 18h70m50-20h60m20 22h40"/>
  <path class="cane" d="M1812 400q-4-70 8-130M1832 396q0-50 20-96"/>
  <path class="rushes" d="M1820 272l6-28M1852 300l10-22"/>
}

view HollowLog(is_lit: Bool) {
  <rect class="bark" x="2090" y="240" width="520" height="152" rx="56"/>
  <rect class="hollow" class.lit={is_lit} x="2090" y="272" width="520" height="110" rx="44"/>
  <path class="grain" d="M2160 254h110m40 7h90m50-8h100"/>
  <path class="stems" d="M2220 240v-22M2262 240v-12"/>
  <path class="caps" d="M2196 220q24-40 48 0zM2247 229q15-26 30 0z"/>
}

view Moonflower() {
  <path class="cane" d="M3290 386q-40-90 0-180"/>
  <path class="frond" d="M3276 340q30-60 90-46-24 56-90 46z"/>
  <g transform="translate(3290 200)">
    <circle class="halo" r="96"/>
    for petal in 0..7 {
      <path
        class="petal"
        transform="rotate({petal * 360 / 7})"
        d="M0 0C-38-30-20-62 0-78 20-62 38-30 0 0z"
      />
    }
    <circle class="pollen" r="15"/>
  </g>
}

// Each wing has an eyespot for every gene.
view Moth(strand: [Gene]) {
  <g class="moth" transform="translate(480 170)">
    for side in [-1, 1] {
      <g transform="scale({side} 1)">
        <g class="wing">
          <path d="M0 0C90-10 150 40 110 90S10 90 0 30z"/>
          <path d="M0-20C40-120 160-150 166-80S110 30 0 16z"/>
          for i, gene in strand key i {
            angle = (F64(i) + 0.5) / F64(strand.size) * 2.0 - 0.95
            reach = (if i % 2 == 0 { 112.0 } else { 80.0 }) - angle * 22.0
            <g
              class="form-{gene.form.name}"
              transform="translate({reach * angle.cos()} {reach * angle.sin()}) scale(0.5)"
            >
              <circle class="eyespot" r="23"/>
              <Marks pattern={gene.pattern}/>
            </g>
          }
        </g>
      </g>
    }
    <ellipse class="fur" cy="16" rx="16" ry="48"/>
    <g transform="translate(4 -36) scale(0.7)"><Head/></g>
  </g>
}
