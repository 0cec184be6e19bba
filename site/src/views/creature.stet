// A caterpillar in SVG. Its head is at the origin, and its tail is to the right.
import ../rules/anatomy { pitch, segments }
import ../rules/gene { Gene, Pattern }

// Every body on the page is drawn by this view.
pub view Body(strand: [Gene]) {
  live tail_x = strand.size * pitch + 20

  <g class="creature">
    <g transform="translate({@tail_x} 0)">
      <path class="tail ripple" style.animation-delay="{-130 * strand.size}ms" d="M0 2q22 0 20-20"/>
    </g>
    for i, segment in segments(strand) {
      <g class="segment" data-gene={segment.gene.label()} transform="translate({segment.x} 0)">
        <g class="ripple" style.animation-delay="{-130 * (i + 1)}ms">
          <Segment gene={segment.gene}/>
        </g>
      </g>
    }
    <g class="ripple"><Head/></g>
  </g>
}

view Segment(gene: Gene) {
  <g class="form-{gene.form.name} pattern-{gene.pattern.name}">
    match gene.form {
      :bare => <path class="bristles" d="M0-28v-11M-9-26l-5-9M9-26l5-9"/>
      :legs => <g transform="translate(0 26)"><Legs/></g>
      :bud => <g transform="translate(0 -26)"><Bud/></g>
      :part => if gene.pattern != :wave {
        <g transform="translate(0 -26)"><Part pattern={gene.pattern}/></g>
      }
    }
    <ellipse class="skin" rx="26" ry="30"/>
    <path class="sheen" d="M-13-18q6-8 16-6"/>
    <Marks pattern={gene.pattern}/>
    // A paddle hangs from the flank, so it's drawn in front of the skin.
    if gene.form == :part and gene.pattern == :wave {
      <g transform="translate(-2 14) rotate(155)"><Part pattern={:wave}/></g>
    }
  </g>
}

pub view Marks(pattern: Pattern) {
  match pattern {
    :zigzag => <path class="marks" d="M-14 6l7-13 7 13 7-13 7 13"/>
    :wave => <path class="marks" d="M-14-5q7-8 14 0t14 0M-14 6q7-8 14 0t14 0"/>
    :spot => <path class="marks spots" d="M-9-5h.1M9-5h.1M0 7h.1"/>
  }
}

pub view Legs() {
  <g class="legs"><path d="M-8 0v17M10 0v17"/><path class="boots" d="M-8 19h-5M10 19h-5"/></g>
}

pub view Bud() {
  <path class="growth" d="M-8 0C-15-11-5-17 0-23 5-17 15-11 8 0z"/>
}

// A part grows upward from the origin.
pub view Part(pattern: Pattern) {
  <g class="part">
    match pattern {
      :zigzag => {
        <path class="growth horn" d="M-10 0C-5-16-7-30-14-46 5-35 13-18 10 0z"/>
        <path class="ridges" d="M-7-11l17-3M-7-23l12-5"/>
      }
      :wave => {
        <path class="growth paddle" d="M-3 0v-12C-19-24-15-46 0-46S19-24 3-12V0z"/>
        <path class="ridges" d="M0-14v-25M0-20l-7-13M0-20l7-13"/>
      }
      :spot => {
        <circle class="glow" cy="-32" r="21"/>
        <path class="stalk" d="M0 0q7-12 0-24"/>
        <circle class="growth lamp" cy="-32" r="11"/>
        <path class="sheen" d="M-5-33q1-4 5-4"/>
      }
    }
  </g>
}

pub view Head() {
  <g class="head">
    <path class="stalk" d="M-12-28q-2-18-16-24M6-30q0-18 10-26"/>
    <circle class="bobble" cx="-29" cy="-53" r="5"/>
    <circle class="bobble" cx="17" cy="-57" r="5"/>
    <circle class="face" cx="-5" cy="-3" r="31"/>
    <path class="cheeks" d="M-26 7h2M11 7h2"/>
    <path class="eyes" d="M-18-9v4M3-9v4"/>
    <path class="stalk" d="M-14 7q7 8 14 0"/>
  </g>
}

// A leaf for a caterpillar of this many segments to stand on.
pub view Perch(genes: Int) {
  <g class="perch" transform="translate(-48 0) scale({F64(genes * pitch + 96) / 100.0} 1)">
    <path d="M0 52C8-70 62-84 100-34 92 80 40 66 0 52z"/>
    <path
      class="veins"
      d="M0 52Q55 40 100-34M14 48Q16 0 24-30M36 36Q38-10 48-48M60 17Q62-20 70-48M50 26Q62 44 72 42"
    />
  </g>
}
