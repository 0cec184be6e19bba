// A parent above its two strands. The lower one can be dragged, and a knot marks where they cross.
import ../game
import ../rules/anatomy { pitch }
import ../rules/breeding { Lineup }
import ../rules/trade { Crossing }
import ./creature { Body, Perch }
import ./portrait { Frame, describe_strand, strand_y }
import ./press { Press }
import ./strand { Thread, Tiles }

const worn_y = strand_y
const knot_y = 132
const carried_y = 176
const margins = 110

// `pulled` is how far the pointer has moved, in the drawing's units.
data Drag { press: Press, start_x: F64, pulled: F64 = 0.0 }

pub view StrandSlider(lineup: Lineup, on.cross: Crossing) {
  var drag: Drag? = none
  live name = game.name_of(lineup.parent)
  live frame = frame_for(lineup)
  live offset = F64(lineup.slip() * pitch) + (@drag?.pulled else 0.0)

  fn follow(event: PointerEvent) {
    if edit @drag is some(held) and held.press.pointer == event.id {
      held.press.follow(event)
      held.pulled = (event.client_x - held.start_x) * F64(@frame.width) / event.width
    }
  }

  fn end_drag() {
    is_tap = @drag?.press.is_tap else return
    dropped_at = @offset.round().to_int() else lineup.slip() * pitch
    @drag = none
    if not is_tap and lineup.nearest(dropped_at) is some(at) { on.cross(at) }
  }

  <svg
    class="slider"
    class.dragging={@drag is not none}
    viewBox="{@frame.left} -88 {@frame.width} 296"
    style.--natural-width="{@frame.width}px"
    role="group"
    aria-label="{@name}'s strands"
    on.pointermove={follow(event)}
    on.pointerup={end_drag()}
    on.pointercancel={@drag = none}
  >
    <Perch genes={lineup.parent.worn.size}/>
    <Body strand={lineup.parent.worn}/>
    if lineup.crossing is some(at) { <Ribbons lineup={lineup} at={at}/> }
    <g
      class="worn"
      transform="translate(0 {worn_y})"
      role="img"
      aria-label="Worn strand. {describe_strand(lineup.parent.worn)}"
    >
      <text x="10" y="5">"worn"</text>
      if @drag is not none or lineup.crossing is none { <Thread genes={lineup.parent.worn.size}/> }
      <Tiles strand={lineup.parent.worn}/>
    </g>
    // The empty handler makes the strand follow a pointer that has left it.
    <g
      class="carried"
      style.translate="{@offset}px {carried_y}px"
      role="img"
      aria-label="Carried strand. {describe_strand(lineup.parent.carried)}"
      on.pointerdown={
        if event.button == 0 {
          @drag = Drag { press: Press(event), start_x: event.client_x }
        }
      }
      on.pointermove={}
    >
      <rect
        class="grip"
        x="-52"
        y="-28"
        width={lineup.parent.carried.size * pitch + 84}
        height="56"
        rx="16"
      />
      <text x="10" y="5">"carried"</text>
      if @drag is not none or lineup.crossing is none {
        <Thread genes={lineup.parent.carried.size}/>
      }
      <Tiles strand={lineup.parent.carried}/>
    </g>
    for at in lineup.places().filter(it => it.slip() == lineup.slip()) key at.top {
      <Knot at={at} owner={@name} is_tied={lineup.crossing == at} on.tie={on.cross(at)}/>
    }
  </svg>
}

// With room for any more genes than this, a tile would be under 24 pixels in a window of 1280.
const widest_frame = 21

// The frame has room for every possible slip, so that it holds still while a strand slides. If
// that would make it too wide, it moves just as far as it must to keep both strands in sight.
fn frame_for(lineup: Lineup) -> Frame {
  slips = lineup.places().map(it => it.slip())
  first = min(0, slips.min() else 0)
  last = max(lineup.parent.worn.size, lineup.parent.carried.size + (slips.max() else 0))
  width = (last - first).clamp(9, widest_frame) * pitch + margins
  centered = ((first + last) * pitch - width) / 2

  head_x = min(0, lineup.slip()) * pitch
  tail_x = max(lineup.parent.worn.size, lineup.parent.carried.size + lineup.slip()) * pitch
  Frame { left: centered.clamp(tail_x + margins / 2 - width, head_x - margins / 2), width }
}

// Whether its tiles would be too small to read, if it had to share a row with its partner.
pub fn needs_whole_row(lineup: Lineup) -> Bool { frame_for(lineup).width > 12 * pitch + margins }

fn cut_x(at: Crossing) -> Int { at.top * pitch + pitch / 2 }

// Each ribbon runs through the genes of one of the strands that the trade will make.
view Ribbons(lineup: Lineup, at: Crossing) {
  x = cut_x(at)
  (worn_start, carried_start) = (18, at.slip() * pitch + 18)
  worn_end = worn_start + lineup.parent.worn.size * pitch + 8
  carried_end = carried_start + lineup.parent.carried.size * pitch + 8

  <path class="ribbon teal" d="M{carried_start} {carried_y}H{x - 30}L{x + 30} {worn_y}H{worn_end}"/>
  <path class="ribbon gold" d="M{worn_start} {worn_y}H{x - 30}L{x + 30} {carried_y}H{carried_end}"/>
}

view Knot(at: Crossing, owner: Str, is_tied: Bool, on.tie) {
  <g
    class="knot"
    transform="translate({cut_x(at)} {knot_y})"
    role="button"
    tabindex="0"
    aria-label="Cross {owner}'s strands after gene {at.top}"
    aria-pressed={is_tied}
    on.click={on.tie()}
    on.keydown.enter={on.tie()}
    on.keydown.space.prevent={on.tie()}
  >
    <circle r="20" fill="transparent"/>
    <circle class="bead" r="9"/>
  </g>
}
