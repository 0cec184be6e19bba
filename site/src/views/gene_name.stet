// A tap or a click on a tile shows its gene's name, until the next one.
import widgets/floating
import ../screens
import ./press { Press }

// `tile` is a CSS selector.
data Label { tile: Text, name: Text }
data Pressed { press: Press, label: Label }

var pressed: Pressed? = none
var shown: Label? = none

// A tile hears only the start of a press, since a slider or a diagram then captures the pointer.
// The page reports the rest.
pub fn press_tile(event: PointerEvent, tile: Str, name: Str) {
  if event.button == 0 {
    @pressed = Pressed { press: Press(event), label: Label { tile, name } }
  }
}

pub fn follow(event: PointerEvent) {
  if edit @pressed is some(held) { held.press.follow(event) }
}

pub fn end_press() {
  @shown = if @pressed is some(held) and held.press.is_tap { held.label } else { none }
  @pressed = none
}

pub fn cancel_press() { @pressed = none }

pub view GeneName() {
  task hide_on_another_screen {
    restart on screens.current

    @shown = none
  }

  if @shown is some(label) { <NameTag key={label.tile} label={label}/> }
}

view NameTag(label: Label) {
  task hide_on_escape {
    await Window.wait_for_key("Escape")
    @shown = none
  }

  task hide_on_a_press_in_the_margin {
    await Window.wait_for_press_outside(".page")
    @shown = none
  }

  task hide_when_the_gene_changes_or_goes {
    await Window.wait_for_match(label.tile)
    @shown = none
  }

  <floating.Panel
    id="gene-name"
    popup_class="gene-name"
    anchor={:element(label.tile)}
    placement={floating.Placement { side: :top, align: :center }}
  >
    <span role="tooltip">{label.name}</span>
  </floating.Panel>
}
