// The words beside a diagram's bands. They aren't in the SVG, so they don't shrink with it, and
// they wrap instead.
import browser
import ../game
import ../rules/gene { Origin }
import ./tree_layout { Layout, label_width }

// This sets `heights` to how tall each label came out, in the drawing's units. A player's name may
// be in any script, and the font is the device's, so that can't be worked out.
pub view RowLabels(layout: Layout, edit heights: List<Int>) {
  // One observer has them all, since a crowded page is slow to draw again for each.
  fn follow_sizes(column: HTMLElement) {
    labels = column.query_selector_all("p").list()
    observer = ResizeObserver(_ => @heights = labels.map(it => height_of(it)))
    for label in labels { observer.observe(label) }
  }

  <div key={layout.eras.size} aria-hidden="true" on.mount={follow_sizes(element)}>
    for row, era in layout.eras key row {
      <div class="era" style.--top={era.top - layout.top} style.--height={era.height}>
        <p><span>{origin_label(era.origin)}</span></p>
      </div>
    }
  </div>
}

// This goes by the label's shape, which the zoom doesn't change. One that isn't laid out has none.
fn height_of(label: Element) -> Int {
  box = label.get_bounding_client_rect()
  (box.height / box.width * F64(label_width)).ceil().to_int() else 0
}

fn origin_label(origin: Origin) -> Text {
  match origin {
    :wild(_) => "Long ago, in the wild"
    :slip(brood, parent) => "Brood {brood}, in {game.name_of_parent(parent)}"
  }
}
