// Helpers that read the page's drawings back.
import test_tabs { BrowserTab, css }

// Returns the gene that's drawn at each position from the head, for segments or tiles.
pub fn drawn(tab: BrowserTab, selector: Str) -> Text {
  List
    .filled_by(tab.count(css(selector)), i => {
      place = css("{selector}[transform='translate({44 * (i + 1)} 0)']")
      tab.attribute(place, "data-gene") else "nothing"
    })
    .join(", ")
}
