// Which of the page's tabs is open.
pub table Screen | label: Str {
  pair           | "The pair"
  nursery        | "Nursery"
  diagram        | "Strands"
  trail          | "Night trail"
  guide          | "Field guide"
}

pub var current = Screen.pair

pub fn select(screen: Screen) { @current = screen }

// For a button that leads to another screen, and may be far down the page.
pub fn go_to(screen: Screen) {
  @current = screen
  Window.focus("screens-top")
}

// The id of the caterpillar that the strand diagram is about.
pub var subject: Size? = none

pub fn pick_subject(id: Size) { @subject = id }

pub fn show_diagram(id: Size) {
  pick_subject(id)
  go_to(:diagram)
}
