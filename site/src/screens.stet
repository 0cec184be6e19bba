// Which of the page's tabs is open.
pub table Screen | label: Str {
  pair           | "The pair"
  nursery        | "Nursery"
}

pub var current = Screen.pair

pub fn select(screen: Screen) { @current = screen }

// For a button that leads to another screen, and may be far down the page.
pub fn go_to(screen: Screen) {
  @current = screen
  Window.focus("screens-top")
}
