// The step from the pair to the nursery.
import ../game
import ../screens

pub action hatch() {
  skip if running

  if game.garden.at_stake().is_empty() or await may_leave() {
    if game.hatch() { crack_eggs() }
  }

  screens.go_to(:nursery)
}

fn may_leave() -> Bool {
  names = game.garden.at_stake().map(it => game.name_of(it))
  breeds = game.garden.breeds_at_stake().map(it => Text(it.title))
  var detail =
    "A new brood takes over the nursery, and any that you haven't raised will wander off."
  if not breeds.is_empty() {
    how_many = if breeds.size == 1 { "a breed" } else { "{breeds.size} breeds" }
    detail.add(" You'd lose {how_many} that your field guide still lacks: {listed(breeds)}.")
  }

  await game.confirm(
    "Leave {listed(names)} behind?",
    detail: detail,
    accept: "Hatch anyway",
    decline: "Back to the nursery",
  )
}

// This gives "Pip, Quince and Tansy", where locale.list would put a comma before the "and".
fn listed(words: [Text]) -> Text {
  if words.size <= 2 { return words.join(" and ") }
  "{words[..words.size - 1].join(", ")} and {words[words.size - 1]}"
}

// The nursery shows eggs only while this runs, so that they don't hatch again at each visit.
pub action crack_eggs() {
  restart if running

  await sleep(2s)
}
