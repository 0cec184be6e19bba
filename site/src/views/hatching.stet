// The step from the pair to the nursery.
import ../game
import ../screens

pub action hatch() {
  skip if running

  at_stake = game.garden.at_stake()
  names = at_stake.map(it => it.name).join(" and ")
  if at_stake.is_empty() or await may_leave(names) {
    if game.hatch() { crack_eggs() }
  }

  screens.go_to(:nursery)
}

fn may_leave(names: Str) -> Bool {
  await game.confirm(
    "Leave {names} behind?",
    detail: "A new brood takes over the nursery, and any that you've fed but haven't raised will wander off.",
    accept: "Hatch anyway",
    decline: "Back to the nursery",
  )
}

// The nursery shows eggs only while this runs, so that they don't hatch again at each visit.
pub action crack_eggs() {
  restart if running

  await sleep(2s)
}
