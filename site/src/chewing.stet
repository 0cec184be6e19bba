// A youngster takes no leaf for a moment after a meal, so that the player can read the new odds.
const chewing_time = 500ms

pub fn is_chewing(id: Size) -> Bool { chew.running_for(id) }

pub action chew(id: Size) {
  restart if running for id

  // A crowded page can be slow to show the meal, and that mustn't use up the time.
  await next_draw()
  await sleep(chewing_time)
}

pub fn stop_all() { chew.stop() }
