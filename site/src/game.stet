// The player's garden, which is saved after each move. Chance enters the game only here.
import storage
import widgets/dialog
import widgets/toasts
import ./chewing
import ./rules/aim { Aim }
import ./rules/caterpillar { Caterpillar }
import ./rules/dice
import ./rules/garden { Garden, Seat }
import ./rules/gene { Pattern }
import ./rules/nickname { Naming }
import ./rules/trade { Crossing }

const save_key = "garden"

// The slot's own notice doesn't come back once it's dismissed, so the page draws `is_unsaved`.
live saved = storage.slot(save_key, Garden(), shows_notice: false)
pub live garden = @saved.value
pub live aim = @garden.aim
pub live wanted = @garden.wanted()
pub live is_unreadable = @saved.is_unreadable
pub live is_unsaved = @saved.has_failed

pub fn name_of(caterpillar: Caterpillar) -> Text { @garden.name_of(caterpillar) }

pub fn name_of_parent(hatched_as: Str) -> Text { @garden.name_of_parent(hatched_as) }

// Makes a move on the garden that the player sees, and returns the move's result. If another tab
// has saved a newer one, this shows that instead, and returns none.
pub fn play<R: Owned>(make_move: pure fn(edit Garden) -> R) -> R? {
  seen = @garden
  outcome = @saved.change(it => if it == seen { some(make_move(edit it)) } else { none })
  if outcome is none { say_it_changed() } else if @is_unreadable { replace_refused_save() }

  // A slot with unsaved moves won't write over a save that has changed since, even to nothing. But
  // a player may well clear the site's data to make room, and then there's no other garden to
  // spare.
  if @is_unsaved and Storage.get(:local, save_key) is none { @saved.set(@garden) }
  outcome
}

// A slot saves only a value that has changed, and a move such as starting over leaves the garden
// just like the new one that stands in for a refused save. So this saves it with the pair swapped,
// which has the slot put the refused text aside, and then saves it as it is.
fn replace_refused_save() {
  played = copy @garden
  @saved.change(it => it.choose(:mother, played.lineup(:father).parent.id, 0))
  @saved.set(played)
}

// Asks before a move. A yes counts only if the garden is still the one that was asked about.
pub fn confirm(
  title: Str,
  detail: Str = "",
  accept: Str? = none,
  decline: Str? = none,
  is_destructive: Bool = false,
) -> Bool {
  asked_about = copy @garden
  is_agreed = await dialog.confirm(
    title,
    detail: detail,
    accept: accept,
    decline: decline,
    is_destructive: is_destructive,
  )

  if is_agreed and @garden != asked_about {
    say_it_changed()
    return false
  }

  is_agreed
}

fn say_it_changed() {
  toasts.show("The garden has changed in another tab, so that move wasn't made.")
}

pub fn aim_for(aim: Aim?) { _ = play((edit it) => it.aim_for(aim)) }

pub fn choose(seat: Seat, id: Size) {
  roll = dice.throw().number
  _ = play((edit it) => it.choose(seat, id, roll))
}

pub fn cross_at(seat: Seat, at: Crossing) { _ = play((edit it) => it.cross_at(seat, at)) }

pub fn seat_best_pair() { _ = play((edit it) => it.seat_best_pair()) }

// Returns false if the brood didn't hatch.
pub fn hatch() -> Bool { play((edit it) => it.hatch()) is not none }

pub fn feed(id: Size, leaf: Pattern) {
  if chewing.is_chewing(id) { return }
  roll = dice.throw()
  if play((edit it) => it.feed(id, leaf, roll)) is not none { chewing.chew(id) }
}

pub fn raise(id: Size) {
  firsts = play((edit it) => it.raise(id)) else return
  for breed in firsts {
    toasts.show("New in your field guide: {breed.title}", kind: :success)
  }
}

pub fn release(id: Size) { _ = play((edit it) => it.release(id)) }

// Like a yes, a new name counts only if the garden is still the one that was asked about.
pub fn rename(asked_about: Garden, id: Size, naming: Naming) {
  if @garden != asked_about { return say_it_changed() }
  _ = play((edit it) => it.rename(id, naming))
}

pub fn start_over() {
  // The new garden hands out the same ids again.
  if play((edit it) => it = Garden()) is not none { chewing.stop_all() }
}
