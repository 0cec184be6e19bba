// The moves that the controls make. Chance enters the game only here. The garden itself is in
// saving.stet, which guards and saves each move.
import storage
import widgets/dialog
import widgets/toasts
import ./chewing
import ./rules/aim { Aim }
import ./rules/caterpillar { Caterpillar }
import ./rules/dice
import ./rules/garden { Garden, Seat }
import ./rules/gene { Pattern }
import ./rules/nickname { Naming }
import ./rules/trade { Crossing }

part saving

pub live aim = @garden.aim
pub live wanted = @garden.wanted()

pub fn name_of(caterpillar: Caterpillar) -> Text { @garden.name_of(caterpillar) }

pub fn name_of_parent(hatched_as: Str) -> Text { @garden.name_of_parent(hatched_as) }

pub fn aim_for(aim: Aim?) { _ = play((edit it) => it.aim_for(aim)) }

pub fn choose(seat: Seat, id: Size) {
  roll = dice.throw().number
  _ = play((edit it) => it.choose(seat, id, roll))
}

pub fn cross_at(seat: Seat, at: Crossing) { _ = play((edit it) => it.cross_at(seat, at)) }

pub fn seat_best_pair() { _ = play((edit it) => it.seat_best_pair()) }

// Returns false if the brood didn't hatch.
pub fn hatch() -> Bool { play((edit it) => it.hatch()) is not none }

pub fn feed(id: Size, leaf: Pattern) {
  if chewing.is_chewing(id) { return }
  roll = dice.throw()
  if play((edit it) => it.feed(id, leaf, roll)) is not none { chewing.chew(id) }
}

pub fn raise(id: Size) {
  firsts = play((edit it) => it.raise(id)) else return
  for breed in firsts {
    toasts.show("New in your field guide: {breed.title}", kind: :success)
  }
}

pub fn release(id: Size) { _ = play((edit it) => it.release(id)) }

pub fn rename(id: Size, naming: Naming) { _ = play((edit it) => it.rename(id, naming)) }

pub fn start_over() {
  // The new garden hands out the same ids again.
  if play((edit it) => it = Garden()) is not none { chewing.stop_all() }
}
