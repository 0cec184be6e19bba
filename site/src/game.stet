// The player's garden, which is saved after each move. Chance enters the game only here.
import storage
import widgets/toasts
import ./rules/dice
import ./rules/garden { Garden, Seat }
import ./rules/gene { Pattern }
import ./rules/trade { Crossing }

live saved = storage.slot("garden", Garden())
pub live garden = @saved.value
pub live is_unreadable = @saved.is_unreadable

pub fn choose(seat: Seat, id: Size) {
  roll = dice.throw().number
  @saved.change(it => it.choose(seat, id, roll))
}

pub fn cross_at(seat: Seat, at: Crossing) { @saved.change(it => it.cross_at(seat, at)) }

pub fn hatch() { @saved.change(it => it.hatch()) }

pub fn feed(id: Size, leaf: Pattern) {
  roll = dice.throw()
  @saved.change(it => it.feed(id, leaf, roll))
}

pub fn raise(id: Size) {
  for breed in @saved.change(it => it.raise(id)) {
    toasts.show("New in your field guide: {breed.title}", kind: :success)
  }
}

pub fn release(id: Size) { @saved.change(it => it.release(id)) }

pub fn start_over() { @saved.set(Garden()) }
