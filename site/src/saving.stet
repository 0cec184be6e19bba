// How every move is guarded and saved.
//
// A player decides on a move by what the page shows, so it's made only on that very garden. Another
// tab can change the garden at two times: while a question is open, which `ask` guards, and before
// this tab has heard of it, which `play` guards.
part of game

const save_key = "garden"

// The slot's own notice doesn't come back once it's dismissed, so the page draws `is_unsaved`.
live slot = storage.slot(save_key, Garden(), shows_notice: false)
pub live garden = @slot.value
pub live is_unreadable = @slot.is_unreadable
pub live is_unsaved = @slot.has_failed

// Makes a move, saves it and returns its result. If another tab has saved a newer garden, this
// shows that instead, and returns none.
pub fn play<R: Owned>(make_move: pure fn(edit Garden) -> R) -> R? {
  seen = @garden
  outcome = @slot.change(it => if it == seen { some(make_move(edit it)) } else { none })
  if outcome is none { say_it_changed() } else { replace_any_refused_save() }
  save_if_site_data_was_cleared()
  outcome
}

// Waits for the player's answer to a question. Returns none if they give none, or if the garden is
// no longer the one that they were asked about.
pub fn ask<A: Owned>(question: fn() -> A?) -> A? {
  seen = copy @garden
  answer = try await question()
  if @garden == seen { return answer }
  say_it_changed()
  none
}

// Asks a yes-or-no question before a move.
pub fn confirm(
  title: Str,
  detail: Str = "",
  accept: Str? = none,
  decline: Str? = none,
  is_destructive: Bool = false,
) -> Bool {
  yes = await ask(() => {
    is_agreed = await dialog.confirm(
      title,
      detail: detail,
      accept: accept,
      decline: decline,
      is_destructive: is_destructive,
    )

    if is_agreed { some(true) } else { none }
  })

  yes is not none
}

fn say_it_changed() {
  toasts.show("The garden has changed in another tab, so that move wasn't made.")
}

// A new garden stands in for a save that was refused, and the first move has to replace that save.
// But a slot writes only a value that has changed, even by `set`, and a move such as starting over
// leaves the garden just like the stand-in. So this saves it with the pair swapped, which always
// differs, and then as it is. The first write has the slot put the refused text aside.
fn replace_any_refused_save() {
  if not @is_unreadable { return }
  played = copy @garden
  @slot.change(it => it.choose(:mother, played.lineup(:father).parent.id, 0))
  @slot.set(played)
}

// A slot with unsaved moves won't write over a save that has changed since, even to nothing. But a
// player may well clear the site's data to make room, and then there's no other garden to spare.
fn save_if_site_data_was_cleared() {
  if @is_unsaved and Storage.get(:local, save_key) is none { @slot.set(@garden) }
}
