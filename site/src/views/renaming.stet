// The button and the box that give an adult a new name.
import browser
import widgets/dialog
import ../game
import ../rules/caterpillar { Caterpillar }
import ../rules/nickname { Naming, Refusal, max_characters, max_marks, max_parts, read_name }

// The box keeps the name that it opened with, even if another tab changes that meanwhile.
data Question { name: Text, hatched_as: Text, answer: Answer? = none }
type Answer = save(Naming) | cancel

var question: Question? = none

pub view RenameButton(adult: Caterpillar) {
  <button
    class="small ghost"
    aria-label="Rename {game.name_of(adult)}"
    on.click={ask_to_rename(adult)}
  >
    "Rename"
  </button>
}

action ask_to_rename(adult: Caterpillar) {
  skip if running

  @question = Question { name: game.name_of(adult), hatched_as: adult.name }
  if await game.ask(() => await new_name()) is some(naming) { game.rename(adult.id, naming) }
  @question = none
}

fn new_name() -> Naming? {
  await until @question?.answer is not none
  if @question?.answer is some(:save(naming)) { naming } else { none }
}

pub view Renaming() {
  if @question is some(asked) {
    <RenameBox asked={asked} on.answer={if edit @question is some(it) { it.answer = value }}/>
  }
}

view RenameBox(asked: Question, on.answer: Answer) {
  var typed = asked.name
  var refusal: Refusal? = none

  fn accept() {
    naming = read_name(@typed) catch reason {
      @refusal = reason
      return Window.focus("new-name")
    }

    on.answer(:save(naming))
  }

  <dialog.Dialog class="renaming" aria-labelledby="renaming-title" on.close={on.answer(:cancel)}>
    <form on.submit={accept()}>
      <h2 id="renaming-title">"Rename {asked.name}"</h2>
      <label>
        "Name"
        <input
          id="new-name"
          autofocus
          autocomplete="off"
          aria-invalid={@refusal is not none}
          aria-describedby="new-name-hint"
          value={edit @typed}
          on.input={@refusal = none}
          on.mount={element.select()}
        />
      </label>
      <div id="new-name-hint">
        if @refusal is some(reason) {
          <p class="danger" role="alert">{explain(reason)}</p>
        } else {
          <p class="muted">"Leave it empty to go back to {asked.hatched_as}."</p>
        }
      </div>
      <footer>
        <button type="button" on.click={on.answer(:cancel)}>"Cancel"</button>
        <button class="primary">"Save"</button>
      </footer>
    </form>
  </dialog.Dialog>
}

fn explain(refusal: Refusal) -> Text {
  match refusal {
    :too_long => "That's too long: a name has {max_characters} characters at most."
    :sets_direction => "That has a hidden character that could turn the words around it backward."
    :piles_marks =>
      "That could cover other words: a letter has {max_marks} accents or marks at most."
    :chains_parts => "That could cover other words: a character joins {max_parts} parts at most."
  }
}
