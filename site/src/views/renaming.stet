// The button and the box that give an adult a new name.
import browser
import widgets/dialog
import ../game
import ../rules/caterpillar { Caterpillar }
import ../rules/garden { Garden }
import ../rules/nickname { Refusal, max_characters, max_marks, max_parts, read_name }

// `garden` is the one that the player saw when the box opened.
data Request { adult: Caterpillar, garden: Garden }

var request: Request? = none

pub view RenameButton(adult: Caterpillar) {
  <button
    class="small ghost"
    aria-label="Rename {game.name_of(adult)}"
    on.click={@request = Request { adult, garden: game.garden }}
  >
    "Rename"
  </button>
}

pub view Renaming() {
  if @request is some(asked) { <RenameBox asked={asked} on.close={@request = none}/> }
}

view RenameBox(asked: Request, on.close) {
  var typed = asked.garden.name_of(asked.adult)
  var refusal: Refusal? = none

  fn accept() {
    naming = read_name(@typed) catch reason {
      @refusal = reason
      return Window.focus("new-name")
    }

    game.rename(asked.garden, asked.adult.id, naming)
    on.close()
  }

  <dialog.Dialog class="renaming" aria-labelledby="renaming-title" on.close={on.close()}>
    <form on.submit={accept()}>
      <h2 id="renaming-title">"Rename {asked.garden.name_of(asked.adult)}"</h2>
      <label>
        "Name"
        <input
          id="new-name"
          autofocus
          autocomplete="off"
          aria-invalid={@refusal is not none}
          aria-describedby="new-name-hint"
          value={edit @typed}
          on.input={@refusal = none}
          on.mount={element.select()}
        />
      </label>
      <div id="new-name-hint">
        if @refusal is some(reason) {
          <p class="danger" role="alert">{explain(reason)}</p>
        } else {
          <p class="muted">"Leave it empty to go back to {asked.adult.name}."</p>
        }
      </div>
      <footer>
        <button type="button" on.click={on.close()}>"Cancel"</button>
        <button class="primary">"Save"</button>
      </footer>
    </form>
  </dialog.Dialog>
}

fn explain(refusal: Refusal) -> Text {
  match refusal {
    :too_long => "That's too long: a name has {max_characters} characters at most."
    :sets_direction => "That has a hidden character that could turn the words around it backward."
    :piles_marks =>
      "That could cover other words: a letter has {max_marks} accents or marks at most."
    :chains_parts => "That could cover other words: a character joins {max_parts} parts at most."
  }
}
