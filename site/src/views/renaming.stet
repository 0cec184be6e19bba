// The button and the box that give an adult a new name.
import browser
import widgets/dialog
import ../game
import ../rules/caterpillar { Caterpillar }
import ../rules/garden { Garden }
import ../rules/nickname { max_characters, read_name }

// `garden` is the one that the player saw when the box opened.
data Request { adult: Caterpillar, garden: Garden }

var request: Request? = none

pub view RenameButton(adult: Caterpillar) {
  <button
    class="small ghost"
    aria-label="Rename {game.name_of(adult)}"
    on.click={@request = Request { adult, garden: game.garden }}
  >
    "Rename"
  </button>
}

pub view Renaming() {
  if @request is some(asked) { <RenameBox asked={asked} on.close={@request = none}/> }
}

view RenameBox(asked: Request, on.close) {
  var typed = asked.garden.name_of(asked.adult)
  var is_refused = false

  fn accept() {
    if read_name(@typed) is some(naming) {
      game.rename(asked.garden, asked.adult.id, naming)
      on.close()
    } else {
      @is_refused = true
      Window.focus("new-name")
    }
  }

  <dialog.Dialog class="renaming" aria-labelledby="renaming-title" on.close={on.close()}>
    <form on.submit={accept()}>
      <h2 id="renaming-title">"Rename {asked.garden.name_of(asked.adult)}"</h2>
      <label>
        "Name"
        <input
          id="new-name"
          autofocus
          autocomplete="off"
          aria-invalid={@is_refused}
          aria-describedby="new-name-hint"
          value={edit @typed}
          on.input={@is_refused = false}
          on.mount={element.select()}
        />
      </label>
      <div id="new-name-hint">
        if @is_refused {
          <p class="danger" role="alert">
            "That's too long: a name has {max_characters} characters at most."
          </p>
        } else {
          <p class="muted">"Leave it empty to go back to {asked.adult.name}."</p>
        }
      </div>
      <footer>
        <button type="button" on.click={on.close()}>"Cancel"</button>
        <button class="primary">"Save"</button>
      </footer>
    </form>
  </dialog.Dialog>
}
