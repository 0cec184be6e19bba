import ../game
import ../rules/caterpillar { Caterpillar }

pub view Picker(label: Str, choices: [Caterpillar], chosen: Size, on.pick: Size) {
  <select class="picker" aria-label={label} value={chosen} on.change={on.pick(value)}>
    for choice in choices {
      // A browser runs an option's plain spaces together, whatever its style.
      name = game.name_of(choice).replace("  ", " \u{a0}")
      <option value="{choice.id}">"{name} ({choice.generation()})"</option>
    }
  </select>
}
