import ../game
import ../rules/caterpillar { Caterpillar }

pub view Picker(label: Str, choices: [Caterpillar], chosen: Size, on.pick: Size) {
  <select class="picker" aria-label={label} value={chosen} on.change={on.pick(value)}>
    for choice in choices {
      <option value="{choice.id}">"{game.name_of(choice)} ({choice.generation()})"</option>
    }
  </select>
}
