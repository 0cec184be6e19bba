// The choice of what to aim for.
import ../game
import ../rules/aim { Aim }
import ../rules/breeds { Breed }

pub view AimPicker() {
  choices: List<Aim?> = [none, some(:new_breed)] + Breed.all.map(it => some(Aim.breed(it)))

  <label class="aim">
    "Aim for"
    <select
      class="picker"
      value={choices.find(game.garden.aim) else panic("every aim is a choice")}
      on.change={game.aim_for(choices[value])}
    >
      for i, choice in choices key i { <option value="{i}">{title(choice)}</option> }
    </select>
  </label>
}

table title(choice: Aim?) -> Str {
  none                => "Nothing"
  some(:new_breed)    => "Any new breed"
  some(:breed(breed)) => breed.title
}
