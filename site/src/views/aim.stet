// The choice of what to aim for.
import ../game
import ../rules/aim { Aim }
import ../rules/breeds { Breed }

pub view AimPicker() {
  choices: List<Aim?> = [none, some(:new_breed)] + Breed.all.map(it => some(Aim.breed(it)))

  <label class="aim">
    "Aim for"
    <select
      class="picker"
      value={choices.find(game.aim) else panic("every aim is a choice")}
      on.change={game.aim_for(choices[value])}
    >
      for i, choice in choices key i {
        <option value="{i}">{choice?.title() else "Nothing"}</option>
      }
    </select>
  </label>
}
