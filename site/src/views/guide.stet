// The field guide, and the suggestion of what to breed next.
import icons { Icon }
import ../game
import ../rules/breeds { Breed, hint }
import ../rules/notation
import ./aim { AimPicker }
import ./portrait { Portrait }

pub view Guide() {
  <div class="lead">
    <p>
      "You've raised {game.garden.finds.size} of the {Breed.all.size} breeds, in {game.garden.broods.with_noun("brood", "broods")}."
    </p>
  </div>
  <div class="plates">
    for breed in Breed.all { <Plate breed={breed}/> }
  </div>
}

view Plate(breed: Breed) {
  <article class="plate paper" aria-label={breed.title}>
    <h2>{breed.title} " " <small>"has {breed.description}"</small></h2>
    if game.garden.first_of(breed) is some(first) {
      <Portrait strand={first.worn} room={9}/>
      <p class="credit">"First raised: {game.name_of(first)}, {first.generation()}"</p>
    } else {
      <div class="shadow" aria-hidden="true">
        <Portrait strand={notation.strand(breed.specimen)} room={9}/>
      </div>
      <p class="muted">{hint(breed)}</p>
    }
  </article>
}

pub view NextGoal() {
  <div class="goal">
    <Icon name={icons.sparkles}/>
    if game.aim is some(:breed(breed)) {
      <p><strong>"A {breed.title} has {breed.description}."</strong> " {hint(breed)}"</p>
    } else if Breed.all.first_where(it => game.garden.first_of(it) is none) is some(breed) {
      <p><strong>"Next, raise one with {breed.description}."</strong> " {hint(breed)}"</p>
    } else {
      <p><strong>"Your field guide is complete."</strong> " Breed whatever you like."</p>
    }
    <AimPicker/>
  </div>
}
