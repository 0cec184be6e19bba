// The adults, from which the player chooses a pair.
import icons { Icon }
import ../game
import ../ranking
import ../rules/caterpillar { Caterpillar }
import ../rules/chance { Chance }
import ../rules/garden { Seat }
import ../screens
import ./forecast { Forecast }
import ./portrait { CarriedStrand, Features, Portrait }
import ./renaming { RenameButton }

pub view Branch() {
  // With nothing to aim for, there's no need to try anyone's knots.
  live cards: List<(Caterpillar, Chance)> = if game.wanted.is_empty() {
    ranking.adults.map(it => (it, 0))
  } else {
    ranking.best_first.map(it => (it.adult, it.chance))
  }

  <aside class="branch" aria-labelledby="branch-title">
    <h2 id="branch-title">
      "On the branch " <small>{game.garden.adults.size.with_noun("adult", "adults")}</small>
    </h2>
    <div class="adults" tabindex="-1">
      for (adult, chance) in @cards key adult.id { <Adult adult={adult} chance={chance}/> }
    </div>
  </aside>
}

view Adult(adult: Caterpillar, chance: Chance) {
  live name = game.name_of(adult)

  <article
    class="adult paper"
    class.chosen={game.garden.seat_of(adult.id) is not none}
    aria-label={@name}
  >
    <header>
      <h3>{@name}</h3>
      <small class="muted">{adult.generation()}</small>
      <Seats adult={adult}/>
    </header>
    <Forecast chance={chance} scope=" at its best knot"/>
    <Portrait strand={adult.worn} room={11}/>
    <figure class="carries">
      <figcaption>"carried"</figcaption>
      <CarriedStrand strand={adult.carried} room={max(11, adult.worn.size)}/>
    </figure>
    <footer>
      <Features strand={adult.worn}/>
      if game.garden.can_rename(adult.id) { <RenameButton adult={adult}/> }
      <DiagramButton subject={adult}/>
      if game.garden.can_release(adult.id) {
        <button
          class="icon small ghost"
          aria-label="Let {@name} go"
          data-tip="Let go"
          on.click={ask_to_release(adult)}
        >
          <Icon name={icons.x}/>
        </button>
      }
    </footer>
  </article>
}

pub view Seats(adult: Caterpillar) {
  <div class="seats">
    for seat in Seat.all {
      <button
        class="small"
        aria-label="{seat.label}: {game.name_of(adult)}"
        aria-pressed={game.garden.seat_of(adult.id) == seat}
        on.click={game.choose(seat, adult.id)}
      >
        {seat.label}
      </button>
    }
  </div>
}

pub view DiagramButton(subject: Caterpillar) {
  <button
    class="icon small ghost end"
    aria-label="{game.name_of(subject)}'s strand diagram"
    data-tip="Both strands, and where their repeats began"
    on.click={screens.show_diagram(subject.id)}
  >
    <Icon name={icons.dna}/>
  </button>
}

action ask_to_release(adult: Caterpillar) {
  skip if running

  if await game.confirm(
    "Let {game.name_of(adult)} go?",
    detail: "You won't be able to breed from it again.",
    accept: "Let go",
  ) {
    game.release(adult.id)
  }
}
