// The chosen pair, with the strands that each is about to pass on.
import icons { Icon }
import ../game
import ../ranking
import ../rules/anatomy { pitch }
import ../rules/breeding { Lineup }
import ../rules/caterpillar { Caterpillar }
import ../rules/garden { Seat }
import ../rules/gene { Strand, max_genes }
import ../rules/prospects { brood_chance, hatchling_chance, prospect }
import ./forecast { Forecast }
import ./hatching
import ./portrait { Features, Frame, StrandPicture }
import ./slider { StrandSlider, needs_whole_row }

pub view Pairing() {
  <div class="lead">
    <p>
      "Choose two parents from the branch. Drag a carried strand sideways until it catches on matching genes, and pick the knot where the strands swap tails."
    </p>
    <button class="primary" on.click={hatching.hatch()}>
      <Icon name={icons.egg}/>"Hatch their brood"
    </button>
  </div>
  if game.aim is not none { <BroodAdvice/> }
  <div
    class="two-up"
    class.stacked={Seat.all.any(seat => needs_whole_row(game.garden.lineup(seat)))}
  >
    for seat in Seat.all { <Parent seat={seat} lineup={game.garden.lineup(seat)}/> }
  </div>
}

view BroodAdvice() {
  chance = brood_chance(game.garden.lineup(:mother), game.garden.lineup(:father), game.wanted)
  is_in_reach = not game.wanted.is_empty() and ranking.best_first.any(it => it.chance > 0)

  <div class="brood paper">
    <div role="status"><Forecast chance={chance} scope=" in at least one of the four young"/></div>
    <button disabled={not is_in_reach} on.click={game.seat_best_pair()}>
      <Icon name={icons.star}/>"Best pair"
    </button>
    if game.wanted.is_empty() {
      <p class="out-of-reach">
        "Your field guide is complete, so there's no new breed to aim for."
      </p>
    } else if not is_in_reach {
      <p class="out-of-reach">
        "No adult on the branch has a chance, so this takes more than one brood."
      </p>
    }
  </div>
}

view Parent(seat: Seat, lineup: Lineup) {
  (gold, teal) = lineup.outcome()
  room = max(11, max(gold.size, teal.size))

  <section class="parent paper" aria-label={seat.label}>
    <header>
      <h2>{game.name_of(lineup.parent)} " " <small class="muted">"the {seat.name}"</small></h2>
      if game.aim is not none { <BestKnot seat={seat} parent={lineup.parent}/> }
    </header>
    <StrandSlider key={lineup.parent.id} lineup={lineup} on.cross={game.cross_at(seat, value)}/>
    <div class="nudges">
      <Nudge seat={seat} lineup={lineup} direction={-1}/>
      <p class="slip" role="status">{slip_text(lineup)}</p>
      <Nudge seat={seat} lineup={lineup} direction={1}/>
      <p class="why" role="status">{obstacle_text(lineup)}</p>
    </div>
    <div class="outcomes">
      <p class="ledger">
        "Genes in: {lineup.parent.worn.size} + {lineup.parent.carried.size}. Genes out: {gold.size} + {teal.size}."
      </p>
      <div class="gold"><Outcome strand={gold} room={room}/></div>
      <div class="teal"><Outcome strand={teal} room={room}/></div>
    </div>
  </section>
}

view BestKnot(seat: Seat, parent: Caterpillar) {
  live best = prospect(parent, game.wanted)

  <button
    class="small"
    disabled={@best.knot is none or @best.chance == 0}
    on.click={if @best.knot is some(at) { game.cross_at(seat, at) }}
  >
    <Icon name={icons.star}/>"Best knot"
  </button>
}

fn slip_text(lineup: Lineup) -> Text {
  if lineup.crossing is none { return "They can't cross, so there's no trade" }
  if lineup.slip() != 0 {
    return "Slipped by {lineup.slip().abs().with_noun("gene", "genes")}"
  }

  if lineup.places().all(it => it.slip() == 0) {
    "Straight, with nowhere to slip"
  } else {
    "Lined up straight"
  }
}

// Says why an arrow is off, or why both are.
fn obstacle_text(lineup: Lineup) -> Text {
  (left, right) = (lineup.obstacle(-1), lineup.obstacle(1))
  if left is none and right is none { return "" }
  place = if lineup.crossing is none {
    ""
  } else if right is none {
    " further left"
  } else if left is none {
    " further right"
  } else if lineup.slip() == 0 {
    " out of line"
  } else {
    " at any other slip"
  }

  if left is some(:too_long) or right is some(:too_long) {
    "The only matches{place} would pass the limit of {max_genes} genes."
  } else {
    "No genes match{place}."
  }
}

view Nudge(seat: Seat, lineup: Lineup, direction: Int) {
  live next = lineup.next(direction)
  live side = if direction < 0 { "left" } else { "right" }

  <button
    class="icon"
    aria-label="Slide {game.name_of(lineup.parent)}'s strand {@side}"
    disabled={@next is none}
    on.click={if @next is some(at) { game.cross_at(seat, at) }}
  >
    <Icon name={if direction < 0 { icons.arrow_left } else { icons.arrow_right }}/>
  </button>
}

view Outcome(strand: Strand, room: Int) {
  // The two new strands start at the same place, so that it's plain which is longer.
  frame = Frame { left: 12, width: room * pitch + 20 }

  <StrandPicture
    class="new-strand"
    style.--natural-width="{frame.width}px"
    kind="New"
    strand={strand}
    frame={frame}
  />
  <div class="notes">
    <Features strand={strand}/>
    <Forecast chance={hatchling_chance(strand, game.wanted)}/>
  </div>
}
