// The latest brood, to feed and to raise.
import icons { Icon }
import ../chewing
import ../game
import ../rules/advice { Advice, advice_for, chance_for }
import ../rules/anatomy { can_walk }
import ../rules/feeding { Outlook, leaf_name }
import ../rules/garden { Youngster }
import ../rules/gene { Pattern }
import ../screens
import ./branch { DiagramButton, Seats }
import ./forecast { Forecast }
import ./hatching
import ./portrait { Features, Portrait }

pub view Nursery() {
  if game.garden.young.is_empty() {
    <p class="empty paper">"No eggs have hatched yet. Choose a pair, and hatch their brood."</p>
  } else {
    <div class="lead">
      <p>
        "A leaf smudges one gene of its kind, picked by chance: legs turn into a bud, and a bud into a horn, paddle or lamp. To be raised, a youngster must keep a front, a middle and a hind pair of legs, so mind the risk on each leaf."
      </p>
    </div>
    <div class="two-up" class.fresh={hatching.crack_eggs.running}>
      for youngster in game.garden.young key youngster.caterpillar.id {
        <Cot youngster={youngster}/>
      }
    </div>
  }
  <button class="primary onward" on.click={screens.go_to(:pair)}>"Back to the pair"</button>
}

view Cot(youngster: Youngster) {
  live child = youngster.caterpillar
  live name = game.name_of(@child)
  live is_chewing = chewing.is_chewing(@child.id) and not youngster.is_raised
  live advice = advice_for(@child.worn, youngster.room(), game.wanted)

  <article
    class="youngster paper"
    class.chewing={@is_chewing}
    aria-label="Young {@name}"
    tabindex="-1"
  >
    if @is_chewing { <span class="munch">"Chewing…"</span> }
    <header>
      <h2>{@name}</h2>
      <Features strand={@child.worn}/>
      <DiagramButton subject={@child}/>
    </header>
    <div class="hatching">
      <div class="egg"></div>
      <div class="hatchling">
        <Portrait strand={@child.worn} room={11} highlight={youngster.smudged.last()}/>
      </div>
    </div>
    <p class="news" role="status">{news(youngster)}</p>
    if game.aim is not none and not youngster.is_raised {
      <div class="guidance" role="status">
        <Forecast chance={chance_for(@child.worn, youngster.room(), game.wanted)}/>
        if @advice is some(step) {
          <p class="advice">"Advice: " <strong>{step_name(step)}</strong></p>
        }
      </div>
    }
    <footer>
      if not youngster.is_raised {
        for leaf in Pattern.all {
          <LeafButton youngster={youngster} leaf={leaf} is_advised={@advice == some(:feed(leaf))}/>
        }
        <button
          class="raise"
          class.advised={@advice is some(:raise)}
          aria-label="Raise {@name}"
          disabled={not can_walk(@child.worn)}
          on.click={game.raise(@child.id)}
        >
          if @advice is some(:raise) { <BestTag/> }
          "Raise"
        </button>
      } else if game.garden.adult(@child.id) is some(adult) {
        <span>"Make it the next"</span>
        <Seats adult={adult}/>
      }
    </footer>
  </article>
}

table step_name(step: Advice) -> Str {
  :raise      => "Raise"
  :feed(leaf) => leaf_name(leaf)
}

view BestTag() {
  <span class="best"><Icon name={icons.star}/>"Best"</span>
}

fn news(youngster: Youngster) -> Text {
  worn = youngster.caterpillar.worn
  if youngster.is_raised { return "It has grown up, and left the nursery." }
  if not can_walk(worn) {
    return "It can't climb to the branch, so it will live in the clover."
  }

  left = youngster.room()
  hunger = if left == 0 {
    "It's full."
  } else {
    "It has room for {left.with_noun("leaf", "leaves")}."
  }

  at = youngster.smudged.last() else return hunger
  "Gene {at + 1} smudged into a {worn[at].label()}. {hunger}"
}

view LeafButton(youngster: Youngster, leaf: Pattern, is_advised: Bool) {
  var has_focus = false
  var began_too_soon = false
  live id = youngster.caterpillar.id
  live outlook = feeding.outlook(youngster.caterpillar.worn, leaf)
  live is_spent = not youngster.is_hungry() or @outlook == :no_effect

  // A press that began during the chewing doesn't count, even if it's let go afterward. Nor does
  // the second half of a double click, which a player's settings may allow to come later still.
  fn finish_press(event: PointerEvent) {
    if not (@is_spent or @began_too_soon or event.click_count == 2) { game.feed(@id, leaf) }
    @began_too_soon = false
  }

  <button
    class="leaf"
    class.risky={@outlook is :risky(_)}
    class.advised={is_advised}
    class.spent={@is_spent}
    data-leaf={leaf_name(leaf)}
    aria-disabled={@is_spent or chewing.is_chewing(@id)}
    // Disabling a button would take the focus from it.
    disabled={@is_spent and not @has_focus}
    on.focus={@has_focus = true}
    on.blur={@has_focus = false}
    on.pointerdown={@began_too_soon = chewing.is_chewing(@id)}
    on.keydown={if not event.repeat { @began_too_soon = chewing.is_chewing(@id) }}
    on.click={finish_press(event)}
  >
    if is_advised { <BestTag/> }
    <span><Icon name={icons.leaf}/>{leaf_name(leaf)}</span>
    <small>"for {leaf.part}s"</small>
    <small class="odds">{odds_text(@outlook)}</small>
  </button>
}

fn odds_text(outlook: Outlook) -> Text {
  match outlook {
    :no_effect => "no effect"
    :safe => "safe"
    :risky(1) => "takes last pair"
    :risky(one_in) => "1 in {one_in} risk"
  }
}
