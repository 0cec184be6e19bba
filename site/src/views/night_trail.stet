// Sends an adult down the night trail, as far as its parts will take it.
import ../game
import ../rules/caterpillar { Caterpillar }
import ../rules/trail { Stop, furthest_stop }
import ./picker { Picker }
import ./scenery { Scene }

const leg_time = 2400ms

pub view NightTrail() {
  var picked: Size? = none

  adults = game.garden.adults
  walker = adults.first_where(it => it.id == @picked)
    else adults.min_by(it => -Int(furthest_stop(it.worn)))
    else return

  <div class="lead">
    <p>
      "A moonflower blooms past the bramble, the pond and the hollow log. It takes a horn, a paddle and a lamp to get there."
    </p>
    <Picker label="Walker" choices={adults} chosen={walker.id} on.pick={@picked = value}/>
  </div>
  <Walk key={walker.id} walker={walker}/>
}

view Walk(walker: Caterpillar) {
  var stop = Stop.gate
  var is_walking = false

  task walk {
    run while @is_walking

    for next in Stop.all[1..=Int(furthest_stop(walker.worn))] {
      @stop = next
      await sleep(leg_time)
    }

    @is_walking = false
  }

  <Scene strand={walker.worn} stop={@stop} is_walking={@is_walking}/>
  <div class="lead caption">
    <p role="status">"{game.name_of(walker)} {narration(@stop, @is_walking)}"</p>
    <button
      class="primary"
      disabled={@is_walking}
      on.click={if @stop == :gate { @is_walking = true } else { @stop = :gate }}
    >
      if @stop == :gate or @is_walking { "Set off" } else { "Go home" }
    </button>
  </div>
}

table narration(stop: Stop, is_on_the_way: Bool) -> Str {
  :gate       | _     => "waits in the moonlight."
  :bramble    | true  => "sets off."
  :bramble    | false => "can't get through the bramble without a horn."
  :pond       | true  => "tosses the bramble aside."
  :pond       | false => "can't cross the pond without a paddle."
  :log        | true  => "rows across the pond."
  :log        | false => "won't go into the hollow log without a lamp."
  :moonflower | true  => "lights up the hollow log."
  :moonflower | false => "reaches the moonflower, and dreams of the moth that it will be."
}
