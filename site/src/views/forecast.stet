import icons { Icon }
import ../game
import ../rules/chance { Chance, describe_chance }

// Every chance on the page is shown by this view, after the name of the aim. With no aim, none is.
pub view Forecast(chance: Chance, scope: Str = "") {
  aim = game.aim else return

  <p class="forecast" class.hopeless={chance == 0}>
    <Icon name={icons.target}/>
    "{aim.title()}{scope}: "
    <strong class="chance">{describe_chance(chance)}</strong>
  </p>
}
