import widgets/dialog
import widgets/tabs
import widgets/toasts
import widgets/tooltips
import ./chewing
import ./game
import ./rules/garden
import ./screens { Screen }
import ./views/branch { Branch }
import ./views/diagram { Diagram }
import ./views/gene_name { GeneName }
import ./views/guide { Guide, NextGoal }
import ./views/help { Help }
import ./views/night_trail { NightTrail }
import ./views/nursery { Nursery }
import ./views/pairing { Pairing }
import ./views/renaming { Renaming }

// Every move and every question goes through the check that the garden is the one the player saw.
claim never uses Storage.set except [game.play]
claim never uses dialog.confirm except [game.confirm]

// No control can feed a youngster without the check that it has finished chewing.
claim before garden.Garden.feed(_, id) { chewing.is_chewing(id) returned false }

// No control can hatch over a youngster that's at stake, unless the player has said yes.
claim before garden.Garden.hatch(current) {
  current.at_stake().is_empty() or game.confirm returned true
}

view Page() {
  var shows_help = false

  <div
    class="page light"
    on.pointermove={gene_name.follow(event)}
    on.pointerup={gene_name.end_press()}
    on.pointercancel={gene_name.cancel_press()}
  >
    <header class="masthead">
      <hgroup>
        <h1>"The " <em>"Smudged Copy"</em> " Caterpillars"</h1>
        <p>
          "One gene, one segment. Breed spare copies, and smudge them into horns, paddles and lamps."
        </p>
      </hgroup>
      <div class="row">
        <button class="ghost" on.click={@shows_help = true}>"How it works"</button>
        <button class="ghost" on.click={start_over()}>"New garden"</button>
      </div>
    </header>
    <Screens/>
    <Branch/>
    if @shows_help { <Help on.close={@shows_help = false}/> }
    <Renaming/>
    <GeneName/>
    <tooltips.Tooltips/>
    <toasts.ToastList class.lifted={game.is_unsaved}/>
    <dialog.ConfirmDialog/>
  </div>
  if game.is_unsaved {
    <p class="unsaved" role="alert">
      "Your changes couldn't be saved on this device. Closing or reloading the page will lose them."
    </p>
  }
}

view Screens() {
  <main>
    if game.is_unreadable {
      <p class="alert warning">"Your saved garden couldn't be read, so this is a new one."</p>
    }
    <NextGoal/>
    <div id="screens-top" tabindex="-1">
      <tabs.Tabs
        id="screens"
        aria-label="Places in the garden"
        items={Screen.all}
        selected={screens.current}
        on.select={screens.select(value)}
      >
        view label(screen) { {screen.label} }
      </tabs.Tabs>
    </div>
    <tabs.Panel id="screens">
      match screens.current {
        :pair => <Pairing/>
        :nursery => <Nursery/>
        :diagram => <Diagram/>
        :trail => <NightTrail/>
        :guide => <Guide/>
      }
    </tabs.Panel>
  </main>
}

action start_over() {
  skip if running

  detail = "This lets go of every caterpillar that you've bred, and empties your field guide."
  if await game.confirm(
    "Start a new garden?",
    detail: detail,
    accept: "Start over",
    is_destructive: true,
  ) {
    game.start_over()
    screens.go_to(:pair)
  }
}
