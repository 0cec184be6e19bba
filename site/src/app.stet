import widgets/dialog
import widgets/tabs
import widgets/toasts
import widgets/tooltips
import ./screens { Screen }
import ./views/branch { Branch }
import ./views/diagram { Diagram }
import ./views/guide { Guide, NextGoal }
import ./views/night_trail { NightTrail }
import ./views/nursery { Nursery }
import ./views/pairing { Pairing }

view Page() {
  <div class="page light">
    <header class="masthead">
      <hgroup>
        <h1>"The " <em>"Smudged Copy"</em> " Caterpillars"</h1>
        <p>
          "One gene, one segment. Breed spare copies, and smudge them into horns, paddles and lamps."
        </p>
      </hgroup>
    </header>
    <Screens/>
    <Branch/>
    <tooltips.Tooltips/>
    <toasts.ToastList/>
    <dialog.ConfirmDialog/>
  </div>
}

view Screens() {
  <main>
    <NextGoal/>
    <div id="screens-top" tabindex="-1">
      <tabs.Tabs
        id="screens"
        aria-label="Places in the garden"
        items={Screen.all}
        selected={screens.current}
        on.select={screens.select(value)}
      >
        view label(screen) { {screen.label} }
      </tabs.Tabs>
    </div>
    <tabs.Panel id="screens">
      match screens.current {
        :pair => <Pairing/>
        :nursery => <Nursery/>
        :diagram => <Diagram/>
        :trail => <NightTrail/>
        :guide => <Guide/>
      }
    </tabs.Panel>
  </main>
}
