import ./views/branch { Branch }
import ./views/pairing { Pairing }

view Page() {
  <div class="page light">
    <header class="masthead">
      <hgroup>
        <h1>"The " <em>"Smudged Copy"</em> " Caterpillars"</h1>
        <p>
          "One gene, one segment. Breed spare copies, and smudge them into horns, paddles and lamps."
        </p>
      </hgroup>
    </header>
    <main><Pairing/></main>
    <Branch/>
  </div>
}
