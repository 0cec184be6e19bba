import widgets/dialog
import ../rules/garden { appetite }
import ../rules/gene { max_genes }
import ../rules/notation
import ../rules/trade { tolerance }
import ./portrait { Portrait }
import ./strand { Tile }

pub view Help(on.close) {
  sampler = notation.strand("z.LBP w.LBP s.LBP")

  <dialog.Dialog class="help" aria-label="How it works" on.close={on.close()}>
    <h2 tabindex="-1" autofocus>"How it works"</h2>
    <Portrait strand={sampler} room={12}/>
    <ol class="legend" aria-label="Its genes, from head to tail">
      for gene in sampler key gene.label() {
        <li>
          <svg viewBox="-17 -25 34 50" aria-hidden="true"><Tile gene={gene}/></svg>
          {gene.label()}
        </li>
      }
    </ol>
    <p>
      <strong>"Genes. "</strong>
      "Zigzags grow front legs and horns, waves grow middle legs and paddles, and spots grow hind legs and lamps. Each comes in four shades: bare, legs, bud and finished part. Tap a tile for its name."
    </p>
    <p>
      <strong>"Slips. "</strong>
      "A caterpillar wears one strand and carries another. They can cross where the genes on each side of the knot face genes of their own pattern, at most {tolerance} shades off in all. Repeats let that happen out of line, so one new strand gains what the other loses. A strand holds up to {max_genes} genes."
    </p>
    <p>
      <strong>"Broods. "</strong>
      "Each of the four young wears a new strand from one parent, and carries one from the other."
    </p>
    <p>
      <strong>"Leaves. "</strong>
      "A youngster can eat {appetite}. Each darkens one pair of legs or one bud by a shade, and its own young inherit that. The risk on a leaf is the chance that it takes a needed pair."
    </p>
    <p class="muted">
      "The caterpillars are invented, but the slip is real. It's called unequal crossing over, and copied genes are how you came to tell red from green."
    </p>
    <button class="primary" on.click={on.close()}>"Close"</button>
  </dialog.Dialog>
}
