import widgets/dialog
import ../rules/feeding { appetite }
import ../rules/gene { max_genes }
import ../rules/nickname { max_characters }
import ../rules/notation
import ../rules/trade { tolerance }
import ./portrait { Portrait }
import ./strand { Tile }

pub view Help(on.close) {
  sampler = notation.strand("z.LBP w.LBP s.LBP")

  <dialog.Dialog class="help" aria-label="How it works" on.close={on.close()}>
    <h2 tabindex="-1" autofocus>"How it works"</h2>
    <Portrait strand={sampler} room={12}/>
    <ol class="legend" aria-label="Its genes, from head to tail">
      for gene in sampler key gene.label() {
        <li>
          <svg viewBox="-17 -25 34 50" aria-hidden="true"><Tile gene={gene}/></svg>
          {gene.label()}
        </li>
      }
    </ol>
    <p>
      <strong>"Genes. "</strong>
      "Zigzags grow front legs and horns, waves grow middle legs and paddles, and spots grow hind legs and lamps. Each comes in four shades: bare, legs, bud and finished part. Tap a tile for its name."
    </p>
    <p>
      <strong>"Slips. "</strong>
      "A caterpillar wears one strand and carries another. They can cross where the genes on each side of the knot face genes of their own pattern, at most {tolerance} shades off in all. Repeats let that happen out of line, so one new strand gains what the other loses. A strand holds up to {max_genes} genes. When an arrow is off, the line under it says whether no genes match there or a strand would be too long."
    </p>
    <p>
      <strong>"Broods. "</strong>
      "Each of the four young wears a new strand from one parent, and carries one from the other. A card on the branch shows both, and in a strand diagram each repeat has a line to a dot of its own."
    </p>
    <p>
      <strong>"Leaves. "</strong>
      "A youngster can eat {appetite}. Each darkens one pair of legs or one bud by a shade, and its own young inherit that. The risk on a leaf is the chance that it takes a needed pair."
    </p>
    <p>
      <strong>"Aims. "</strong>
      "Aim for a breed, or for any that your field guide lacks, and the page advises you one brood ahead. The aim is saved with your garden, and changes nothing in it."
    </p>
    <p>
      <strong>"Chances. "</strong>
      "A youngster's chance is how likely it is to end up fit to raise as your aim, if you choose each leaf well after seeing the last meal, and stop when it fits. Each new strand shows the chance of the one that would wear it, and the brood shows the chance that at least one of the four succeeds. Chances are compared exactly, and shown rounded down."
    </p>
    <p>
      <strong>"Advice. "</strong>
      "The button marked Best is Raise if a youngster fits your aim now, and otherwise its best leaf. Among equals, that's the one that needs the fewest meals, and then the leftmost. One with no chance gets no advice. Hatching asks before it leaves behind one that you're advised to raise."
    </p>
    <p>
      <strong>"Best knot and Best pair. "</strong>
      "A parent's best knot makes it likeliest that at least one of the two young that wear its strands succeeds. Among equals, it's the smallest slip, and then the nearest to the head. Strands that can't cross count as passed on whole. The branch shows each adult's chance there, best first, and Best pair seats the first two at their best knots. If none has a chance, your aim takes more than one brood."
    </p>
    <p>
      <strong>"Names. "</strong>
      "Press Rename to give any adult but the wild three a name of up to {max_characters} characters. An empty or invisible one gives back the name that it hatched with. The name shows everywhere, even on the strands of young that have already hatched, and stays there and in the field guide if you let the adult go. Names are saved with your garden, and change nothing else in it."
    </p>
    <p class="muted">
      "The caterpillars are invented, but the slip is real. It's called unequal crossing over, and copied genes are how you came to tell red from green."
    </p>
    <button class="primary" on.click={on.close()}>"Close"</button>
  </dialog.Dialog>
}
