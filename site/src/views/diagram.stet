// Where each of one caterpillar's repeats began.
import extra/zoomable { Zoomable }
import ../game
import ../rules/caterpillar { Caterpillar }
import ../rules/gene { Gene }
import ../rules/repeats { Repeat, repeats }
import ../screens
import ./picker { Picker }
import ./portrait { Features }
import ./repeat_tree { RepeatTree }

pub view Diagram() {
  everyone = game.garden.everyone()
  subject = everyone.first_where(it => it.id == screens.subject) else everyone.first() else return

  <div class="lead">
    <p>
      "Follow a repeat's line down to the dot where it began, on the line of the gene that it copies. A hollow dot means that gene has since been traded away."
    </p>
    <Picker
      label="Caterpillar"
      choices={everyone}
      chosen={subject.id}
      on.pick={screens.pick_subject(value)}
    />
  </div>
  <div class="stack" key={subject.id}>
    <Sheet subject={subject} strand={subject.worn} is_worn={true}/>
    <Sheet subject={subject} strand={subject.carried} is_worn={false}/>
  </div>
}

view Sheet(subject: Caterpillar, strand: [Gene], is_worn: Bool) {
  kind = if is_worn { "worn" } else { "carried" }
  room = max(12, max(subject.worn.size, subject.carried.size))

  <section class="diagram paper" data-strand={kind}>
    <header>
      <h2>"{game.name_of(subject)}'s {kind} strand"</h2>
      if subject.birth is some(birth) {
        <small class="muted">
          "from {game.name_of_parent(if is_worn { birth.worn_from } else { birth.carried_from })}"
        </small>
      }
      <Features strand={strand}/>
    </header>
    <Zoomable label="Diagram of the {kind} strand">
      <RepeatTree strand={strand} room={room} shows_body={is_worn}/>
    </Zoomable>
    <details>
      <summary>"The {kind} strand's repeats in words"</summary>
      for repeat in repeats(strand) { <p>{story(repeat)}</p> }
      if repeats(strand).is_empty() { <p>"It has none."</p> }
    </details>
  </section>
}

fn story(repeat: Repeat) -> Text {
  source = if repeat.source is some(at) { "gene {at + 1}" } else { "a gene that was traded away" }
  beginning = match repeat.origin {
    :wild(_) => "long ago, in the wild"
    :slip(brood, parent) => "when {game.name_of_parent(parent)}'s strands crossed for brood {brood}"
  }

  "Gene {repeat.at + 1} repeats {source}. It began {beginning}."
}
