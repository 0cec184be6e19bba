// A strand in SVG, as a row of tiles that are spaced like a body's segments.
import page
import ../rules/anatomy { pitch, segments }
import ../rules/gene { Gene }
import ./creature { Bud, Legs, Marks, Part }
import ./gene_name

pub view Tiles(strand: [Gene]) {
  var id = page.uuid()

  fn ask_name(event: PointerEvent, number: Int, name: Str) {
    gene_name.press_tile(event, "#strand-{@id} > [data-gene='{name}']:nth-child({number})", name)
  }

  <g class="strand" id="strand-{@id}">
    for i, segment in segments(strand) {
      name = segment.gene.label()
      <g
        class="tile"
        data-gene={name}
        transform="translate({segment.x} 0)"
        on.pointerdown={ask_name(event, i + 1, name)}
      >
        <title>{name}</title>
        <Tile gene={segment.gene}/>
      </g>
    }
  </g>
}

// The line that a strand's tiles are strung on.
pub view Thread(genes: Int) {
  <path class="thread" d="M{pitch / 2 - 4} 0h{genes * pitch + 8}"/>
}

// A tile has its gene's pattern on top, and a small picture of what it grows underneath.
pub view Tile(gene: Gene) {
  <g class="form-{gene.form.name} pattern-{gene.pattern.name}">
    <rect class="card-back" x="-15" y="-23" width="30" height="46" rx="8"/>
    <path class="swatch" d="M-15-1v-14q0-8 8-8h14q8 0 8 8v14z"/>
    <g transform="translate(0 -12) scale(0.6)"><Marks pattern={gene.pattern}/></g>
    match gene.form {
      :bare => {}
      :legs => <g transform="translate(1 5) scale(0.55)"><Legs/></g>
      :bud => <g transform="translate(0 18) scale(0.6)"><Bud/></g>
      :part => <g transform="translate(0 21) scale(0.42)"><Part pattern={gene.pattern}/></g>
    }
  </g>
}
