// A short way to write strands by hand. In "z.L. wP sB", each word is a run of one pattern, which
// its first letter names. Then "." is a bare gene, "L" is legs, "B" is a bud and "P" is a part.
import ./gene { Form, Gene, Pattern, Strand }

table symbol(form: Form) -> Str {
  :bare => "."
  :legs => "L"
  :bud  => "B"
  :part => "P"
}

pub fn strand(text: Str) -> Strand {
  var genes = List<Gene>()
  for word in text.words() {
    pattern = Pattern.all.first_where(it => it.name[0] == word[0]) else panic("unknown pattern")
    for letter in word.bytes[1..] {
      form = Form.all.first_where(it => symbol(it)[0] == letter) else panic("unknown form")
      genes.push(Gene { pattern, form })
    }
  }

  genes
}

pub fn spell(genes: [Gene]) -> Text {
  var text = ""
  for i, gene in genes {
    if i == 0 or genes[i - 1].pattern != gene.pattern {
      text.add(" {gene.pattern.name.first_bytes(1)}")
    }

    text.add(symbol(gene.form))
  }

  text.trim()
}

expect spell(strand("z.L. wP sB")) == "z.L. wP sB"

expect strand("z.L wB sP").map(it => it.label())
  == ["bare zigzag", "front legs", "paddle bud", "lamp"]
