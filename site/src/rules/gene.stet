// Genes, and how alike two of them are.
import json { Json }

// The longest strand that still fits on the page.
pub const max_genes = 18

// A gene's pattern never changes. It decides which legs the gene grows, and what they can become.
pub table Pattern | place: Str | part: Str {
  zigzag          | "front"    | "horn"
  wave            | "middle"   | "paddle"
  spot            | "hind"     | "lamp"
}

// What a gene grows. Each form is one shade of purple darker than the one before it.
pub table Form | shade: Int {
  bare         | 0
  legs         | 1
  bud          | 2
  part         | 3
}

// Where a copy was made. The wild copies are numbered only to tell them apart.
pub type Origin = wild(number: Int) | slip(brood: Int, parent: Text)

// `history` has each copying that led to this gene, oldest first. An original has none.
pub data Gene { pattern: Pattern, form: Form, history: List<Origin> = [] }
pub Gene is Json

// A strand's genes run from head to tail.
pub type Strand = List<Gene> where 1 <= it.size <= max_genes

// Returns how many shades apart two genes are, or none if their patterns differ.
pub fn difference(a: Gene, b: Gene) -> Int? {
  if a.pattern != b.pattern { return none }
  (a.form.shade - b.form.shade).abs()
}

pub fn Gene.label(self) -> Text {
  match @form {
    :bare => "bare {@pattern.name}"
    :legs => "{@pattern.place} legs"
    :bud => "{@pattern.part} bud"
    :part => "{@pattern.part}"
  }
}
