// What a strand grows into.
import ./gene { Form, Gene, Pattern }

// The distance from the middle of one segment to the next, in the units of every drawing.
pub const pitch = 44

// How far the middle of a gene's segment, or of its tile, is from the middle of the head.
pub fn segment_x(at: Int) -> Int { (at + 1) * pitch }

pub data Segment { key x: Int, gene: Gene }

pub fn segments(strand: [Gene]) -> List<Segment> {
  // There is one segment for each gene, and they follow the head in the strand's order.
  claim result.size == strand.size
  claim every i in 0..strand.size { result[i].gene == strand[i] and result[i].x > 0 }
  claim every i in 1..strand.size { result[i].x == result[i - 1].x + pitch }

  List.filled_by(strand.size, i => Segment { x: segment_x(i), gene: strand[i] })
}

// For claims, so that they share no mistake with `tally`.
pub spec fn has_gene(strand: [Gene], pattern: Pattern, form: Form) -> Bool {
  any gene in strand { gene.pattern == pattern and gene.form == form }
}

pub fn tally(strand: [Gene], pattern: Pattern, form: Form) -> Int {
  strand.count(it => it.pattern == pattern and it.form == form)
}

// A caterpillar needs a front, a middle and a hind pair of legs.
pub fn can_walk(strand: [Gene]) -> Bool {
  claim result == every pattern: Pattern { has_gene(strand, pattern, :legs) }

  tally(strand, :zigzag, :legs) > 0
    and tally(strand, :wave, :legs) > 0
    and tally(strand, :spot, :legs) > 0
}

pub type Tone = plain | missing | spare | special
pub data Feature { key text: Text, tone: Tone }

// Lists what a breeder would want to know about a strand.
pub fn features(strand: [Gene]) -> List<Feature> {
  var found: List<Feature> = [
    Feature { text: strand.size.with_noun("segment", "segments"), tone: :plain },
  ]
  for pattern in Pattern.all {
    legs = tally(strand, pattern, :legs)
    if legs == 0 {
      found.push(Feature { text: "no {pattern.place} legs", tone: :missing })
    }

    note(edit found, legs - 1, "spare {pattern.place} pair", :spare)
    note(edit found, tally(strand, pattern, :bud), "{pattern.part} bud", :special)
    note(edit found, tally(strand, pattern, :part), pattern.part, :special)
  }

  found
}

fn note(edit found: List<Feature>, count: Int, noun: Str, tone: Tone) {
  if count > 0 {
    found.push(Feature { text: count.with_noun(noun, "{noun}s"), tone })
  }
}

// How many of a strand's genes of one pattern grow each thing.
pub data Growths { legs: Int, buds: Int, parts: Int }

// All that a strand's breed and its leaves' odds depend on. The order of its genes doesn't matter.
pub data Census { size: Int, zigzag: Growths, wave: Growths, spot: Growths }

pub fn Census.new(strand: [Gene]) -> Census {
  Census {
    size: strand.size,
    zigzag: growths(strand, :zigzag),
    wave: growths(strand, :wave),
    spot: growths(strand, :spot),
  }
}

fn growths(strand: [Gene], pattern: Pattern) -> Growths {
  Growths {
    legs: tally(strand, pattern, :legs),
    buds: tally(strand, pattern, :bud),
    parts: tally(strand, pattern, :part),
  }
}

pub fn Census.of(self, pattern: Pattern) -> Growths {
  match pattern {
    :zigzag => @zigzag
    :wave => @wave
    :spot => @spot
  }
}

pub fn Census.replacing(self, pattern: Pattern, changed: Growths) -> Census {
  match pattern {
    :zigzag => Census { ..self, zigzag: changed }
    :wave => Census { ..self, wave: changed }
    :spot => Census { ..self, spot: changed }
  }
}

pub fn Census.can_walk(self) -> Bool { @zigzag.legs > 0 and @wave.legs > 0 and @spot.legs > 0 }
