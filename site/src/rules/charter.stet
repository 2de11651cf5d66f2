// What the town knows about its charter, and the secrets that this leaves possible.
import json { Json }
import ./coalition { seat_count }
import ./voting { Weight, Weights }

// There's a weight for each councilor, and at most one spare. The clerk tries every way of handing
// them out, and a second spare would make that 181,440 ways, which is too slow for a phone.
pub type Brass = List<Weight> where seat_count <= it.size <= seat_count + 1

// The part of the charter that can still be read: the brass weights that were cast, and the votes
// that a motion needs.
pub data Charter { brass: Brass, threshold: Weight }
pub Charter is Json

// Whether each of `held` is one of the brass weights, and no two are the same.
pub fn is_drawn_from(held: [Weight], brass: [Weight]) -> Bool {
  claim result == every at in 0..held.size {
    brass.has(held[at]) and every earlier in 0..at { held[earlier] != held[at] }
  }

  for at, weight in held {
    if not brass.has(weight) or held[..at].has(weight) { return false }
  }

  true
}

// Every way to hand one brass weight to each councilor.
pub fn Charter.arrangements(self) -> List<Weights> {
  claim every held: Weights { result.has(held) == is_drawn_from(held, @brass) }

  draws(@brass, seat_count).filter_map(held => Weights.of(held))
}

fn draws(brass: [Weight], count: Size) -> List<List<Weight>> {
  claim every held: List<Weight> {
    result.has(held) == (held.size == count and is_drawn_from(held, brass))
  }

  if count == 0 { return [[]] }
  shorter = draws(brass, count - 1)

  // Each draw is a shorter one, and then a weight that hadn't been drawn.
  prove every held: List<Weight> {
    if held.size == count and is_drawn_from(held, brass) {
      (start, last) = (held[..count - 1], held[count - 1])
      shorter.has(start) and brass.has(last) and not start.has(last) and held == start + [last]
    }
  }

  shorter.flat_map(held => extensions(held, brass))
}

fn extensions(held: [Weight], brass: [Weight]) -> List<List<Weight>> {
  claim every weight in brass { held.has(weight) or result.has(held + [weight]) }
  claim every longer in result {
    longer.size == held.size + 1 and is_drawn_from(longer, brass) == is_drawn_from(held, brass)
  }

  brass.filter(weight => not held.has(weight)).map(weight => held + [weight])
}
