// The list of a person's cakes that have been replaced, newest first, and how it's written down.
import json
import ./party { Party }

part proofs/earlier

const max_kept = 10

// Puts a cake on top of the list. It's kept without its past, so that two which are just alike are
// one entry.
pub fn keep(edit cakes: List<Party>, cake: Party) {
  spec entry = cake.rebaked(0)
  spec others = (old cakes).filter(other => other != entry)
  claim cakes.size == min(others.size + 1, 10) and cakes[0] == entry
  claim every place in 1..cakes.size { cakes[place] == others[place - 1] }

  // No cake is lost before it's tenth, and none falls more than a place for each that's kept.
  claim every place, was in old cakes {
    if place < 9 {
      any now, it in cakes { it == was and now <= place + 1 }
    }
  }

  newest = cake.without_past()
  cakes.retain(other => other != newest)
  cakes.insert(0, newest)
  cakes.truncate(max_kept)
  proof none_falls(old cakes, entry)
}

// Each cake has a line to itself, so that no damage to one can spoil the others.
pub fn write(cakes: List<Party>) -> Text { cakes.map(cake => json.encode(cake)).join("\n") }

pub fn read(written: Str) -> List<Party>? {
  var cakes = List<Party>()
  for line in reverse written.lines() {
    if json.try_decode<Party>(line) is some(cake) { keep(edit cakes, cake) }
  }

  cakes
}
