import ./guest { Bars }
import ./helpers { DrawnTier }
import ./party { Tempo }
import ./recipes { Recipe }

fn birthday_at(tempo: Tempo) -> Party { Party { ..Recipe.birthday.party(), tempo } }

fn kept_in_turn(tempos: [Tempo]) -> List<Party> {
  var cakes = List<Party>()
  for tempo in tempos { keep(edit cakes, birthday_at(tempo)) }
  cakes
}

test "a cake that's there already moves to the top, even from another batch" {
  var cakes = kept_in_turn([61, 62, 63])
  keep(edit cakes, birthday_at(62).rebaked(7))
  expect cakes.map(cake => cake.tempo) == [62, 63, 61]
}

test "the list reads back as it was written" (drawn: List<(DrawnTier, Bars, Tempo)>) {
  var cakes = List<Party>()
  for (tier, bars, tempo) in drawn {
    keep(edit cakes, Party { tiers: [tier.tier()], bars, tempo })
  }

  expect read(write(cakes)) == cakes
}

test "an entry that's damaged in any way is left out, and the others are read" {
  written = write(kept_in_turn([61, 62, 63]))
  entry = json.encode(birthday_at(62))
  damaged = each(
    "",
    "null",
    "]\"",
    entry.first_bytes(200),
    entry.replace(`"tempo":62`, `"tempo":0`),
    entry.replace("marimba", "tuba"),
  )
  expect read(written.replace(entry, damaged)) == kept_in_turn([61, 63])
}
