// The rounds that the music settles into, if it's left alone.
import ./division { max_steps }
import ./excerpt { Excerpt, Snapshot }
import ./round { Cake, Layer, plan_round }

pub const max_repeat_bars = 64

// The rounds from `first` to `last`, as the page numbers them.
pub data Repeat { first: Int, last: Int, excerpt: Excerpt }

// Goes on from the snapshot's round until one has the cuts of an earlier one. It's none if the
// rounds from there to the repeat come to over `max_repeat_bars`.
pub fn find_repeat(snapshot: Snapshot) -> Repeat? {
  party = snapshot.party
  most_rounds = max_repeat_bars / party.bars
  var rounds: List<List<Cake>> = [snapshot.round]

  // A tier's cuts in a round follow from those of the bar before, which can lie in only as many
  // ways as it has steps. So every tier has settled after `max_steps` rounds, and a repeat that
  // hasn't come `most_rounds` after that is too long. Waiting for it could take a million rounds.
  while rounds.size <= max_steps + most_rounds {
    next = plan_round(party, rounds[rounds.size - 1][party.bars - 1])
    if rounds.find_where(round => has_same_cuts(round, next)) is some(first) {
      if rounds.size - first > most_rounds { return none }
      return Repeat {
        first: snapshot.round_number + first,
        last: snapshot.round_number + rounds.size - 1,
        excerpt: Excerpt { party, bars: rounds[first..].flat_map(round => round) },
      }
    }

    rounds.push(next)
  }

  none
}

fn has_same_cuts(round: [Cake], other: [Cake]) -> Bool {
  every bar, cake in round {
    every level, layer in cake.layers {
      layer.tier.is_muted or is_cut_alike(layer, other[bar].layers[level])
    }
  }
}

// The same cuts can be listed from different first ones.
fn is_cut_alike(layer: Layer, other: Layer) -> Bool {
  (cuts, others) = (layer.serving.division.cuts, other.serving.division.cuts)
  cuts.all(cut => others.has(cut)) and others.all(cut => cuts.has(cut))
}
