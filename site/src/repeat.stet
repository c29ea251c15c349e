// The rounds that the music settles into, if it's left alone.
import ./division { Step, max_steps }
import ./excerpt { Snapshot }
import ./party { Party }
import ./round { BarPlan, plan_round }

pub const max_repeat_bars = 64

// `first` is the number that the page gives the first of these rounds.
pub data Repeat { first: Int, rounds: List<List<BarPlan>> }

pub fn Repeat.last(self) -> Int { @first + @rounds.size - 1 }

pub fn Repeat.bars(self) -> List<BarPlan> { @rounds.flat_map(round => round) }

// In every bar, each tier that's heard is cut at just the same steps.
spec fn is_same_groove(round: [BarPlan], other: [BarPlan]) -> Bool {
  round.size == other.size and every bar, plan in round {
    plan.layers.size == other[bar].layers.size and every level, layer in plan.layers {
      layer.tier.is_muted or every step: Step {
        layer.serving.division.cuts.has(step)
          == other[bar].layers[level].serving.division.cuts.has(step)
      }
    }
  }
}

// Each round is the one that's planned after the one before. The one after the last has the cuts
// of the first, and no earlier one has.
spec fn goes_round(rounds: [List<BarPlan>], party: Party) -> Bool {
  not rounds.is_empty()
    and rounds.all(round => round.size == party.bars)
    and is_same_groove(rounds[0], plan_round(party, rounds[rounds.size - 1][party.bars - 1]))
    and every i in 1..rounds.size {
      rounds[i] == plan_round(party, rounds[i - 1][party.bars - 1])
        and not is_same_groove(rounds[0], rounds[i])
    }
}

// Goes on from the snapshot's round until one has the cuts of an earlier one. It's none if the
// rounds from there to the repeat come to over `max_repeat_bars`.
pub fn find_repeat(snapshot: Snapshot) -> Repeat? {
  claim if result is some(repeat) { goes_round(repeat.rounds, snapshot.party) }
  claim if result is some(repeat) { repeat.rounds.size * snapshot.party.bars <= 64 }

  party = snapshot.party
  most_rounds = max_repeat_bars / party.bars
  var rounds: List<List<BarPlan>> = [snapshot.round]

  // A tier's cuts in a round follow from those of the bar before, which can lie in only as many
  // ways as it has steps. So every tier has settled after `max_steps` rounds, and a repeat that
  // hasn't come `most_rounds` after that is too long. Waiting for it could take a million rounds.
  while rounds.size <= max_steps + most_rounds {
    invariant not rounds.is_empty() and every round in rounds { round.size == party.bars }
    invariant every i in 1..rounds.size {
      rounds[i] == plan_round(party, rounds[i - 1][party.bars - 1])
    }

    invariant every later in 0..rounds.size {
      every earlier in 0..later { not is_same_groove(rounds[earlier], rounds[later]) }
    }

    next = plan_round(party, rounds[rounds.size - 1][party.bars - 1])
    if rounds.find_where(round => has_same_cuts(round, next)) is some(first) {
      if rounds.size - first > most_rounds { return none }
      return Repeat { first: snapshot.round_number + first, rounds: rounds[first..] }
    }

    rounds.push(next)
  }

  none
}

fn has_same_cuts(round: [BarPlan], other: [BarPlan]) -> Bool {
  claim result == is_same_groove(round, other)

  round.size == other.size and every bar, plan in round {
    plan.layers.size == other[bar].layers.size and every level, layer in plan.layers {
      layer.tier.is_muted
        or layer.serving.division.is_cut_like(other[bar].layers[level].serving.division)
    }
  }
}
