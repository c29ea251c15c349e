// Once through the guest list, for the whole cake.
import ./division { Step }
import ./party { Party }
import ./serving { Serving, cuts_of, is_served_well, keeps_seats, reseats_nearby, serve_bars }
import ./tier { Flavor, Tier }

// A tier, and how it's cut in one bar.
pub data Layer { tier: Tier, serving: Serving } where serving.division.steps == tier.steps

// The name of the guest whose slice begins at this cut.
pub fn Layer.name_at(self, cut: Step) -> Str { @serving.guest_at(cut).label() }

// How the cake is cut in one bar, from the bottom tier to the top.
pub data BarPlan { layers: List<Layer> = [] }

pub fn BarPlan.layer(self, flavor: Flavor) -> read Layer? {
  @layers.first_where(layer => layer.tier.flavor == flavor)
}

// Plans each bar. When the music loops, the first bar has to keep the most cuts of the last, so
// `before` is the last bar of the round before. For the first round it has no layers.
pub fn plan_round(party: Party, before: BarPlan) -> List<BarPlan> {
  claim result.size == party.bars
  claim every bar, plan in result {
    plan.layers.size == party.tiers.size and every level, tier in party.tiers {
      last = if bar == 0 {
        last_serving(before, tier)
      } else {
        some(result[bar - 1].layers[level].serving)
      }

      plan.layers[level].tier == tier
        and is_served_well(plan.layers[level].serving, tier, bar, cuts_of(last))
        and keeps_seats(plan.layers[level].serving, last)
        and reseats_nearby(plan.layers[level].serving, last)
    }
  }

  // Each tier is served just as it would be alone.
  claim every level, tier in party.tiers {
    if serve_bars(tier, party.bars, last_serving(before, tier)) returns alone {
      every bar, plan in result { plan.layers[level].serving == alone[bar] }
    }
  }

  by_tier = party.tiers.map(tier => serve_bars(tier, party.bars, last_serving(before, tier)))
  List.filled_by(party.bars, bar => BarPlan {
    layers: List.filled_by(party.tiers.size, level => Layer {
      tier: party.tiers[level],
      serving: by_tier[level][bar],
    }),
  })
}

// What's chosen for one tier, such as a favorite, changes no cut or seat on another.
pub proof fn tiers_are_independent(party: Party, other: Party, level: Int, before: BarPlan) {
  require 0 <= level < party.tiers.size, level < other.tiers.size, party.bars == other.bars
  require identical(party.tiers[level], other.tiers[level])
  claim if plan_round(party, before) returns round {
    if plan_round(other, before) returns other_round {
      every bar in 0..party.bars { round[bar].layers[level] == other_round[bar].layers[level] }
    }
  }
}

// A tier only has its own old cuts, and they mean nothing once its steps have been changed.
fn last_serving(before: BarPlan, tier: Tier) -> Serving? {
  spec own = before.layers.filter(
    layer => (layer.tier.flavor, layer.tier.batch, layer.tier.steps)
      == (tier.flavor, tier.batch, tier.steps)
  )
  claim if result is some(serving) {
    any layer in own { layer.serving == serving }
  } else {
    own.is_empty()
  }

  before.layers.first_where(
    layer => layer.tier.is_version_of(tier) and layer.tier.steps == tier.steps
  )?.serving
}
