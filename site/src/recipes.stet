// Ready-made cakes.
import ./division { Step, Steps }
import ./drum { Drum }
import ./party { Party, Tempo, names_on }
import ./tier { Flavor, Tier }

// A tier, with its number of guests in each bar.
type Part { flavor: Flavor, drum: Drum, steps: Steps, pin: Step? = 0, headcounts: List<Int> }

fn bake(tempo: Tempo, parts: [Part]) -> Party {
  var tiers = List<Tier>()
  for part in parts {
    var tier = Tier(part.flavor, part.drum, part.steps, part.pin)
    tier.invite_enough_for(part.headcounts, names_on(tiers))
    tiers.push(tier)
  }

  Party { tiers, bars: parts[0].headcounts.size, tempo }
}

pub fn birthday() -> Party {
  bake(104, [
    Part { flavor: :strawberry, drum: :marimba, steps: 16, headcounts: [5, 5, 6, 7, 7, 9, 9, 7] },
    Part {
      flavor: :pistachio,
      drum: :hat,
      steps: 16,
      pin: none,
      headcounts: [4, 6, 8, 8, 10, 11, 13, 8],
    },
    Part { flavor: :chocolate, drum: :kick, steps: 8, headcounts: [3, 3, 3, 3, 4, 4, 5, 3] },
    Part { flavor: :lemon, drum: :clap, steps: 8, pin: 2, headcounts: [2, 2, 2, 2, 2, 2, 3, 2] },
  ])
}
