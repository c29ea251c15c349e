// Ready-made cakes.
import random
import ./division { Step, Steps }
import ./drum { Drum }
import ./party { Party, Tempo, names_on }
import ./tier { Flavor, Tier }

// A tier, with its number of guests in each bar.
type Part { flavor: Flavor, drum: Drum, steps: Steps, pin: Step? = 0, headcounts: List<Int> }

fn bake(tempo: Tempo, parts: [Part]) -> Party {
  var tiers = List<Tier>()
  for part in parts {
    var tier = Tier(part.flavor, part.drum, part.steps, part.pin)
    tier.invite_enough_for(part.headcounts, names_on(tiers))
    tiers.push(tier)
  }

  Party { tiers, bars: parts[0].headcounts.size, tempo }
}

pub table Recipe | label: Str       | blurb: Str {
  birthday       | "Birthday"       | "A marimba groove that fills out"
  havana         | "Havana"         | "The tresillo grows into the cinquillo"
  bell           | "Twelve bells"   | "A West African bell, in twelve"
  clockwork      | "Clockwork"      | "Three, four, five and seven at once"
  rave           | "Midnight snack" | "Four on the floor, with a build-up"
  one_by_one     | "One by one"     | "A single tier, and a new guest every bar"
}

pub fn Recipe.party(self) -> Party {
  match self {
    :birthday => birthday()
    :havana => havana()
    :bell => bell()
    :clockwork => clockwork()
    :rave => rave()
    :one_by_one => one_by_one()
  }
}

fn birthday() -> Party {
  bake(104, [
    Part { flavor: :strawberry, drum: :marimba, steps: 16, headcounts: [5, 5, 6, 7, 7, 9, 9, 7] },
    Part {
      flavor: :pistachio,
      drum: :hat,
      steps: 16,
      pin: none,
      headcounts: [4, 6, 8, 8, 10, 11, 13, 8],
    },
    Part { flavor: :chocolate, drum: :kick, steps: 8, headcounts: [3, 3, 3, 3, 4, 4, 5, 3] },
    Part { flavor: :lemon, drum: :clap, steps: 8, pin: 2, headcounts: [2, 2, 2, 2, 2, 2, 3, 2] },
  ])
}

fn havana() -> Party {
  bake(112, [
    Part { flavor: :lemon, drum: :shaker, steps: 16, headcounts: [8, 8, 8, 8, 12, 12, 16, 16] },
    Part {
      flavor: :chocolate,
      drum: :conga,
      steps: 16,
      pin: 6,
      headcounts: [3, 3, 5, 5, 7, 7, 9, 7],
    },
    Part { flavor: :strawberry, drum: :clave, steps: 16, headcounts: [5] },
    Part { flavor: :pistachio, drum: :bass, steps: 8, headcounts: [3, 3, 3, 3, 5, 5, 5, 5] },
  ])
}

fn bell() -> Party {
  bake(116, [
    Part { flavor: :blueberry, drum: :cowbell, steps: 12, headcounts: [5, 5, 7, 7, 7, 7, 7, 7] },
    Part {
      flavor: :lemon,
      drum: :shaker,
      steps: 12,
      pin: none,
      headcounts: [4, 6, 6, 8, 8, 12, 12, 6],
    },
    Part {
      flavor: :strawberry,
      drum: :conga,
      steps: 12,
      pin: 2,
      headcounts: [0, 2, 3, 3, 4, 5, 5, 3],
    },
    Part { flavor: :chocolate, drum: :kick, steps: 12, headcounts: [2, 2, 4, 4, 4, 4, 4, 4] },
  ])
}

fn clockwork() -> Party {
  bake(76, [
    Part { flavor: :blueberry, drum: :glass, steps: 7, headcounts: [1, 2, 3, 4, 5, 6, 7, 7] },
    Part { flavor: :pistachio, drum: :marimba, steps: 5, headcounts: [2, 2, 3, 3, 4, 5, 5, 5] },
    Part { flavor: :lemon, drum: :clave, steps: 4, headcounts: [4] },
    Part { flavor: :strawberry, drum: :bass, steps: 3, headcounts: [1, 1, 2, 2, 3] },
  ])
}

fn rave() -> Party {
  bake(126, [
    Part {
      flavor: :blueberry,
      drum: :hat,
      steps: 16,
      pin: 2,
      headcounts: [4, 4, 4, 4, 8, 8, 12, 16],
    },
    Part {
      flavor: :strawberry,
      drum: :bass,
      steps: 16,
      pin: 3,
      headcounts: [3, 3, 5, 5, 7, 7, 9, 0],
    },
    Part {
      flavor: :pistachio,
      drum: :snare,
      steps: 16,
      pin: 4,
      headcounts: [0, 0, 2, 2, 2, 2, 4, 11],
    },
    Part {
      flavor: :lemon,
      drum: :glass,
      steps: 16,
      pin: none,
      headcounts: [0, 2, 2, 3, 3, 5, 5, 1],
    },
    Part { flavor: :chocolate, drum: :kick, steps: 4, headcounts: [4, 4, 4, 4, 4, 4, 4, 1] },
  ])
}

fn one_by_one() -> Party {
  bake(120, [
    Part {
      flavor: :strawberry,
      drum: :marimba,
      steps: 16,
      headcounts: [2, 3, 4, 5, 6, 7, 8, 9, 10, 11, 12, 13],
    },
  ])
}

// A cake that's made up on the spot. Its tiers share a grid so that it grooves, and each one
// thickens to a peak in the seventh bar.
pub fn surprise(seed: Int) -> Party {
  var rng = random.new(seed)
  var flavors: List<Flavor> = Flavor.all
  rng.shuffle(edit flavors)
  steps: Steps = [12, 16, 16, 20][rng.below(4)]
  tune = [Drum.marimba, Drum.glass, Drum.bass][rng.below(3)]
  top = [Drum.hat, Drum.shaker][rng.below(2)]
  middle = [Drum.snare, Drum.clap, Drum.conga, Drum.clave, Drum.cowbell][rng.below(5)]
  tempo: Tempo = 88 + rng.below(36)

  bake(tempo, [
    Part { flavor: flavors[0], drum: tune, steps, headcounts: swell(edit rng, 3, steps * 2 / 3) },
    Part { flavor: flavors[1], drum: top, steps, pin: none, headcounts: swell(edit rng, 4, steps) },
    Part {
      flavor: flavors[2],
      drum: middle,
      steps,
      pin: steps / 4,
      headcounts: swell(edit rng, 1, 5),
    },
    Part { flavor: flavors[3], drum: :kick, steps, headcounts: swell(edit rng, 2, 6) },
  ])
}

fn swell(edit rng: random.Rng, least: Int, most: Int) -> List<Int> {
  start = rng.between(least, least + 1)
  peak = rng.between(max(start + 1, most - 3), most)
  [0, 0, 1, 2, 3, 3, 4, 2].map(quarters => start + (peak - start) * quarters / 4)
}
