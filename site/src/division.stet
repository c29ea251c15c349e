// How one tier is cut for one bar. Steps are counted clockwise from 0, which is at the top.

pub const min_steps = 2
pub const max_steps = 32

pub type Steps = Int where min_steps <= it <= max_steps
pub type Step = Int where 0 <= it < max_steps

// Slice i begins at cut i, and runs clockwise to the next cut. A tier with no guests stays whole,
// and has neither cuts nor slices.
pub type Division {
  pub readonly steps: Steps,
  pub readonly cuts: List<Step>,
  pub readonly slices: List<Int>,
}
  claim @slices.size == @cuts.size
  // Every cut is on the tier, and no two are in the same place.
  claim every cut in @cuts { cut < @steps }
  claim every later in 0..@cuts.size {
    every earlier in 0..later { @cuts[earlier] != @cuts[later] }
  }
  // Nobody's slice is empty, or more than a step bigger than anyone else's.
  claim every slice in @slices { 1 <= slice <= @steps }
  claim every mine in @slices {
    every yours in @slices { mine - yours <= 1 }
  }
  // The slices are the real gaps between the cuts.
  claim every i in 0..@cuts.size {
    turned(@cuts[i], @slices[i], @steps) == @cuts[if i + 1 == @cuts.size { 0 } else { i + 1 }]
  }
  // No cake is left over.
  claim @cuts.is_empty() or @slices.sum() == @steps
  // The cuts fall as evenly as whole steps allow.
  claim is_evenly_spread(@slices, @steps)
  // This settles which cut is the first, and so what "first clockwise" means when rotations tie.
  claim every i, cut in @cuts { cut == (@cuts[0] + share(i, @cuts.size, @steps)) % @steps }

// What so many of the guests are owed between them, rounded up to a whole step.
spec fn share(so_many: Int, guests: Int, steps: Int) -> Int {
  require guests > 0

  (so_many * steps).ceil_div(guests)
}

// Any run of neighbors has, between them, less than a step more or less than their exact share. So
// ten steps can be cut 3, 2, 3, 2, but not 3, 3, 2, 2. A run that wraps past the first cut is the
// rest of the circle from one that doesn't, so it's just as close.
pub spec fn is_evenly_spread(slices: [Int], steps: Int) -> Bool {
  every to in 0..=slices.size {
    every from in 0..to {
      (slices[from..to].sum() * slices.size - (to - from) * steps).abs() < slices.size
    }
  }
}

// A slip that made the rule looser would leave the claims that use it true, but not this one.
pub proof fn long_slices_are_not_bunched() {
  claim is_evenly_spread([3, 2, 3, 2], 10)
  claim not is_evenly_spread([3, 3, 2, 2], 10) and not is_evenly_spread([3, 2, 2, 3], 10)
}

// The step that's `turn` steps clockwise from `step`.
pub fn turned(step: Step, turn: Int, steps: Steps) -> Step {
  require step < steps, 0 <= turn <= steps
  claim result == (step + turn) % steps

  if step + turn < steps { step + turn } else { step + turn - steps }
}

// How far each cut is from the first, and then the whole way round. Each is its exact share of the
// circle, rounded up to a whole step. That spreads the long slices among the short ones, which
// gives a Euclidean rhythm.
fn even_offsets(steps: Steps, guests: Int) -> List<Int> {
  require 1 <= guests <= steps
  claim result.size == guests + 1 and result[0] == 0 and result[guests] == steps
  claim every i in 0..guests { 0 <= result[i] < steps }
  claim every later in 0..=guests {
    every earlier in 0..later { result[earlier] < result[later] }
  }

  claim every i in 0..guests { 0 <= result[i + 1] - result[i] - steps / guests <= 1 }
  claim every i in 0..=guests { 0 <= result[i] * guests - i * steps < guests }
  claim every i in 0..=guests { result[i] == share(i, guests, steps) }

  List.filled_by(guests + 1, i => (i * steps + guests - 1) / guests)
}

// Cuts a tier as evenly as whole steps allow, with the first cut at `first`.
pub fn divide(steps: Steps, guests: Int, first: Step) -> Division {
  require 0 <= guests <= steps, first < steps
  claim result.steps == steps and result.cuts.size == guests
  claim if guests > 0 { result.cuts[0] == first }

  if guests == 0 { return Division { steps, cuts: [], slices: [] } }

  offsets = even_offsets(steps, guests)
  cuts: List<Step> = List.filled_by(guests, i => turned(first, offsets[i], steps))
  slices = List.filled_by(guests, i => offsets[i + 1] - offsets[i])
  prove every i in 0..=guests { slices[..i].sum() == offsets[i] }
  prove every to in 0..=guests {
    every from in 0..to { slices[from..to].sum() == offsets[to] - offsets[from] }
  }

  Division { steps, cuts, slices }
}

// The same slices, rotated clockwise.
pub fn Division.rotated(self, turn: Int) -> Division {
  require 0 <= turn < @steps
  claim result.steps == @steps and result.slices == @slices
  claim result.cuts == cuts_after_turn(@cuts, turn, @steps)

  Division { ..self, cuts: @cuts.map(cut => turned(cut, turn, @steps)) }
}

pub spec fn cuts_after_turn(cuts: [Step], turn: Int, steps: Steps) -> [Int] {
  cuts.map(cut => (cut + turn) % steps)
}

// The same cuts can be listed from different first ones.
pub fn Division.is_cut_like(self, other: Division) -> Bool {
  claim result == has_same_steps(@cuts, other.cuts)

  @cuts.all(cut => other.cuts.has(cut)) and other.cuts.all(cut => @cuts.has(cut))
}

pub spec fn has_same_steps(cuts: [Int], others: [Int]) -> Bool {
  cuts.all(cut => others.has(cut)) and others.all(cut => cuts.has(cut))
}

// A pattern that repeats can be divided from several first cuts. This is the same for them all.
pub fn Division.earliest_first_cut(self) -> Step {
  require 1 <= @cuts.size <= @steps
  claim result < @steps and has_same_steps(divide(@steps, @cuts.size, result).cuts, @cuts)

  @cuts.filter(cut => divide(@steps, @cuts.size, cut).is_cut_like(self)).min()
    else panic("its own first cut gives it")
}

// The rhythm as drummers write it, such as "x..x..x.". It's for tests to read, and the page
// compares cuts by `is_cut_like`.
pub fn Division.pattern(self) -> Text {
  List.filled_by(@steps, step => if @cuts.has(step) { "x" } else { "." }).join("")
}
