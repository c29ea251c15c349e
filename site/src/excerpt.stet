// Some bars of the music, to save in a file.
import ./guest { Bar }
import ./party { Party }
import ./round { BarPlan }

// The bars needn't be one round.
pub data Excerpt { party: Party, bars: List<BarPlan> }

pub fn Excerpt.seconds(self) -> F64 { F64(@bars.size) * @party.bar_seconds() }

// What the page was showing at one moment. Its music may have gone on since.
pub data Snapshot { party: Party, round: List<BarPlan>, round_number: Int, bar: Bar }
  where round.size == party.bars

pub fn Snapshot.this_bar(self) -> Excerpt { Excerpt { party: @party, bars: [@round[@bar]] } }

pub fn Snapshot.this_round(self) -> Excerpt { Excerpt { party: @party, bars: @round } }
