// Some bars of the music, to save in a file.
import ./party { Party }
import ./round { Cake }

// `bars` has the party's cake in each of them. They needn't be one round.
pub data Excerpt { party: Party, bars: List<Cake> }

pub fn Excerpt.seconds(self) -> F64 { F64(@bars.size) * @party.bar_seconds() }
