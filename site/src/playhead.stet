// Which bar is showing, and how the cake is cut in it.
import ./guest { Bar }
import ./kitchen
import ./round { Cake, plan_round }

var wanted_bar: Bar = 0

pub live round = plan_round(kitchen.party, Cake {})

// The bar that was showing may have been removed.
pub live bar: Bar = min(@wanted_bar, kitchen.party.bars - 1)
pub live cake = @round[@bar]

pub fn go_to(bar: Bar) { @wanted_bar = bar }
