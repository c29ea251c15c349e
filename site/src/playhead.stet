// Which bar is showing, and how the cake is cut in it.
import ./guest { Bar }
import ./kitchen
import ./round { Cake, plan_round }

var wanted_bar: Bar = 0

// The cake as the last round left it.
var leftover = Cake {}

pub var round_number = 1

// Whether the knife goes round one bar again and again.
pub var is_holding = false

pub live round = plan_round(kitchen.party, @leftover)

// The bar that was showing may have been removed.
pub live bar: Bar = min(@wanted_bar, kitchen.party.bars - 1)
pub live cake = @round[@bar]

// What `advance` will show.
pub live next_cake = if @is_holding {
  @cake
} else {
  @round.get(@bar + 1) else plan_round(kitchen.party, @cake)[0]
}

pub fn advance() {
  if @is_holding { return }
  if @bar + 1 < kitchen.party.bars {
    @wanted_bar = @bar + 1
    return
  }

  @leftover = @cake
  @round_number += 1
  @wanted_bar = 0
}

pub fn go_to(bar: Bar) { @wanted_bar = bar }

pub fn rewind() {
  @leftover = Cake {}
  @round_number = 1
  @wanted_bar = 0
}

pub fn toggle_hold() { @is_holding = not @is_holding }
