// Which bar is showing, and how the cake is cut in it.
import ./excerpt { Snapshot }
import ./guest { Bar }
import ./kitchen
import ./round { BarPlan, plan_round }

// Where the knife goes when it comes to the end of a bar.
pub type Sequel = same_bar | next_bar | next_round

var wanted_bar: Bar = 0

// The bar that this round follows on from. In the first round it has no layers.
var end_of_last_round = BarPlan {}

pub var round_number = 1

// Whether the knife goes round one bar again and again.
pub var is_holding = false

pub live round = plan_round(kitchen.party, @end_of_last_round)

// The bar that was showing may have been removed.
pub live bar: Bar = min(@wanted_bar, kitchen.party.bars - 1)
pub live plan = @round[@bar]

live is_last_bar = @bar + 1 == kitchen.party.bars

pub live sequel: Sequel = if @is_holding {
  :same_bar
} else if @is_last_bar {
  :next_round
} else {
  :next_bar
}

pub fn snapshot() -> Snapshot {
  Snapshot { party: kitchen.party, round: @round, round_number: @round_number, bar: @bar }
}

// What `advance` will show. If the next bar has been removed, the next round follows.
pub fn plan_after(way: Sequel) -> BarPlan {
  if way == :same_bar { return @plan }
  if way == :next_bar and not @is_last_bar { return @round[@bar + 1] }
  plan_round(kitchen.party, @plan)[0]
}

pub fn advance(way: Sequel) {
  if way == :same_bar { return }
  if way == :next_bar and not @is_last_bar {
    @wanted_bar = @bar + 1
    return
  }

  @end_of_last_round = @plan
  @round_number += 1
  @wanted_bar = 0
}

// A bar that has been removed is no longer wanted, or the page would jump to it if it came back.
task forget_removed_bar {
  restart on kitchen.party.bars

  @wanted_bar = @bar
}

pub fn go_to(bar: Bar) { @wanted_bar = bar }

pub fn rewind() {
  @end_of_last_round = BarPlan {}
  @round_number = 1
  @wanted_bar = 0
}

pub fn toggle_hold() { @is_holding = not @is_holding }
