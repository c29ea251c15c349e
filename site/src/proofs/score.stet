// What the knife's calls add up to over a whole performance. The page never runs this.
part of score

// Drives a knife as the player does, through `bars`, and counts the times that it sends one hit of
// bar `bar`. Each turn books so many ticks ahead, and then lets so many pass. Either can be 0.
pub fn sends_each_hit_once(
  bars: [List<Hit>],
  turns: [(Size, Size)],
  bar: Int,
  watched: Hit,
) -> ProofOnly<Bool> {
  require turns.size < bars.size, 0 <= bar < bars.size, 0 <= watched.at < ticks_per_bar
  require every one_bar in bars {
    every hit in one_bar { 0 <= hit.at < ticks_per_bar }
  }

  claim result

  var knife = Knife(), playing = 0
  spec var sent = 0
  spec written = hits_at(bars[bar], watched.at, watched)
  spec due = bar * ticks_per_bar + watched.at
  for (ahead, elapsed) in turns {
    invariant sent == if due < playing * ticks_per_bar + knife.booked { written } else { 0 }

    booked = knife.book(ahead, bars[playing], bars[playing + 1])
    spec sent += hits_at(booked, due - playing * ticks_per_bar - knife.tick, watched)
    if knife.move(elapsed) { playing += 1 }
  }

  // It's never sent more often than it's written, and by the time the knife has passed, just as
  // often.
  proof_only(
    if due < playing * ticks_per_bar + knife.tick { sent == written } else { sent <= written }
  )
}
