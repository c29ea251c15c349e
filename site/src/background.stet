// Work that would hold up the music, if the page did it.
import worker
import ./player

// A worker's script can't be loaded once the connection has gone. Then the page does the work
// itself, or gives none if the music is playing.
pub fn run<R: Owned + Copy>(work: pure fn() -> R uses nothing) -> R? {
  if await worker.run(work) is some(answer) { return answer }
  if player.is_playing { none } else { work() }
}
