// The controls that start, stop and pace the knife.
import icons { Icon }
import ./kitchen
import ./party { Tempo, max_tempo, min_tempo }
import ./player
import ./playhead
import ./slider { Slider }

pub view Transport() {
  fn set_tempo(wanted: Int) {
    tempo = Tempo.of(wanted) else return
    kitchen.adjust(:tempo, party => party.tempo = tempo)
  }

  <div class="transport">
    <button class="primary play" on.click={player.toggle()}>
      <Icon name={if player.is_playing { icons.pause } else { icons.play }}/>
      if player.is_playing { "Pause" } else { "Play" }
    </button>
    <button
      class="icon"
      aria-label="Back to the start"
      data-tip="Back to the start"
      on.click={player.rewind()}
    >
      <Icon name={icons.skip_back}/>
    </button>
    <button
      class="icon"
      aria-label="Hold this bar"
      data-tip="Hold this bar"
      aria-pressed={playhead.is_holding}
      on.click={playhead.toggle_hold()}
    >
      <Icon name={icons.repeat_1}/>
    </button>
    <p class="position">
      <strong>"Bar {playhead.bar + 1} of {kitchen.party.bars}"</strong>
      " "
      <small>
        if playhead.is_holding { "Holding" } else { "Round {playhead.round_number}" }
      </small>
    </p>
    <div class="tempo">
      <Slider
        aria-label="Tempo"
        min={min_tempo}
        max={max_tempo}
        number={kitchen.party.tempo}
        on.slide={set_tempo(value)}
        on.release={kitchen.end_gesture()}
      />
      <span>"{kitchen.party.tempo} bpm"</span>
    </div>
  </div>
}
