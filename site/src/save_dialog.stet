// Asks which bars to save, and in which form, and downloads the file.
import widgets/dialog
import widgets/toasts
import ./background
import ./excerpt { Excerpt, Snapshot }
import ./file_form { FileForm }
import ./repeat { Repeat, find_repeat, max_repeat_bars }

type Span = bar | round | repeat

type Search = under_way | found(Repeat) | too_long | failed

fn Search.sentence(self) -> Text {
  match self {
    :under_way => "Finding them…"
    :found(repeat) => match repeat.rounds.size {
      1 => "Round {repeat.first} alone"
      2 => "Rounds {repeat.first} and {repeat.last()}"
      else => "Rounds {repeat.first} to {repeat.last()}"
    }
    :too_long => "They come to over {max_repeat_bars} bars, which is too many to save."
    :failed => "They couldn't be found while the music plays. Pause it, and try again."
  }
}

// A long recording takes seconds to make, so a worker does that while the music goes on. This is
// outside the dialog, which may have closed by then.
pub action download(excerpt: Excerpt, form: FileForm) {
  queue if running

  if await background.run(() => form.bytes(excerpt)) is some(bytes) {
    Files.download(Files.from_bytes(form.file_name(excerpt), form.content_type, bytes))
  } else {
    toasts.show(
      "The file couldn't be made while the music plays. Pause it, and try again.",
      kind: :error,
    )
  }
}

pub view SaveDialog(snapshot: Snapshot, on.close) {
  var span = Span.round
  var form = FileForm.sound
  var search = Search.under_way

  live excerpt = match @span {
    :bar => snapshot.this_bar()
    :round => snapshot.this_round()
    :repeat => if @search is :found(repeat) {
      Excerpt { party: snapshot.party, bars: repeat.bars() }
    } else {
      panic("that choice is off")
    }
  }

  // A full cake takes long enough to hold up the music, so a worker does this.
  task search_for_repeat {
    start = snapshot
    @search = match await background.run(() => find_repeat(start)) {
      some(some(repeat)) => :found(repeat)
      some(none) => :too_long
      none => :failed
    }
  }

  action save() {
    skip if running

    download(@excerpt, @form)

    // If it closed at once, the second click of a double click would edit the cake behind it.
    await sleep(500ms)

    // This isn't awaited, so after Escape it does nothing, and can't close the next dialog.
    on.close()
  }

  <dialog.Dialog class="save" aria-label="Save sound" on.close={on.close()}>
    <form on.submit={save()}>
      <h2>"Save sound"</h2>
      <fieldset>
        <legend>"Which bars"</legend>
        <Choice
          label="This bar"
          hint="Bar {snapshot.bar + 1} of round {snapshot.round_number}"
          name="span"
          checked={@span == :bar}
          on.change={@span = :bar}
        />
        <Choice
          label="This round"
          hint="Round {snapshot.round_number}"
          name="span"
          autofocus
          checked={@span == :round}
          on.change={@span = :round}
        />
        <Choice
          label="The repeating rounds"
          hint={@search.sentence()}
          name="span"
          disabled={@search is not :found(_)}
          checked={@span == :repeat}
          on.change={@span = :repeat}
        />
      </fieldset>
      <fieldset>
        <legend>"Which form"</legend>
        for form in FileForm.all {
          <Choice
            label={form.label}
            hint={form.blurb}
            name="form"
            checked={@form == form}
            on.change={@form = form}
          />
        }
      </fieldset>
      <p class="length" role="status">
        "{@excerpt.bars.size.with_noun("bar", "bars")}, {@form.seconds(@excerpt).to_fixed(1)} seconds"
      </p>
      <footer>
        <button type="button" disabled={save.running} on.click={on.close()}>"Cancel"</button>
        <button class="primary" aria-busy={save.running}>"Save"</button>
      </footer>
    </form>
  </dialog.Dialog>
}

view Choice(label: Str, hint: Str, ...input) {
  <label class="choice">
    <input type="radio" aria-label={label} aria-description={hint} .../>
    <span>{label} <small>{hint}</small></span>
  </label>
}
