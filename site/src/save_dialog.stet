// Asks which bars to save, and in which form.
import widgets/dialog
import ./excerpt { Snapshot }
import ./file_form { FileForm }
import ./sharing

type Span = bar | round

pub view SaveDialog(snapshot: Snapshot, on.close) {
  var span = Span.round
  var form = FileForm.sound

  live excerpt = match @span {
    :bar => snapshot.this_bar()
    :round => snapshot.this_round()
  }

  fn save() {
    sharing.download(@excerpt, @form)
    on.close()
  }

  <dialog.Dialog class="save" aria-label="Save sound" on.close={on.close()}>
    <form on.submit={save()}>
      <h2>"Save sound"</h2>
      <fieldset>
        <legend>"Which bars"</legend>
        <Choice
          label="This bar"
          hint="Bar {snapshot.bar + 1} of round {snapshot.round_number}"
          name="span"
          checked={@span == :bar}
          on.change={@span = :bar}
        />
        <Choice
          label="This round"
          hint="Round {snapshot.round_number}"
          name="span"
          autofocus
          checked={@span == :round}
          on.change={@span = :round}
        />
      </fieldset>
      <fieldset>
        <legend>"Which form"</legend>
        for form in FileForm.all {
          <Choice
            label={form.label}
            hint={form.blurb}
            name="form"
            checked={@form == form}
            on.change={@form = form}
          />
        }
      </fieldset>
      <footer>
        <p class="length" role="status">
          "{@excerpt.bars.size.with_noun("bar", "bars")}, {@form.seconds(@excerpt).to_fixed(1)} seconds"
        </p>
        <button type="button" on.click={on.close()}>"Cancel"</button>
        <button class="primary">"Save"</button>
      </footer>
    </form>
  </dialog.Dialog>
}

view Choice(label: Str, hint: Str, ...input) {
  <label class="choice">
    <input type="radio" aria-label={label} aria-description={hint} .../>
    <span>{label} <small>{hint}</small></span>
  </label>
}
