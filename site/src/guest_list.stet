// The chosen tier's guests, with a box for each bar that they can come for.
import fields
import icons { Icon }
import extra/data_table { Column }
import ./browser_undo
import ./chosen
import ./division { max_steps }
import ./guest { Bar, Guest, Name, fresh_name, max_name_bytes }
import ./kitchen
import ./party { names_on }
import ./playhead

data Row { place: Int, name: Text, label: Text, is_here: List<Bool> }
Row is fields.Fields

live rows = List.filled_by(chosen.tier.guests.size, place => {
  guest = chosen.tier.guests[place]
  Row { place, name: guest.name, label: guest.label(), is_here: guest.is_here }
})

// A bar's column has the bar's number as its field.
live columns: List<Column> = [data_table.column("name", "Guest", sortable: false)]
  + List.filled_by(
    kitchen.party.bars,
    bar => data_table.column("{bar}", "{bar + 1}", has_data: false),
  )
  + [data_table.actions_column("Remove")]

fn bar_of(field: Str) -> Bar? { Bar.of(try field.to_int()) }

pub view GuestList() {
  // The longest list fits on one page.
  live table = data_table.table(@rows, row => "{row.place}", @columns, data_table.Query {
    page_size: max_steps,
  })

  <section class="guest-list" tabindex="-1" style.--bars={kitchen.party.bars}>
    <h2>"Guest list" <small>"Tick the bars that each guest is here for."</small></h2>
    <data_table.Table
      table={@table}
      label="Guest list"
      empty="Nobody's invited, so this tier stays whole and silent."
      cards={false}
      class="pin-first"
    >
      view cell(row, field) {
        if bar_of(field) is some(bar) {
          <Attendance row={row} bar={bar}/>
        } else if field == "name" {
          <NameField row={row}/>
        } else {
          <button
            class="icon small ghost"
            aria-label="Remove {row.label}"
            on.click={chosen.change_tier(tier => tier.uninvite(row.place))}
          >
            <Icon name={icons.x}/>
          </button>
        }
      }
    </data_table.Table>
    <Invitation/>
  </section>
}

view NameField(row: Row) {
  fn rename(name: Str) {
    chosen.adjust_tier(
      :name(row.place),
      tier => tier.rename(row.place, name.first_bytes(max_name_bytes)),
    )
  }

  // The browser doesn't always ask before its Undo, as when an extension calls for it.
  <input
    class="name"
    aria-label="Name of guest {row.place + 1}"
    placeholder="Someone"
    maxlength="16"
    value={row.name}
    on.input={if not browser_undo.is_behind(event.handle) { rename(value) }}
    on.blur={kitchen.end_gesture()}
  />
}

view Attendance(row: Row, bar: Bar) {
  <input
    type="checkbox"
    class="attendance"
    class.now={bar == playhead.bar}
    aria-label="{row.label} in bar {bar + 1}"
    checked={row.is_here[bar]}
    on.change={chosen.change_tier(tier => tier.set_here(row.place, bar, checked))}
  />
}

view Invitation() {
  var typed = ""

  fn invite() {
    name: Name = if @typed.is_blank() {
      fresh_name(names_on(kitchen.party.tiers))
    } else {
      @typed.trim().first_bytes(max_name_bytes)
    }

    guest = Guest { ..Guest(name, playhead.bar), is_typed: not @typed.is_blank() }
    if chosen.tier.is_full() { return }
    chosen.change_tier(tier => tier.invite(guest))
    @typed = ""
  }

  <form class="invitation" on.submit={invite()}>
    <input
      aria-label="New guest's name"
      placeholder="A friend's name"
      data-draft=""
      maxlength="16"
      value={edit @typed}
    />
    <button disabled={chosen.tier.is_full()}>
      <Icon name={icons.user_plus}/>
      "Invite from bar {playhead.bar + 1}"
    </button>
    if chosen.tier.is_full() {
      <small>"The list is full, since a tier has room for one guest to a step."</small>
    }
  </form>
}
