// The keyboard's shortcuts, and the help that lists them.
import browser
import icons { Icon }
import widgets/dialog
import widgets/shortcuts { Command }
import ./browser_undo
import ./chosen
import ./kitchen
import ./player
import ./playhead
import ./start_over

type Action = play | previous_bar | next_bar | hold | mute | surprise | undo | redo | help

const commands: List<Command<Action>> = [
  Command { id: :play, label: "Play or pause", keys: "space" },
  Command { id: :previous_bar, label: "Previous bar", keys: "[" },
  Command { id: :next_bar, label: "Next bar", keys: "]" },
  Command { id: :hold, label: "Hold this bar", keys: "h" },
  Command { id: :mute, label: "Mute this tier", keys: "m" },
  Command { id: :surprise, label: "Surprise me", keys: "s" },
  Command { id: :undo, label: "Undo", keys: "mod+z" },
  Command { id: :redo, label: "Redo", keys: "mod+shift+z" },
  Command { id: :help, label: "Help", keys: "?" },
]

var listener = shortcuts.Listener()
var shows_help = false

// Space presses a button or ticks a box, and in a menu, letters find an item.
fn is_for_control(key: KeyEvent) -> Bool {
  focused = document.active_element else return false
  focused.matches("[role=menu], [role=menu] *")
    or (key.key == " " and focused.matches("button, [type=checkbox]"))
}

// A text box would keep the keys for Undo and Redo, but they're the cake's unless it has a draft.
fn is_for_history(key: KeyEvent) -> Bool {
  keys = shortcuts.keys_of(key)
  commands.any(command => command.id is :undo | :redo and command.keys == keys)
    and browser_undo.focused_draft() is none
}

pub fn press(key: KeyEvent) {
  if is_for_control(key) { return }
  in_text_field = key.in_text_field and not is_for_history(key)
  action_id = @listener.press(KeyEvent { ..key, in_text_field }, commands) else return

  // A key that's held down only goes on if it steps through something.
  if key.repeat and action_id is not :previous_bar | :next_bar | :undo | :redo { return }
  match action_id {
    :play => player.toggle()
    :previous_bar => player.go_to(max(playhead.bar - 1, 0))
    :next_bar => player.go_to(min(playhead.bar + 1, kitchen.party.bars - 1))
    :hold => playhead.toggle_hold()
    :mute => chosen.toggle_mute()
    :surprise => start_over.with_surprise()
    :undo => kitchen.undo_change()
    :redo => kitchen.redo_change()
    :help => @shows_help = true
  }
}

pub view Help() {
  <button
    class="icon ghost"
    aria-label="How it works"
    data-tip="How it works"
    on.click={@shows_help = true}
  >
    <Icon name={icons.circle_question_mark}/>
  </button>
  if @shows_help {
    <dialog.Dialog class="help" aria-label="How it works" on.close={@shows_help = false}>
      <header>
        <h2>"How it works"</h2>
        <button class="icon ghost" aria-label="Close" on.click={@shows_help = false}>
          <Icon name={icons.x}/>
        </button>
      </header>
      <p>
        <b>"Each tier is a drum. "</b>
        "Swirls of cream mark its steps. It gets one cut for each guest, as evenly as whole steps allow, and the knife plays the cuts once a bar."
      </p>
      <p>
        <b>"Guests come and go. "</b>
        "Each bar's division is turned to keep as many of the last bar's cuts as it can, so the groove thickens without lurching. That goes on when the music loops, so a later round may lie differently."
      </p>
      <p>
        <b>"The candle is a pin. "</b>
        "Its step is cut in every bar that has a guest. Click a step on the cake to move the candle there, or click its own step to take it out."
      </p>
      <p>
        <b>"Choose a favorite turn. "</b>
        "Under “Why these cuts?”, choose a wheel to give it a heart, and again to take that away. It's played wherever the tier has that many guests, unless it misses the pin, or would keep fewer old cuts."
      </p>
      <p>
        <b>"Names are notes. "</b>
        "On the marimba, the glass and the bass, each guest's name picks the note that they play. Invite your friends, and hear their tune."
      </p>
      <shortcuts.Sheet commands={commands}/>
    </dialog.Dialog>
  }
}
