// The buttons that act on the whole cake.
import icons { Icon }
import widgets/menus
import ./commentary { cake_title, guests_in_each_bar, tier_shares }
import ./excerpt { Snapshot }
import ./kitchen
import ./playhead
import ./recipes { Recipe }
import ./save_dialog { SaveDialog }
import ./sharing
import ./start_over

pub view Toolbar() {
  <div class="toolbar">
    <menus.Menu class="ghost" popup_label="Recipes">
      view label() {
        <Icon name={icons.cake}/>
        "Recipes"
      }
      for recipe in Recipe.all {
        <menus.MenuItem aria-label={recipe.label} on.click={start_over.with_recipe(recipe)}>
          <span class="recipe">{recipe.label} <small>{recipe.blurb}</small></span>
        </menus.MenuItem>
      }
    </menus.Menu>
    <EarlierCakes/>
    <button class="ghost" data-tip="Make up a new cake" on.click={start_over.with_surprise()}>
      <Icon name={icons.dices}/>
      <span class="words">"Surprise me"</span>
    </button>
    <button
      class="icon ghost"
      aria-label="Undo"
      data-tip="Undo"
      disabled={not kitchen.can_undo}
      on.click={kitchen.undo_change()}
    >
      <Icon name={icons.undo_2}/>
    </button>
    <button
      class="icon ghost"
      aria-label="Redo"
      data-tip="Redo"
      disabled={not kitchen.can_redo}
      on.click={kitchen.redo_change()}
    >
      <Icon name={icons.redo_2}/>
    </button>
    <button class="ghost" data-tip="Copy a link to this cake" on.click={sharing.copy_link()}>
      <Icon name={icons.link}/>
      <span class="words">"Copy link"</span>
    </button>
    <SaveSound/>
  </div>
}

view SaveSound() {
  var opened_on: Snapshot? = none

  <button
    class="ghost"
    data-tip="Save some bars as a WAV file, a loop or MIDI"
    aria-busy={save_dialog.download.running}
    on.click={@opened_on = playhead.snapshot()}
  >
    <Icon name={icons.download}/>
    <span class="words">"Save sound"</span>
  </button>
  if @opened_on is some(snapshot) {
    <SaveDialog snapshot={snapshot} on.close={@opened_on = none}/>
  }
}

view EarlierCakes() {
  <menus.Menu class="ghost" popup_label="Earlier cakes" data-tip="Bring back a cake of yours">
    view label() {
      <Icon name={icons.history}/>
      <span class="words">"Earlier cakes"</span>
    }
    for place, cake in kitchen.earlier_cakes key place {
      <menus.MenuItem on.click={start_over.with_earlier(cake)}>
        <span class="recipe earlier-cake">
          <b>{cake_title(cake)}</b>
          <small>{tier_shares(cake)}</small>
          <small>{guests_in_each_bar(cake)}</small>
        </span>
      </menus.MenuItem>
    }
    if kitchen.earlier_cakes.is_empty() {
      <p class="none-kept">
        "None yet. A cake that you've changed is kept here when another replaces it."
      </p>
    }
  </menus.Menu>
}
