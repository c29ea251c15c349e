// The page's tooltips. Stet's reads an element's words only as it appears, so it's started afresh
// when they change under it.
import browser
import widgets/tooltips

pub view Tips() {
  var fresh_starts = 0

  fn drop_stale_tip() {
    tip = document.query_selector("[role=tooltip]") else return
    described = document.query_selector("[data-tip][aria-describedby]") else return
    if tip.text_content != described.get_attribute("data-tip") { @fresh_starts += 1 }
  }

  fn watch_words() {
    MutationObserver(_ => drop_stale_tip())
      .observe(document, attribute_filter: ["data-tip"], subtree: true)
  }

  <div style.display="contents" on.mount={watch_words()}>
    <tooltips.Tooltips key={@fresh_starts} popup_class="tip"/>
  </div>
}
