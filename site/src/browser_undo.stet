// The browser has its own Undo and Redo for text boxes. It keeps one list of edits for the whole
// page, and knows each by its box, which may since have been given to another guest or cake. So
// it's only allowed a draft, which is text that isn't yet part of the cake.
import browser

// The box that has the focus, if there's a draft in it.
pub fn focused_draft() -> HTMLInputElement? {
  box = try (try document.active_element).as<HTMLInputElement>()
  if box.matches("[data-draft]") and box.value != "" { box } else { none }
}

// Whether the browser's Undo or Redo is what's changing a box.
pub fn is_behind(input: EventHandle) -> Bool {
  browser.event_of(input)?.as<InputEvent>()?.input_type is some("historyUndo" | "historyRedo")
}

// Stops an Undo or Redo that's about to change any other box, whichever key or menu asked for it.
pub fn keep_to_draft(before_input: EventHandle) {
  if not is_behind(before_input) { return }
  event = browser.event_of(before_input) else return
  is_in_draft = focused_draft()?.is_same_node(event.target?.as<Node>()) else false
  if not is_in_draft { event.prevent_default() }
}
