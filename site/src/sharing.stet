// Passing a cake on to a friend by a link, and opening a friend's.
import browser
import router
import widgets/toasts
import ./kitchen
import ./link
import ./player

pub action copy_link() {
  skip if running

  (page, _) = window.location.href.cut('#')
  if await Clipboard.write("{page}#{link.write(kitchen.party)}") {
    toasts.show("A link to this cake has been copied.", kind: :success)
  } else {
    toasts.show("This browser wouldn't copy the link.", kind: :error)
  }
}

task open_link {
  restart on router.fragment()

  if router.fragment() == "" {
    // The person has left the link, unless it was the kitchen that took it out of the address.
    if router.arrival != :replaced { kitchen.borrow(none) }
  } else if link.read(router.fragment()) is some(shared) {
    kitchen.borrow(shared)
    player.rewind()
  } else {
    toasts.show("That link is damaged, so this isn't the cake that was in it.", kind: :error)
  }
}
