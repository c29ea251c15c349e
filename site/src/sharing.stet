// Passing a cake on to a friend.
import browser
import router
import widgets/toasts
import ./background
import ./excerpt { Excerpt }
import ./file_form { FileForm }
import ./kitchen
import ./link
import ./player

pub action copy_link() {
  skip if running

  (page, _) = window.location.href.cut('#')
  if await Clipboard.write("{page}#{link.write(kitchen.party)}") {
    toasts.show("A link to this cake has been copied.", kind: :success)
  } else {
    toasts.show("This browser wouldn't copy the link.", kind: :error)
  }
}

// A long recording takes seconds to make, so a worker does that while the music goes on.
pub action download(excerpt: Excerpt, form: FileForm) {
  queue if running

  if await background.run(() => form.bytes(excerpt)) is some(bytes) {
    Files.download(Files.from_bytes(form.file_name(excerpt), form.content_type, bytes))
  } else {
    toasts.show(
      "The file couldn't be made while the music plays. Pause it, and try again.",
      kind: :error,
    )
  }
}

task open_link {
  restart on router.fragment()

  if router.fragment() == "" {
    // The person has left the link, unless it was the kitchen that took it out of the address.
    if router.arrival != :replaced { kitchen.borrow(none) }
  } else if link.read(router.fragment()) is some(shared) {
    kitchen.borrow(shared)
    player.rewind()
  } else {
    toasts.show("That link is damaged, so this isn't the cake that was in it.", kind: :error)
  }
}
