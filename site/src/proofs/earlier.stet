// Why a cake stays on the list until ten newer ones have been kept.
part of earlier

// When one cake is taken off a list, no other ends up lower than it was.
proof fn none_falls(cakes: [Party], gone: Party) {
  spec others = cakes.filter(other => other != gone)
  claim every place, was in cakes {
    was == gone or any now, it in others { it == was and now <= place }
  }

  if cakes.size > 0 { none_falls(cakes[..cakes.size - 1], gone) }
}
