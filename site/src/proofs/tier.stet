// Why a guest list that's shortened keeps its order.
part of tier

proof fn removal_keeps_order(all: [Guest], before: [Guest], after: [Guest], place: Int) {
  require has_distinct_ids(before), before == all.filter(guest => before.has(guest))
  require 0 <= place < before.size, after == before[..place] + before[place + 1..]
  claim after == all.filter(guest => after.has(guest))

  picks_compose(all, before, after)
  prove not after.has(before[place])
}

// Picking a few guests from a list is the same as picking them from a part that has them all.
proof fn picks_compose(all: [Guest], many: [Guest], few: [Guest]) {
  require every guest in few { many.has(guest) }
  claim all.filter(guest => few.has(guest))
    == all.filter(guest => many.has(guest)).filter(guest => few.has(guest))

  if all.size > 0 { picks_compose(all[..all.size - 1], many, few) }
}
