// The turns that a person prefers, one for each number of guests.
part of tier

// The cuts that are preferred for this many guests.
pub fn Tier.favorite(self, guests: Int) -> Division? {
  require 0 <= guests <= @steps
  claim (result is none) == (@favorites[guests] is none)
  claim if result is some(division) { division.steps == @steps and division.cuts.size == guests }

  divide(@steps, guests, try @favorites[guests])
}

// Makes these cuts the favorite for their number of guests, or drops them if they already are.
pub fn Tier.toggle_favorite(edit self, division: Division) {
  require division.steps == @steps, 1 <= division.cuts.size <= @steps
  spec was_favorite =
    (old self).favorite(division.cuts.size) is some(was) and has_same_steps(was.cuts, division.cuts)
  claim if @favorite(division.cuts.size) is some(now) {
    not was_favorite and has_same_steps(now.cuts, division.cuts)
  } else {
    was_favorite
  }

  // The favorites for other numbers of guests, and the rest of the tier, are as they were.
  claim every other, first in old @favorites {
    other == division.cuts.size or @favorites[other] == first
  }

  claim identical(self, Tier { ..old self, favorites: @favorites })

  guests = division.cuts.size
  is_favorite = @favorite(guests) is some(favorite) and favorite.is_cut_like(division)
  @favorites[guests] = if is_favorite { none } else { division.earliest_first_cut() }
}
