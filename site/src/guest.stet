// Someone who wants a slice, and the bars that they're at the party for.

pub const max_bars = 16
pub const max_name_bytes = 64

// Bars are counted from 0 here, and from 1 on the page.
pub type Bar = Int where 0 <= it < max_bars
pub type Bars = Int where 1 <= it <= max_bars
pub type Name = Text where it.size <= max_name_bytes

// `id` says who they are, since a name can be shared or changed, and a place on the list shifts.
// Their tier sets it when they're invited. `is_typed` says that a person typed the name, which
// older links and saved cakes don't record.
pub data Guest {
  name: Name,
  is_here: [Bool; max_bars] = [false; max_bars],
  id: Int = 0,
  is_typed: Bool = false,
}

// To keep a link short, a guest is written as a name and one bit for each bar. Their tier
// writes the ids, and whose names were typed.
pub Guest is StandIn {
  fn stand_in(self) -> (Name, u16) {
    var bits: u16 = 0
    for bar, is_here in @is_here {
      if is_here { bits = bits | (u16(1) << bar) }
    }

    (@name, bits)
  }

  fn from_stand_in(take written: (Name, u16)) -> Guest? {
    var guest = Guest { name: written.0 }
    for bar in 0..max_bars { guest.is_here[bar] = ((written.1 >> bar) & 1) == 1 }
    guest
  }
}

// A guest who's here from bar `first` to bar `last`, including both.
pub fn Guest.new(name: Name, first: Bar, last: Bar = max_bars - 1) -> Guest {
  claim result.name == name
  claim every bar in 0..max_bars { result.is_here[bar] == (first <= bar <= last) }

  var guest = Guest { name }
  for bar in first..=last { guest.is_here[bar] = true }
  guest
}

// Their name, or a stand-in while it's blank.
pub fn Guest.label(self) -> Str {
  if @name.is_blank() { "Someone" } else { @name.trim() }
}

// How many of the bars from `first` to the party's end they're here for.
pub fn Guest.bars_left(self, first: Bar, bars: Bars) -> Int {
  require first < bars
  claim result >= 0 and (result == 0) == every bar in first..bars { not @is_here[bar] }

  @is_here[first..bars].count(is_here => is_here)
}

// This is the guest `was`, with the box for one bar ticked or cleared.
pub spec fn Guest.is_ticked(self, was: Guest, bar: Bar, is_here: Bool) -> Bool {
  (@id, @name, @is_typed) == (was.id, was.name, was.is_typed) and every each_bar in 0..max_bars {
    @is_here[each_bar] == if each_bar == bar { is_here } else { was.is_here[each_bar] }
  }
}

// This is the guest `was`, who's either untouched, or has been asked in or sent home from bar
// `first` on. Nobody is asked in who was here for that bar already, or sent home who wasn't.
pub spec fn Guest.follows(self, was: Guest, first: Bar, is_here: Bool) -> Bool {
  self == was
    or ((@id, @name, @is_typed) == (was.id, was.name, was.is_typed)
      and was.is_here[first] != is_here
      and every bar in 0..max_bars {
        @is_here[bar] == if bar < first { was.is_here[bar] } else { is_here }
      })
}

pub fn Guest.set_from(edit self, first: Bar, is_here: Bool) {
  claim (@id, @name, @is_typed) == old (@id, @name, @is_typed)
  claim every bar in 0..max_bars {
    @is_here[bar] == if bar < first { (old @is_here)[bar] } else { is_here }
  }

  for bar in first..max_bars { @is_here[bar] = is_here }
}

pub fn has_distinct_ids(guests: [Guest]) -> Bool {
  every later in 0..guests.size {
    every earlier in 0..later { guests[earlier].id != guests[later].id }
  }
}

const stock_names: List<Name> = [
  "Ada", "Bo", "Cleo", "Dev", "Eli", "Fay", "Gus", "Hana", "Ivo", "Jun", "Kai", "Lena", "Milo",
  "Nia", "Otto", "Pia", "Quin", "Ravi", "Sol", "Tess", "Uma", "Vic", "Wren", "Xia", "Yuki", "Zed",
  "Ari", "Bea", "Cy", "Dot", "Ezra", "Finn", "Gia", "Hugo", "Ines", "Joy", "Kofi", "Lou", "Mei",
  "Noor", "Omar", "Paz", "Rex", "Sana", "Teo", "Una", "Vera", "Will", "Yara", "Zoe",
]

// Whether the page named them. Where that wasn't recorded, it goes by the spelling.
pub fn Guest.has_stock_name(self) -> Bool { not @is_typed and stock_names.has(@name) }

// The first of the stock names that the fewest guests have.
pub fn fresh_name(taken: [Name]) -> Name {
  stock_names.min_by(name => taken.count(other => other == name)) else panic("there are no names")
}
