// The names that the player and the inspector have agreed on for landmarks.
import ./geometry { Spot }

data Entry { name: Text, spot: Spot }

pub type Names { entries: List<Entry> = [] }
  // No name is ambiguous, and no landmark has two.
  claim every one in @entries {
    every other in @entries { (one.name == other.name) == (one.spot == other.spot) }
  }

pub fn Names.new() -> Names { Names {} }

pub fn Names.spot_of(self, name: Str) -> Spot? {
  @entries.first_where(entry => entry.name == name)?.spot
}

pub fn Names.name_at(self, spot: Spot) -> Text? {
  @entries.first_where(entry => entry.spot == spot)?.name
}

// Replaces any name that the landmark had. Returns false if another landmark has this one.
pub fn Names.give(edit self, name: Str, spot: Spot) -> Bool {
  claim result == ((old self).spot_of(name) is none or (old self).spot_of(name) == spot)
  claim if result { @spot_of(name) == spot } else { identical(self, old self) }

  // No other landmark loses its name.
  claim every entry in old @entries {
    if entry.spot != spot { @entries.has(entry) }
  }

  if @spot_of(name) is some(holder) { return holder == spot }

  @entries.retain(entry => entry.spot != spot)
  @entries.push(Entry { name, spot })
  true
}
