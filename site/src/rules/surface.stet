// The polish on a slide's panels. The apprentice and the dummies all get their friction from here.
import ./slide { panel_length }

pub const most_coats = 3

// Polish comes only in whole coats.
pub type Coats = Int where 0 <= it <= most_coats

// Friction is in thousandths of the force that presses on the slide.
pub table friction_of(coats: Coats) -> Int {
  0    => 180
  1    => 125
  2    => 75
  else => 35
}

pub type Surface { pub readonly coats: List<Coats> }

pub fn Surface.dull(panel_count: Int) -> Surface {
  claim result.coats.size == panel_count
  claim every coats in result.coats { coats == 0 }

  Surface { coats: List.filled(panel_count, 0) }
}

// The panel that a place is on.
pub fn panel_at(place: Int) -> Int {
  claim if place >= 0 { result * panel_length <= place < (result + 1) * panel_length }

  place / panel_length
}

pub fn Surface.friction_at(self, place: Int) -> Int { friction_of(@coats[panel_at(place)]) }

pub fn Surface.total_coats(self) -> Int { @coats.sum(coats => Int(coats)) }

// Adds a coat to one panel. Returns false if it's as shiny as it can be.
pub fn Surface.polish(edit self, panel: Int) -> Bool {
  claim result == (old @coats[panel] < most_coats)
  claim @coats.size == old @coats.size
  claim every i in 0..@coats.size {
    @coats[i] == old @coats[i] + (if result and i == panel { 1 } else { 0 })
  }

  if @coats[panel] == most_coats { return false }
  @coats[panel] += 1
  true
}

pub proof fn each_coat_is_slipperier(fewer: Coats, more: Coats) {
  claim if fewer < more { friction_of(fewer) > friction_of(more) > 0 }
}
