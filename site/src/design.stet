// All that the preparator has drawn and chosen. The rest is worked out from this.
import json { Json }
import ./division { Division }
import ./outline { Outline }
import ./settings { Settings }
import ./specimens { Specimen }

// `fragile` says of each stretch whether it's marked.
pub data Design {
  name: Text,
  fossil: Outline,
  fragile: List<Bool>,
  division: Division,
  settings: Settings,
  specimen: Specimen? = none,  // The specimen that it began as, if it wasn't drawn by hand.
} where fragile.size == fossil.points.size and division.stretch_count == fossil.points.size

pub Design is Json { is_saved = true }

pub fn Design.mark(edit self, stretches: [Int], is_fragile: Bool) {
  for stretch in stretches { @fragile[stretch] = is_fragile }
}

// Each run of marked stretches, clockwise.
pub fn Design.fragile_spots(self) -> List<List<Int>> {
  start = @fragile.find(false) else 0
  var spots = List<List<Int>>(), is_in_spot = false
  for step in 0..@fragile.size {
    stretch = (start + step) % @fragile.size
    if @fragile[stretch] {
      if not is_in_spot { spots.push([]) }
      spots[spots.size - 1].push(stretch)
    }

    is_in_spot = @fragile[stretch]
  }

  spots
}
