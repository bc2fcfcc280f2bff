// Designs for the tests, from all over what the page lets someone choose.
import random { Rng }
import ./design { Design }
import ./division { Division }
import ./outline { Outline }
import ./settings { Settings, Stiffness }
import ./shapes { divided, ragged }
import ./specimens { Specimen }
import ./starts

pub fn specimen_with(
  specimen: Specimen,
  lines: [Int],
  rubber_mm: Int = 6,
  shell_mm: Int = 10,
) -> Design {
  design = starts.from_specimen(specimen)
  Design {
    ..design,
    division: divided(design.fossil, lines),
    settings: Settings { rubber_mm, shell_mm },
  }
}

// Generated numbers lean toward the small, so this spreads its choices evenly from a seed.
pub fn any_design(seed: u32) -> Design {
  var rng = random.new(seed)
  fossil = any_fossil(edit rng)
  count = fossil.stretch_count()
  spots = List.filled_by(rng.below(4), _ => rng.below(count))
  Design {
    name: "Test piece",
    fossil,
    fragile: List.filled_by(count, stretch => spots.any(spot => (spot - stretch).abs() < 3)),
    division: any_division(edit rng, fossil),
    settings: Settings {
      stiffness: Stiffness.all[rng.below(Stiffness.all.size)],
      rubber_mm: 2 + rng.below(24),
      shell_mm: 5 + rng.below(26),
    },
  }
}

fn any_fossil(edit rng: Rng) -> Outline {
  specimen = starts.from_specimen(Specimen.all[rng.below(Specimen.all.size)]).fossil
  corners = List.filled_by(12, _ => (i8(rng.below(256) - 128), i8(rng.below(256) - 128)))
  fossil = if rng.chance(0.5) { specimen } else { ragged(corners) else specimen }
  if rng.chance(0.5) { fossil } else { fossil.resized(20 + rng.below(200)) else fossil }
}

// Each dividing line is somewhere in its own share of the outline, so that many such molds work.
fn any_division(edit rng: Rng, fossil: Outline) -> Division {
  count = fossil.stretch_count()
  (start, covered) = (rng.below(count), count - 2 - rng.below(count / 5))
  dividers = rng.below(division.most_pieces)
  share = covered / max(1, dividers)
  offsets = List.filled_by(dividers, index => index * share + 1 + rng.below(share - 1))
  divided(fossil, ([0] + offsets + [covered]).map(offset => start + offset))
}
