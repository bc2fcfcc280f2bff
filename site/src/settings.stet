// The choices that aren't drawn.
import json { Json }

pub type RubberThickness = Int where 2 <= it <= 25
pub type ShellThickness = Int where 5 <= it <= 30
pub type Length = Int where 5 <= it <= 2000
pub type Tilt = Int where -45 <= it <= 45

// `give_mm` is a rule of thumb for the deepest undercut that 6 mm of this rubber will peel out of.
pub table Stiffness | label: Str  | shore: Int | give_mm: F64 {
  very_soft         | "Very soft" | 10         | 12.0
  soft              | "Soft"      | 20         | 8.0
  medium            | "Medium"    | 30         | 5.0
  firm              | "Firm"      | 40         | 3.0
  hard              | "Hard"      | 60         | 1.5
}

pub Stiffness is Json

pub data Settings {
  stiffness: Stiffness = :medium,
  rubber_mm: RubberThickness = 6,
  shell_mm: ShellThickness = 10,
  length_mm: Length = 60,  // How far the fossil runs at right angles to the section.
  tilt_degrees: Tilt = 0,
}

pub Settings is Json

// The deepest undercut that this rubber will peel out of. A thicker wall gives less.
pub fn Settings.give_mm(self) -> F64 { @stiffness.give_mm * (6.0 / F64(@rubber_mm)).sqrt() }

expect Settings { stiffness: :soft, rubber_mm: 24 }.give_mm() == 4.0
