// Decides what a ring means to its polygon, given which way it runs.
import ./border { Border }
import ./enclosure { Enclosed }

// How a polygon's rings show which part of the globe is inside.
pub type Winding =
  // As in today's GeoJSON, the outer ring runs counterclockwise and the holes run clockwise.
  | interior_on_left
  // Each ring means the smaller of its two parts of the globe, or on the flat map what it encloses.
  // The polygon has to be filled by the even-odd rule.
  | either_way

internal type Role = outer | hole

// This is 1 if the polygon's interior is to a ring's left, and -1 if it's to its right. It's 0 for
// a ring that counts for nothing.
internal type Sign = Int where -1 <= it <= 1

// A ring adds to its polygon the area to its left, less `globes` whole globes, times `sign`. With
// one globe taken off, that's the area to its right, negated.
internal data Meaning { globes: Int, sign: Sign } where 0 <= globes <= 2

internal table meaning_of(winding: Winding, role: Role, enclosed: Enclosed) -> Meaning {
  :either_way | _      | :nothing    => Meaning { globes: 0, sign: 0 }
  :either_way | :outer | :right      => Meaning { globes: 1, sign: -1 }
  :either_way | :hole  | :left       => Meaning { globes: 0, sign: -1 }
  _           | :outer | _           => Meaning { globes: 0, sign: 1 }
  _           | :hole  | :nothing    => Meaning { globes: 0, sign: 1 }
  _           | :hole  | :everything => Meaning { globes: 2, sign: 1 }
  _           | :hole  | _           => Meaning { globes: 1, sign: 1 }
}

// A ring that may run either way is the border if it encloses everything, however that was found.
internal table border_of(winding: Winding, enclosed: Enclosed, measured: Border) -> Border {
  :either_way | :everything | :not_border or :by_seam => :by_winding
  _           | _           | _                       => measured
}
