// The combinations that a player has struck out. Each belongs to one stretch, which is known by its
// place in the clues.
import json { Json }
import ./clues { Clues }
import ./combinations { none_struck, set_of }
import ./digits { Digits, Entry }

// A stretch with no strikes isn't kept, so two of these that look the same are equal.
pub type Strikes { by_stretch: Map<Int, Set<Digits>> = Map() }
pub Strikes is Json

pub const no_strikes = Strikes {}

pub fn Strikes.at(self, stretch: Int) -> read Set<Digits> {
  @by_stretch.get(stretch) else none_struck
}

pub fn Strikes.is_empty(self) -> Bool {
  claim if result {
    every stretch: Int { @at(stretch).is_empty() }
  }

  @by_stretch.is_empty()
}

// Strikes a combination out, or restores it if it's struck.
pub fn Strikes.toggle(edit self, stretch: Int, combination: Digits) {
  claim every other: Int {
    every set: Digits {
      is_pressed = other == stretch and set == combination
      @at(other).has(set) == ((old self).at(other).has(set) != is_pressed)
    }
  }

  var struck = copy @at(stretch)
  if not struck.swap_remove(combination) { struck.add(combination) }
  if struck.is_empty() { @lift(stretch) } else { @by_stretch[stretch] = struck }
}

// Restores all of one stretch's combinations.
pub fn Strikes.lift(edit self, stretch: Int) {
  claim every other: Int {
    every set: Digits {
      @at(other).has(set) == (other != stretch and (old self).at(other).has(set))
    }
  }

  _ = @by_stretch.swap_remove(stretch)
}

// No stretch has the combination struck that this solution uses there.
pub spec fn spares(strikes: Strikes, solution: [Entry], clues: Clues) -> Bool {
  solution.size == clues.givens.size and every at, stretch in clues.stretches {
    not strikes.at(at).has(set_of(stretch.tiles.map(tile => solution[tile])))
  }
}

test "strikes are equal whatever their order, and pressing each again leaves none" (
  presses: List<(u8, Digits)>,
) {
  var forward = no_strikes, backward = no_strikes
  for (stretch, set) in presses { forward.toggle(stretch % 3, set) }
  for (stretch, set) in reverse presses { backward.toggle(stretch % 3, set) }
  expect forward == backward and json.try_decode<Strikes>(json.encode(forward)) == forward
  for (stretch, set) in presses { forward.toggle(stretch % 3, set) }
  expect forward.is_empty()
}
