// The dominoes that are drawn in to start the solver off. They're the first that the steps draw.
import ./hints { finds }
import ./puzzle { Puzzle }
import ./shapes { Place }
import ./tiles { Tile }

// There are just `count` of them, in the steps' order, and each is in the key.
pub spec fn are_first_dominoes(made: Puzzle, count: Size, drawn_in: [Place]) -> Bool {
  drawn_in.size == count
    and drawn_in == finds(made.steps).map(find => find.place).first_items(count)
    and every place in drawn_in { made.key.has(place) }
}

pub fn first_dominoes(made: Puzzle, count: Size) -> List<Place> {
  claim are_first_dominoes(made, count, result)

  dominoes_in_order(made)[..count]
}

// The domino that the steps draw after the first `count`. It doesn't say where that lies.
pub fn next_domino(made: Puzzle, count: Size) -> Tile {
  claim finds(made.steps).get(count) is some(next) and made.grid.tile_at(next.place) == result

  made.grid.tile_at(dominoes_in_order(made)[count]) else panic("a step's places are on the board")
}

fn dominoes_in_order(made: Puzzle) -> List<Place> {
  claim result == finds(made.steps).map(find => find.place)

  made.steps.filter_map(step => if step is :lay(find) { some(find.place) } else { none })
}
