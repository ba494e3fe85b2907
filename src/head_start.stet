// The dominoes that are drawn in to start the solver off. They're the first that the steps draw.
import ./puzzle { Puzzle }
import ./shapes { Place }
import ./tiles { Tile }

pub fn first_dominoes(made: Puzzle, count: Size) -> List<Place> { dominoes_in_order(made)[..count] }

// The domino that the steps draw after the first `count`. It doesn't say where that lies.
pub fn next_domino(made: Puzzle, count: Size) -> Tile {
  made.grid.tile_at(dominoes_in_order(made)[count]) else panic("a step's places are on the board")
}

fn dominoes_in_order(made: Puzzle) -> List<Place> {
  made.steps.filter_map(step => if step is :lay(find) { some(find.place) } else { none })
}
