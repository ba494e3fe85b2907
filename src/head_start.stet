// The dominoes that are drawn in to start the solver off. They're the first that the steps draw.
import ./puzzle { Puzzle }
import ./shapes { Place }

pub fn first_dominoes(made: Puzzle, count: Size) -> List<Place> { dominoes_in_order(made)[..count] }

fn dominoes_in_order(made: Puzzle) -> List<Place> {
  made.steps.filter_map(step => if step is :lay(find) { some(find.place) } else { none })
}
