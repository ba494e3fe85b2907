// An impasse is a list of places that simple reasoning can't cross any off. It shows that a puzzle
// needs more than that reasoning, in whatever order its steps are tried.
import ./grid { Grid }
import ./reasoning { Need, Step, are_rivals, is_open, is_real, meets }
import ./shapes { Place }
import ./tiles { full_set }

// Whenever a need has one place left, that place's rivals are gone already.
pub spec fn forces_nothing(grid: Grid, open: [Place]) -> Bool {
  every need: Need, only: Place {
    if is_real(grid, need) and open.all(place => place == only or not meets(grid, place, need)) {
      open.all(place => not are_rivals(grid, only, place))
    }
  }
}

// Wherever a domino is laid, each need still has a place.
pub spec fn strands_nothing(grid: Grid, open: [Place]) -> Bool {
  every need: Need, laid: Place {
    if is_real(grid, need) and open.has(laid) {
      open.any(place => meets(grid, place, need) and not are_rivals(grid, laid, place))
    }
  }
}

// These places are on the board, and neither the drawn-in dominoes nor steps of these kinds can
// close any, as `places_left` claims.
pub spec fn blocks(grid: Grid, open: [Place], steps: [Step], drawn_in: [Place]) -> Bool {
  open.all(place => is_open(grid, drawn_in, place))
    and forces_nothing(grid, open)
    and (every step in steps {
      if step is :rule_out(dead_end) { dead_end.chain.is_empty() and strands_nothing(grid, open) }
    })
}

// Whether laying forced dominoes gets no further than this. With `looks_ahead`, nor does picturing
// one domino.
pub fn is_impasse(grid: Grid, open: [Place], looks_ahead: Bool) -> Bool {
  claim if result { open.all(place => grid.tile_at(place) is not none) }
  claim if result { forces_nothing(grid, open) }
  claim if result and looks_ahead { strands_nothing(grid, open) }

  open.all(place => grid.tile_at(place) is not none)
    and all_needs(grid).all(need => is_no_help(grid, open, need, looks_ahead))
}

fn is_no_help(grid: Grid, open: [Place], need: Need, looks_ahead: Bool) -> Bool {
  claim every only: Place {
    if result and open.all(place => place == only or not meets(grid, place, need)) {
      open.all(place => not are_rivals(grid, only, place))
    }
  }

  claim every laid in open {
    if result and looks_ahead {
      open.any(place => meets(grid, place, need) and not are_rivals(grid, laid, place))
    }
  }

  options = open.filter(place => meets(grid, place, need))
  first = options.first() else return false
  if options.all(place => place == first) and open.any(place => are_rivals(grid, first, place)) {
    return false
  }

  not looks_ahead or open.all(laid => options.any(place => not are_rivals(grid, laid, place)))
}

fn all_needs(grid: Grid) -> List<Need> {
  claim every need: Need {
    if is_real(grid, need) { result.has(need) }
  }

  grid.numbers.keys().map(square => Need.square(square))
    + full_set(grid.set).map(tile => Need.tile(tile))
}
