// The solver rules out the first place that it can, whether or not that helps. This removes the
// steps that led nowhere, so that the reasoning that's printed is only what a person needs.
import ./grid { Grid }
import ./reasoning { DeadEnd, Step, are_rivals, meets }
import ./shapes { Place }

pub fn remove_detours(grid: Grid, steps: [Step]) -> List<Step> {
  claim every step in result { steps.has(step) }

  // It works backward, so a step that only helped a detour goes too.
  var kept = List<Step>()
  for _, step in reverse steps {
    if step is :rule_out(dead_end) and not is_in_the_way(grid, dead_end.place, kept) { continue }
    kept.insert(0, step)
  }

  kept
}

// Whether one of these steps wouldn't hold if the place were left open.
fn is_in_the_way(grid: Grid, place: Place, later: [Step]) -> Bool {
  for step in later {
    match step {
      :lay(forced) => {
        if meets(grid, place, forced.need) { return true }
        if are_rivals(grid, forced.place, place) { return false }
      }
      :rule_out(dead_end) => if is_way_out(grid, place, dead_end) { return true }
    }
  }

  false
}

fn is_way_out(grid: Grid, place: Place, dead_end: DeadEnd) -> Bool {
  if are_rivals(grid, dead_end.place, place) { return false }
  for forced in dead_end.chain {
    if meets(grid, place, forced.need) { return true }
    if are_rivals(grid, forced.place, place) { return false }
  }

  meets(grid, place, dead_end.stranded)
}
