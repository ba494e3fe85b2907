// A hint for each domino. Its reader has drawn the earlier hints' dominoes, but hasn't read those
// hints, so each one gives all the reasoning that it needs.
import ./grade { Grade, allows }
import ./grid { Grid, is_answer }
import ./puzzle { Puzzle }
import ./reasoning {
  DeadEnd, Forced, Need, Step, after_forced, after_laying, drawn_by, is_dead_end, is_open,
  is_within, meets, open_places,
}
import ./shapes { Place }

// Once these places are ruled out, in this order, the domino is forced.
pub data Hint { rule_outs: List<DeadEnd>, forced: Forced }

// The hint finds a domino of the key, and rules none out.
pub spec fn agrees_with(hint: Hint, key: [Place]) -> Bool {
  key.has(hint.forced.place) and every dead_end in hint.rule_outs { not key.has(dead_end.place) }
}

pub spec fn is_within_grade(rule_outs: [DeadEnd], grade: Grade) -> Bool {
  every dead_end in rule_outs { allows(grade, :rule_out(dead_end)) }
}

// The hint finds this domino. Only one with no rule-out may give another reason.
pub spec fn leads_to(hint: Hint, forced: Forced) -> Bool {
  hint.forced == forced or (hint.rule_outs.is_empty() and hint.forced.place == forced.place)
}

pub spec fn are_in_order(hints: [Hint], drawn: [Forced]) -> Bool {
  hints.size == drawn.size and every at, hint in hints { leads_to(hint, drawn[at]) }
}

// With just these dominoes drawn, this place is the last for one of its squares or for its domino.
pub spec fn is_forced(grid: Grid, drawn: [Place], place: Place) -> Bool {
  any need: Need {
    meets(grid, place, need) and every other: Place {
      if other != place and meets(grid, other, need) { not is_open(grid, drawn, other) }
    }
  }
}

// No hint rules anything out if the start and the earlier hints' dominoes already force its own.
pub spec fn are_direct(grid: Grid, drawn_in: [Place], hints: [Hint]) -> Bool {
  every at, hint in hints {
    drawn = drawn_in + hints[..at].map(earlier => earlier.forced.place)
    hint.rule_outs.is_empty() or not is_forced(grid, drawn, hint.forced.place)
  }
}

pub spec fn are_hints_for(puzzle: Puzzle, hints: [Hint]) -> Bool {
  are_in_order(hints, drawn_by(puzzle.steps))
    and are_direct(puzzle.grid, puzzle.drawn_in, hints)
    and every hint in hints {
      agrees_with(hint, puzzle.key) and is_within_grade(hint.rule_outs, puzzle.grade)
    }
}

pub fn hints_for(puzzle: Puzzle) -> List<Hint> {
  claim are_hints_for(puzzle, result)

  var hints = List<Hint>(), ruled_out = List<DeadEnd>()

  // Only the dominoes that are drawn close places here. What was ruled out stays open.
  var drawn = puzzle.drawn_in, open = open_places(puzzle.grid, puzzle.drawn_in)
  for step in puzzle.steps {
    invariant drawn == puzzle.drawn_in + hints.map(hint => hint.forced.place)
    invariant every place in open { is_open(puzzle.grid, drawn, place) }
    invariant are_direct(puzzle.grid, puzzle.drawn_in, hints)
    invariant is_within(puzzle.key, open) and is_within_grade(ruled_out, puzzle.grade)

    match step {
      :rule_out(dead_end) => ruled_out.push(dead_end)
      :lay(forced) => {
        hint = direct_hint(puzzle.grid, open, forced) else Hint {
          rule_outs: rule_outs_for(puzzle.grid, open, drawn, ruled_out, forced),
          forced,
        }

        if not holds(puzzle.grid, open, hint) { panic("the puzzle's steps lead to each domino") }
        hints.push(hint)
        drawn.push(forced.place)
        open = after_laying(puzzle.grid, open, forced.place)
      }
    }
  }

  hints
}

// Returns a hint with no rule-out, if the domino is already forced for any reason.
fn direct_hint(grid: Grid, open: [Place], forced: Forced) -> Hint? {
  claim if result is some(hint) { hint.rule_outs.is_empty() and leads_to(hint, forced) }
  claim every need: Need {
    if meets(grid, forced.place, need)
        and open.all(other => other == forced.place or not meets(grid, other, need)) {
      result is not none
    }
  }

  Hint { rule_outs: [], forced: try as_forced_now(grid, open, forced) }
}

// Trims all that the steps have ruled out so far down to what this domino's hint needs.
fn rule_outs_for(
  grid: Grid,
  open: [Place],
  drawn: [Place],
  ruled_out: [DeadEnd],
  forced: Forced,
) -> List<DeadEnd> {
  claim every grade: Grade {
    if is_within_grade(ruled_out, grade) { is_within_grade(result, grade) }
  }

  current = ruled_out
    .filter(dead_end => open.has(dead_end.place))
    .map(dead_end => bring_chain_up_to_date(open, drawn, dead_end))

  // What a chain can do without depends on the rule-outs before it, so those are chosen first.
  needed = drop_needless_rule_outs(grid, open, current, forced)
  shortened = shorten_chains(grid, open, needed)

  // A rule-out may only have served to force a domino that's now gone from its chain.
  drop_needless_rule_outs(grid, open, shortened, forced)
}

// Allows for the dominoes that were drawn after the dead end was found. One that's drawn can't be
// forced any more. If one has lost its place, the need that would have forced it has none left.
fn bring_chain_up_to_date(open: [Place], drawn: [Place], dead_end: DeadEnd) -> DeadEnd {
  claim result.chain.size <= dead_end.chain.size

  var chain = List<Forced>(), stranded = dead_end.stranded
  for forced in dead_end.chain {
    if not open.has(forced.place) {
      stranded = forced.need
      break
    }

    if not drawn.has(forced.place) { chain.push(forced) }
  }

  DeadEnd { ..dead_end, chain, stranded }
}

// Keeps just the rule-outs that the domino's hint can't do without. It works backward, so one that
// only helped a needless one goes too.
fn drop_needless_rule_outs(
  grid: Grid,
  open: [Place],
  rule_outs: [DeadEnd],
  forced: Forced,
) -> List<DeadEnd> {
  claim every dead_end in result { rule_outs.has(dead_end) }

  var hint = Hint { rule_outs: [], forced }
  for at, dead_end in reverse rule_outs {
    left = open.filter(place => not rule_outs[..at].any(earlier => earlier.place == place))
    if not holds(grid, left, hint) { hint.rule_outs.insert(0, dead_end) }
  }

  hint.rule_outs
}

// Shortens each rule-out's chain, given the rule-outs before it.
fn shorten_chains(grid: Grid, open: [Place], rule_outs: [DeadEnd]) -> List<DeadEnd> {
  claim every grade: Grade {
    if is_within_grade(rule_outs, grade) { is_within_grade(result, grade) }
  }

  var left = copy open, shortened = List<DeadEnd>()
  for dead_end in rule_outs {
    shortened.push(shorten_chain(grid, left, dead_end))
    left.retain(place => place != dead_end.place)
  }

  shortened
}

// Leaves out each forced domino that the sentence is true without. It works backward, so if either
// of two would do, the earlier stays.
fn shorten_chain(grid: Grid, open: [Place], dead_end: DeadEnd) -> DeadEnd {
  claim result.chain.size <= dead_end.chain.size

  var kept = copy dead_end
  for at in reverse 0..dead_end.chain.size {
    shorter = DeadEnd { ..kept, chain: kept.chain[..at] + kept.chain[at + 1..] }
    if is_dead_end(grid, open, with_any_reasons(grid, open, shorter)) { kept = shorter }
  }

  kept
}

// Whether each part of the hint follows from these open places, and the parts before it.
fn holds(grid: Grid, open: [Place], hint: Hint) -> Bool {
  claim every answer: List<Place> {
    if result and is_answer(grid, answer) and is_within(answer, open) { agrees_with(hint, answer) }
  }

  var left = copy open
  for at, dead_end in hint.rule_outs {
    invariant every answer: List<Place> {
      if is_answer(grid, answer) and is_within(answer, open) {
        is_within(answer, left)
          and every done in hint.rule_outs[..at] { not answer.has(done.place) }
      }
    }

    if not is_dead_end(grid, left, with_any_reasons(grid, left, dead_end)) { return false }
    left.retain(place => place != dead_end.place)
  }

  after_forced(grid, left, hint.forced) is not none
}

// "It would force the 2-3" doesn't say why, so it's true if either square or the domino itself has
// no other place. A hint needs no rule-out that only keeps up the solver's own reason.
fn with_any_reasons(grid: Grid, open: [Place], dead_end: DeadEnd) -> DeadEnd {
  claim result.place == dead_end.place

  var left = after_laying(grid, open, dead_end.place), chain = List<Forced>()
  for forced in dead_end.chain {
    chain.push(as_forced_now(grid, left, forced) else forced)
    left = after_laying(grid, left, forced.place)
  }

  DeadEnd { ..dead_end, chain }
}

// Returns the domino with the first reason that forces it among these open places, if any does: its
// own reason, its being a unique pair, its upper or left square, or its other square.
fn as_forced_now(grid: Grid, open: [Place], forced: Forced) -> Forced? {
  place = forced.place
  tile = grid.tile_on_board(place)
  reasons: List<Need> = [forced.need, :tile(tile), :square(place.first), :square(place.second)]
  reasons
    .first_where(need => open.all(other => other == place or not meets(grid, other, need)))
    .map(need => Forced { need, place })
}
