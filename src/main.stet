import cli
import io
import system
import ./board { Board }
import ./grade { Grade }
import ./head_start { is_started_from, with_start }
import ./hints { Hint, are_hints_for, are_in_order, hints_for }
import ./maker
import ./page { Paper }
import ./plain_text
import ./puzzle { Puzzle }
import ./reasoning { drawn_by }
import ./shapes { Extent, Shape }
import ./sheet { Pages }
import ./tiles { DominoSet, set_name, tile_count }

// A random seed has at most six digits, so that it's easy to read out and to type.
const random_seeds = 1_000_000

// Makes a puzzle: a full set of dominoes with the borders erased.
data Options {
  set: DominoSet = 6,      // the highest number on a domino
  grade: Grade = :easy,    // the reasoning that it takes
  frame: Bool,             // leave a hole in the middle of the board
  size: Extent?,           // the board's columns and rows, such as 8x7
  hole: Extent?,           // the hole's columns and rows, for a frame of that size
  seed: u32?,              // the puzzle's number, to make the same one again
  start: Size = 0,         // how many dominoes to draw in, up to half of the set
  hints: Bool,             // give a hint for each domino, and label the sheet's squares
  explain: Bool,           // print the key too, and the steps that lead to it
  out: cli.File?,          // save the large-print sheet there, as SVG
  pages: Pages = :both,    // which pages of the sheet to save
  paper: Paper = :letter,  // the paper to fit the sheet to
}
  where hole is none or size is not none, "--hole needs --size",
    not frame or size is none or hole is not none, "--frame with --size needs --hole",
    hints or pages != :hints, "--pages hints needs --hints",
    start <= tile_count(set) / 2, "--start can be at most half of the set's dominoes"

Options is cli.Cli {
  set as "--set N",
  grade as "--grade",
  size as "--size CxR",
  hole as "--hole CxR",
  seed as "--seed N",
  start as "--start N",
  out as "-o --out FILE",
  pages as "--pages",
  paper as "--paper"
}

// Why a run failed, in words for the user.
type Failure = refused(Text) | gave_up(Text) | not_saved(Text)

// With --size, that's the board. Otherwise, it has a hole just if --frame was given.
spec fn is_shape_asked_for(options: Options, shape: Shape) -> Bool {
  outer = options.size else return (shape.hole is not none) == options.frame
  shape.outer == outer and shape.hole == options.hole
}

// It's the puzzle that the search made, with the start that was asked for.
spec fn has_start_asked_for(options: Options, started: Puzzle) -> Bool {
  last maker.make returned some(bare) and is_started_from(bare, options.start, started)
}

// Its set, board and grade are those that were asked for, too.
spec fn is_puzzle_asked_for(options: Options, shape: Shape, started: Puzzle) -> Bool {
  has_start_asked_for(options, started)
    and is_shape_asked_for(options, shape)
    and started.grid.fills(shape)
    and started.grid.set == options.set
    and started.bare_grade == options.grade
}

// They're that puzzle's hints. Unless its grade was lowered, they follow the steps of --explain.
spec fn are_hints_asked_for(options: Options, started: Puzzle, hints: [Hint]) -> Bool {
  are_hints_for(started, hints)
    and last maker.make returned some(bare)
    and (started.grade.lookahead < bare.grade.lookahead
      or are_in_order(hints, drawn_by(bare.steps)[options.start..]))
}

fn choose_shape(options: Options) -> Shape {
  claim if succeeds { is_shape_asked_for(options, result) }

  if options.size is some(outer) { return Shape { outer, hole: options.hole } }
  if not options.frame { return board.standard_rectangle(options.set) }
  board.standard_frame(options.set)
    else fail Failure.refused("a {set_name(options.set)} set is too small to make a frame")
}

// What to try if the search gives up. A set fills just one area, so a larger board is no answer.
fn advice(options: Options) -> Text {
  set = max(options.set, maker.smallest_set_for_every_grade)
  frame = if options.frame or options.hole is not none { " --frame" } else { "" }
  "Try an easier grade, or a usual board: --set {set}{frame} --grade {options.grade}"
}

fn run(options: Options) {
  // Each claim is about one part of the output, and says what that part is given to show.
  claim before plain_text.heading(started, shape, _) {
    is_puzzle_asked_for(options, shape, started)
  }

  claim before plain_text.numbers(started, outer) {
    any choose_shape(_) returned shape {
      outer == shape.outer and is_puzzle_asked_for(options, shape, started)
    }
  }

  claim before plain_text.drawn_in_list(started) { has_start_asked_for(options, started) }

  claim before plain_text.hint_list(started, given) {
    has_start_asked_for(options, started) and are_hints_asked_for(options, started, given)
  }

  // A sheet has hints and labels just if they were asked for.
  claim before sheet.draw(started, shape, plan, _, _, given) {
    is_puzzle_asked_for(options, shape, started)
      and page.fits(plan, options.set, shape.outer)
      and plan.has_labels == options.hints
      and if options.hints {
        are_hints_asked_for(options, started, given)
      } else {
        given.is_empty()
      }
  }

  // --explain begins from the bare numbers, whatever the start.
  claim before plain_text.steps(explained) {
    last maker.make returned some(bare)
      and identical(explained, bare)
      and explained.drawn_in.is_empty()
      and explained.grade == options.grade
  }

  shape = choose_shape(options)
  empty = Board(options.set, shape) catch refusal {
    fail Failure.refused("the {shape} can't be tiled: {refusal}")
  }

  seed = options.seed else u32(Random.below(random_seeds))
  bare = maker.make(empty, options.grade, seed)
    else fail Failure.gave_up("found no {options.grade} puzzle for the {shape}. {advice(options)}")

  started = with_start(empty, bare, options.start)
  hints: List<Hint> = if options.hints { hints_for(started) } else { [] }
  var paragraphs: List<Text> = [
    plain_text.heading(started, shape, seed),
    plain_text.numbers(started, shape.outer),
  ]
  if options.start > 0 { paragraphs.push(plain_text.drawn_in_list(started)) }
  if options.hints { paragraphs.push(plain_text.hint_list(started, hints)) }
  if options.explain {
    paragraphs += [plain_text.key(bare, shape.outer), plain_text.steps(bare)]
  }

  if options.out is some(file) {
    plan = page.plan(options.set, shape.outer, options.paper, has_labels: options.hints)
    svg = sheet.draw(started, shape, plan, seed, options.pages, hints)
    io.save(file.path(), svg) catch e { fail Failure.not_saved("{e}") }
    paragraphs.push("Saved {file.text()}, for {plan.paper_size(options.paper)} paper.")
  }

  Console.print(paragraphs.join("\n").trim_end())
}

fn report_error(exit_code: u8, message: Str) -> u8 {
  io.report(exit_code, "dominoes: {system.unquoted_line(message)}")
}

fn main() -> u8 {
  options = cli.read<Options>("dominoes") catch e { return cli.report(e) }
  run(options) catch failure {
    return match failure {
      :gave_up(message) => report_error(1, message)
      :refused(message) => report_error(2, message)
      :not_saved(message) => report_error(3, message)
    }
  }

  0
}
