import cli
import io
import system
import ./board { Board }
import ./shapes { Extent, Shape }
import ./tiles { DominoSet, set_name }

// Makes a puzzle: a full set of dominoes with the borders erased.
data Options {
  set: DominoSet = 6,  // the highest number on a domino
  frame: Bool,         // leave a hole in the middle of the board
  size: Extent?,       // the board's columns and rows, such as 8x7
  hole: Extent?,       // the hole's columns and rows, for a frame of that size
}
  where hole is none or size is not none, "--hole needs --size",
    not frame or size is none or hole is not none, "--frame with --size needs --hole"

Options is cli.Cli { set as "--set N", size as "--size CxR", hole as "--hole CxR" }

// Why a run made no puzzle, in words for the user.
type Failure = refused(Text)

fn choose_shape(options: Options) -> Shape {
  if options.size is some(outer) { return Shape { outer, hole: options.hole } }
  if not options.frame { return board.standard_rectangle(options.set) }
  board.standard_frame(options.set)
    else fail Failure.refused("a {set_name(options.set)} set is too small to make a frame")
}

fn run(options: Options) {
  shape = choose_shape(options)
  empty = Board(options.set, shape) catch refusal {
    fail Failure.refused("the {shape} can't be tiled: {refusal}")
  }

  Console.print("A {set_name(empty.set)} set tiles the {empty.shape}.")
}

fn report_error(exit_code: u8, message: Str) -> u8 {
  io.report(exit_code, "dominoes: {system.unquoted_line(message)}")
}

fn main() -> u8 {
  options = cli.read<Options>("dominoes") catch e { return cli.report(e) }
  run(options) catch failure {
    return match failure {
      :refused(message) => report_error(2, message)
    }
  }

  0
}
