import cli
import ./tiles { DominoSet }

// Makes a puzzle: a full set of dominoes with the borders erased.
data Options {
  set: DominoSet = 6,  // the highest number on a domino
}

Options is cli.Cli { set as "--set N" }

fn main() -> u8 {
  options = cli.read<Options>("dominoes") catch e { return cli.report(e) }
  Console.print(tiles.full_set(options.set).map(tile => "{tile}").join(" "))
  0
}
