import cli
import ./catalog { Catalog }
import ./grid { Repeat }
import ./limits { Limit, Limits }

// Counts and draws the weaves that a loom can make.
data Options {
  repeat: Repeat,   // ends by picks, up to 5x5
  shafts: Limit,    // the most distinct columns that the loom can weave
  treadles: Limit,  // the most distinct rows that the loom can weave
  float: Limit,     // the most threads that a thread may pass unbound
  command: Command,
}

type Command =
  | count  // count the distinct sound weaves

Options is cli.Cli {
  repeat as "-r --repeat SIZE",
  shafts as "-s --shafts",
  treadles as "-t --treadles",
  float as "-f --float",
  command as "COMMAND"
}

fn Options.limits(self) -> Limits {
  Limits { repeat: @repeat, shafts: @shafts, treadles: @treadles, float: @float }
}

fn main() -> u8 {
  options = cli.read<Options>("weaves") catch e { return cli.report(e) }
  match options.command {
    :count => Console.print("{Catalog(options.limits()).count()}")
  }

  0
}
