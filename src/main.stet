import cli
import io
import system
import ./catalog { Catalog }
import ./drawing
import ./grid { Grid, Repeat }
import ./limits { Limit, Limits }
import ./lookup

// Counts and draws the weaves that a loom can make.
data Options {
  repeat: Repeat,   // ends by picks, up to 5x5
  shafts: Limit,    // the most distinct columns that the loom can weave
  treadles: Limit,  // the most distinct rows that the loom can weave
  float: Limit,     // the most threads that a thread may pass unbound
  command: Command,
}

type Command =
  | count              // count the distinct sound weaves
  | list               // show a numbered swatch of each
  | draw(number: Int)  // draw a weave, with its threading plan
  | find(grid: Grid)   // give the number of a grid such as xx./.xx/x.x, where x is warp on top

Options is cli.Cli {
  repeat as "-r --repeat SIZE",
  shafts as "-s --shafts",
  treadles as "-t --treadles",
  float as "-f --float",
  command as "COMMAND"
}

fn Options.limits(self) -> Limits {
  Limits { repeat: @repeat, shafts: @shafts, treadles: @treadles, float: @float }
}

fn list(catalog: Catalog) -> Text {
  if catalog.count() == 0 { return "No weave is within these limits." }
  var weaves = List<Grid>()
  for number in 1..=catalog.count() { weaves.push(lookup.weave(catalog, number)) }
  drawing.gallery(weaves)
}

fn answer(command: Command, catalog: Catalog) -> Text {
  match command {
    :count => "{catalog.count()}"
    :list => list(catalog)
    :draw(number) => drawing.page(number, catalog.count(), lookup.weave(catalog, number))
    :find(grid) => "{lookup.number(catalog, grid)}"
  }
}

fn main() -> u8 {
  options = cli.read<Options>("weaves") catch e { return cli.report(e) }
  text = answer(options.command, Catalog(options.limits())) catch e {
    return io.report(1, "weaves: {system.unquoted_line(e.reason)}")
  }

  Console.print(text)
  0
}
