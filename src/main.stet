import cli
import io
import system
import ./drawing
import ./grid { Grid, Repeat }
import ./hem { NoHem }
import ./limits { Limit, Limits }
import ./lookup { NoWeave }
import ./offer { Offer }
import ./setup { Setup, Threading, TieUp }

// Counts and draws the weaves that a loom can make.
data Options {
  repeat: Repeat,         // ends by picks, up to 5x5
  shafts: Limit,          // the most distinct columns that the loom can weave
  treadles: Limit,        // the most distinct rows that the loom can weave
  float: Limit,           // the most threads that a thread may pass unbound
  threading: Threading?,  // each end's shaft, such as 123432, to weave without rethreading
  // the shafts that each treadle lifts, such as 12/23/34/41, to weave without retying
  tie_up: TieUp?,
  hem: Bool,  // with draw, also give the two treadles for a plain-weave hem
  command: Command,
}
  where threading is not some(threaded) or threaded.highest_shaft() <= shafts,
    "--threading has a shaft above --shafts",
    tie_up is none or threading is not none, "--tie-up needs --threading",
    tie_up is not some(tied) or tied.treadles.size <= treadles,
    "--tie-up has more treadles than --treadles",
    tie_up is not some(tied) or tied.lifts_only(shaft => shaft < shafts),
    "--tie-up has a shaft above --shafts",
    (threading, tie_up) is not (some(threaded), some(tied)) or tied.suits(threaded),
    "--tie-up lifts a shaft that --threading leaves empty",
    not hem or command is :draw(_), "--hem is only for draw"

type Command =
  | count              // count the distinct sound weaves
  | list               // show a numbered swatch of each
  | draw(number: Int)  // draw a weave, with its threading plan
  | find(grid: Grid)   // give the number of a grid such as xx./.xx/x.x, where x is warp on top

Options is cli.Cli {
  repeat as "-r --repeat SIZE",
  shafts as "-s --shafts",
  treadles as "-t --treadles",
  float as "-f --float",
  threading as "--threading SHAFTS",
  tie_up as "--tie-up TREADLES",
  command as "COMMAND"
}

fn Options.limits(self) -> Limits {
  claim result.repeat == @repeat and result.float == @float
  claim result.shafts == @shafts and result.treadles == @treadles

  Limits { repeat: @repeat, shafts: @shafts, treadles: @treadles, float: @float }
}

fn Options.setup(self) -> Setup? {
  claim result?.threading == @threading and result?.tie_up == @tie_up

  Setup { threading: try @threading, tie_up: @tie_up }
}

fn list(offer: Offer) -> Text {
  claim if offer.count() > 0 { result == drawing.gallery(offer.all()) }

  weaves = offer.all()
  if weaves.is_empty() { return "No weave is within these limits." }
  drawing.gallery(weaves)
}

fn answer(command: Command, offer: Offer, has_hem: Bool) -> Text {
  spec catalog = offer.catalog
  claim never panics
  claim terminates
  claim match command {
    :count => succeeds and result == "{offer.count()}"
    :list => succeeds and result == list(offer)
    :draw(number) => if offer.weave(number) is some(grid)
        and offer.draft_for(grid, has_hem) returns draft {
      succeeds and result == drawing.page(number, catalog.count(), grid, draft)
    } else {
      fails
    }
    :find(grid) => if lookup.number(catalog, grid) returns number
        and offer.weave(number) is not none {
      succeeds and result == "{number}"
    } else {
      fails
    }
  }

  match command {
    :count => "{offer.count()}"
    :list => list(offer)
    :draw(number) => {
      grid = lookup.offered(offer, number)
      drawing.page(number, offer.catalog.count(), grid, offer.draft_for(grid, has_hem))
    }
    :find(grid) => {
      number = lookup.number(offer.catalog, grid)

      // This refuses a weave that has a number but doesn't fit the set-up, just as `draw` does.
      _ = lookup.offered(offer, number)
      "{number}"
    }
  }
}

fn main() -> u8 {
  claim never panics

  // What's printed is the answer to the command that was typed, under the limits and the set-up
  // that were typed.
  claim cli.read<Options> called
  claim after cli.read<Options>(_, _, _, _, _) returned _ { answer called }
  claim before answer(command, offer, has_hem) {
    last cli.read<Options>(_, _, _, _, _) returned typed
      and command == typed.command
      and has_hem == typed.hem
      and offer.catalog.limits == typed.limits()
      and offer.loom?.setup == typed.setup()
  }

  claim after answer(_, _, _) returned text {
    Console.print(text) called and Console.print.calls.size == 1
  }

  claim after answer(_, _, _) failed _ { Console.print never called and io.report called }
  claim if answer called {
    result == if answer returned _ { 0 } else { 1 }
  }

  options = cli.read<Options>("weaves") catch e { return cli.report(e) }
  offer = Offer(options.limits(), options.setup())
  text = answer(options.command, offer, options.hem) catch e {
    reason = match e {
      NoWeave { reason } | NoHem { reason } => reason
    }

    return io.report(1, "weaves: {system.unquoted_line(reason)}")
  }

  Console.print(text)
  0
}
