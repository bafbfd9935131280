// Grids and set-ups for the tests.
import ./grid { Grid, Repeat }
import ./setup { Setup, Threading, TieUp }

pub const plain = "x./.x"
pub const twill = "xx../.xx./..xx/x..x"
pub const hopsack = "xx../xx../..xx/..xx"
pub const satin = "x..../..x../....x/.x.../...x."
pub const double_cloth = "x.../xxx./..x./x.xx"

pub fn grid_of(text: Str) -> Grid { Grid.read(text) else panic("a test's grid is malformed") }

// An empty `tie_up` stands for none.
pub fn setup_of(threading: Str, tie_up: Str) -> Setup {
  Setup {
    threading: Threading.read(threading) else panic("a test's threading is malformed"),
    tie_up: TieUp.read(tie_up),
  }
}

// What a test generates to get any grid.
pub data AnyGrid { repeat: Repeat, cells: [[Bool; 5]; 5] }

pub fn AnyGrid.grid(self) -> Grid { Grid.filled_by(@repeat, (end, pick) => @cells[pick][end]) }
