// Grids for the tests.
import ./grid { Grid, Repeat }

pub const plain = "x./.x"
pub const twill = "xx../.xx./..xx/x..x"
pub const hopsack = "xx../xx../..xx/..xx"
pub const satin = "x..../..x../....x/.x.../...x."
pub const double_cloth = "x.../xxx./..x./x.xx"

pub fn grid_of(text: Str) -> Grid { Grid.read(text) else panic("a test's grid is malformed") }

// What a test generates to get any grid.
pub data AnyGrid { repeat: Repeat, cells: [[Bool; 5]; 5] }

pub fn AnyGrid.grid(self) -> Grid { Grid.filled_by(@repeat, (end, pick) => @cells[pick][end]) }
