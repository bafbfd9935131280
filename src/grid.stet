// One repeat of a weave. Its columns are the warp threads, or ends, and its rows are the weft
// threads, or picks. Each cell says which of the two lies on top there.

part proofs/grid

pub const max_side = 5

pub type Side = Int where 1 <= it <= max_side
pub type Place = Int where 0 <= it < max_side

pub data Repeat { ends: Side, picks: Side }

// The cells are packed into one word, since a count visits up to 2^25 grids. Bit
// `max_side * pick + end` is set where the warp is on top.
pub type Grid { pub readonly repeat: Repeat, pub readonly cells: u32 }
  claim @cells & ~@repeat.mask() == 0

// Multiplying a row by this copies it into every pick.
const every_pick: u32 = 0b00001_00001_00001_00001_00001

pub fn low_bits(count: Int) -> u32 {
  require 0 <= count <= max_side * max_side

  (u32(1) << count) - 1
}

// The cells that are inside the repeat.
fn Repeat.mask(self) -> u32 { (low_bits(@ends) * every_pick) & low_bits(max_side * @picks) }

pub fn Grid.is_warp_up(self, end: Place, pick: Place) -> Bool {
  (@cells >> (max_side * pick + end)) & 1 == 1
}

// The ends that lie over a pick, with a bit for each.
pub fn Grid.row(self, pick: Place) -> u32 {
  claim result <= low_bits(@repeat.ends) by bits
  claim every end in 0..max_side { has_bit32(result, end) == @is_warp_up(end, pick) } by bits

  (@cells >> (max_side * pick)) & low_bits(max_side)
}

// The picks that lie under an end, with a bit for each.
pub fn Grid.column(self, end: Place) -> u32 {
  claim result <= low_bits(@repeat.picks) by bits
  claim every pick in 0..max_side { has_bit32(result, pick) == @is_warp_up(end, pick) } by bits

  var picks: u32 = 0
  for pick in 0..max_side {
    if @is_warp_up(end, pick) { picks |= 1 << pick }
  }

  picks
}

// The grid with the weft on top everywhere.
pub fn Grid.blank(repeat: Repeat) -> Grid {
  claim result.repeat == repeat and result.cells == 0

  Grid { repeat, cells: 0 }
}

fn Grid.with_cell(self, end: Place, pick: Place, is_up: Bool) -> Grid {
  require end < @repeat.ends, pick < @repeat.picks
  claim result.repeat == @repeat
  claim every x in 0..max_side, y in 0..max_side {
    result.is_warp_up(x, y) == if x == end and y == pick { is_up } else { @is_warp_up(x, y) }
  } by bits

  bit = u32(1) << (max_side * pick + end)
  Grid { repeat: @repeat, cells: if is_up { @cells | bit } else { @cells & ~bit } }
}

pub fn Grid.filled_by(repeat: Repeat, is_up: pure fn(Place, Place) -> Bool) -> Grid {
  claim result.repeat == repeat
  claim every x in 0..repeat.ends, y in 0..repeat.picks { result.is_warp_up(x, y) == is_up(x, y) }

  var grid = Grid.blank(repeat)
  for pick in 0..repeat.picks {
    invariant every x in 0..repeat.ends, y in 0..pick { grid.is_warp_up(x, y) == is_up(x, y) }

    for end in 0..repeat.ends { grid = grid.with_cell(end, pick, is_up(end, pick)) }
  }

  grid
}

// The place that is `distance` further along, in a cloth that repeats after `size`.
pub spec fn further(place: Int, distance: Int, size: Int) -> Int {
  if place + distance < size { place + distance } else { place + distance - size }
}

// The same cloth, with its repeat starting `across` ends and `down` picks further along.
pub fn Grid.shifted(self, across: Place, down: Place) -> Grid {
  require across < @repeat.ends, down < @repeat.picks

  claim result.repeat == @repeat
  claim every x in 0..max_side, y in 0..max_side {
    if x < @repeat.ends and y < @repeat.picks {
      result.is_warp_up(x, y)
        == @is_warp_up(further(x, across, @repeat.ends), further(y, down, @repeat.picks))
    }
  } by bits

  first_ends = @cells & (low_bits(across) * every_pick)
  slid = ((@cells ^ first_ends) >> across) | (first_ends << (@repeat.ends - across))
  first_picks = slid & low_bits(max_side * down)
  cells = (slid >> (max_side * down)) | (first_picks << (max_side * (@repeat.picks - down)))
  Grid { repeat: @repeat, cells }
}

// Steps through the grids of a repeat in the order of their cells, starting from the blank one.
pub fn Grid.successor(self) -> Grid? {
  claim if result is some(next) { next.repeat == @repeat and next.cells > @cells }

  // No grid is skipped.
  claim every other: Grid {
    if other.repeat == @repeat and other.cells > @cells {
      result is some(next) and next.cells <= other.cells
    }
  }

  mask = @repeat.mask()
  if @cells == mask { return none }

  // With the bits outside the repeat set, a carry runs through them to the next pick.
  Grid { repeat: @repeat, cells: ((@cells | ~mask) + 1) & mask }
}

// A repeat is written as ends by picks: "4x5".
pub Repeat is Shown {
  fn text(self) -> Text { "{@ends}x{@picks}" }
}

pub Repeat is FromText {
  misfit = "must be ENDSxPICKS, each from 1 to 5, such as 4x4"

  fn read(text: Str) -> Repeat? {
    (ends, some(picks)) = text.cut('x') else return none
    Repeat { ends: try read_side(ends), picks: try read_side(picks) }
  }
}

fn read_side(text: Str) -> Side? { Side.of(try text.parse_digits(10)) }

// A grid is written a pick at a time, with x where the warp is on top: "x./.x".
spec fn spells(text: [u8], grid: Grid) -> Bool { spells_picks(text, grid, grid.repeat.picks) }

spec fn spells_picks(text: [u8], grid: Grid, picks: Int) -> Bool {
  rows = text.parts('/')
  rows.size == picks
    and picks <= grid.repeat.picks
    and every pick, row in rows { spells_pick(row, grid, pick) }
}

spec fn spells_pick(row: [u8], grid: Grid, pick: Place) -> Bool {
  row.size == grid.repeat.ends and every end, cell in row {
    cell == if grid.is_warp_up(end, pick) { 'x' } else { '.' }
  }
}

fn Grid.pick_text(self, pick: Place) -> Text {
  claim spells_pick(result, self, pick)

  var text = ""
  for end in 0..@repeat.ends {
    text.push(if @is_warp_up(end, pick) { 'x' } else { '.' })
  }

  text
}

pub Grid is Shown {
  fn text(self) -> Text {
    claim spells(result, self)

    var text = @pick_text(0)
    for pick in 1..@repeat.picks {
      invariant spells_picks(text, self, pick)

      text.add("/{@pick_text(pick)}")
    }

    text
  }
}

pub Grid is FromText {
  misfit = "must be up to 5 rows of equal length, each up to 5 of x and ., such as xx./.xx/x.x"

  fn read(text: Str) -> Grid? {
    claim if result is some(grid) { spells(text, grid) }

    rows = text.split('/').list()
    repeat = Repeat { ends: try Side.of((try rows.first()).size), picks: try Side.of(rows.size) }
    if rows.any(row => row.size != repeat.ends or row.bytes.any(cell => cell is not 'x' | '.')) {
      return none
    }

    Grid.filled_by(repeat, (end, pick) => rows[pick][end] == 'x')
  }
}
