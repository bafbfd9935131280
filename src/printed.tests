// Reads what the program prints, as a weaver would. It shares no code with the program.
import ./model { Cloth }

pub fn number_in(word: Str) -> Int { word.to_int() else panic("it isn't a number") }

// The crossings of one drawn pick. Each is two characters wide.
fn drawn_pick(cells: Str) -> List<Bool> {
  written = cells.replace("██", "x").replace("░░", ".")
  expect written.bytes.all(cell => cell is 'x' | '.')
  written.bytes.map(cell => cell == 'x')
}

pub data Swatch { number: Int, cloth: Cloth }

// The swatches of a gallery, in reading order.
pub fn swatches(gallery: Str) -> List<Swatch> {
  var found = List<Swatch>()
  for band in gallery.split_text("\n\n") {
    lines = band.lines()
    for at, label in lines[0].split_text("Weave ").list()[1..] {
      expect lines[0][24 * at..].starts_with("Weave {label}")
      cloth = lines[1..].map(line => drawn_pick(line.split_text("    ").list()[at]))
      found.push(Swatch { number: number_in(label.trim()), cloth })
    }
  }

  found
}

// The grid in the heading of a weave's page.
pub fn grid_on(page: Str) -> Cloth {
  (_, some(grid)) = page.lines()[0].cut(':') else panic("the heading has no grid")
  model.parsed(grid.trim())
}
