import ./catalog { Catalog }
import ./grid { Repeat }
import ./limits { Limits }
import ./model
import ./samples { AnyGrid }

fn numbers_in(line: Str) -> List<Int> {
  (_, some(numbers)) = line.cut(':') else panic("the line has no colon")
  numbers.words().map(word => word.to_int() else panic("it isn't a number"))
}

// Follows the plan in words, as a weaver would.
fn woven_from(plan: [Str]) -> model.Cloth {
  var cloth: model.Cloth = []
  for treadle in numbers_in(plan[plan.size - 1]) {
    tie = plan.first_where(line => line.starts_with("Treadle {treadle} "))
      else panic("it isn't tied")
    cloth.insert(0, numbers_in(plan[0]).map(shaft => numbers_in(tie).has(shaft)))
  }

  cloth
}

// Reads each cell's shaft from above it and its treadle from beside it, and looks where they meet.
fn expect_chart_of(cloth: model.Cloth, shafts: [Str], picks: [Str]) {
  for y, line in picks {
    marks = line.char_list()
    treadle = marks.find_where(mark => mark.is_digit()) else panic("the pick has no treadle")
    for x in 0..marks.count(mark => mark is '█' | '░') / 2 {
      [shaft] = shafts.filter(each => each[2 * x].is_digit()) else panic("an end needs one shaft")
      is_up = cloth[y % cloth.size][x % cloth[0].size]
      expect (marks[2 * x] == '█') == is_up
      expect (shaft[treadle] == 'o') == is_up
    }
  }
}

test "the printed chart and plan both weave the printed grid" {
  (ends, picks) = each((2, 2), (3, 3), (4, 4), (5, 3), (3, 5), (2, 5))
  all = Catalog(Limits {
    repeat: Repeat { ends, picks },
    shafts: each(3, 5),
    treadles: 5,
    float: 4,
  })

  for number in 1..=all.count() {
    grid = all.weave(number) else panic("the number is in range")
    text = page(number, all.count(), grid)
    sections = text.split_text("\n\n").list()
    [heading, shafts, cloth, _, plan] = sections else panic("a page has five sections")
    expect heading.lines()[0].ends_with(": {grid}")
    expect woven_from(plan.lines()) == model.parsed("{grid}")
    expect_chart_of(model.parsed("{grid}"), shafts.lines(), cloth.lines())
  }
}

test "each swatch stands under its own number" (drawn: List<AnyGrid>) {
  weaves = drawn.map(sample => sample.grid())
  text = gallery(weaves)
  bands = text.split_text("\n\n").list()
  for at, grid in weaves {
    lines = bands[at / 3].lines()
    left = at % 3 * 24
    expect lines[0][left..].first_bytes(20).trim_end() == "Weave {at + 1}"
    for y in 0..10 {
      marks = lines[y + 1].char_list()
      for x in 0..10 {
        expect (marks[left + 2 * x] == '█')
          == grid.is_warp_up(x % grid.repeat.ends, y % grid.repeat.picks)
      }
    }
  }
}
