// How the weaver's loom is already threaded and tied. Shafts are counted from 0 here.
import ./draft { max_shafts, max_treadles }

pub const max_threading = 24

pub type Shaft = Int where 0 <= it < max_shafts

// The shaft of each end, from the left. It repeats across the whole warp.
pub data Threading { shafts: List<Shaft> } where 1 <= shafts.size <= max_threading

// The shafts that each treadle lifts.
pub data TieUp { treadles: List<List<Shaft>> } where 1 <= treadles.size <= max_treadles

pub data Setup { threading: Threading, tie_up: TieUp? }
  where tie_up is not some(given) or given.suits(threading)

// The number of the highest shaft that has an end on it, counted from 1.
pub fn Threading.highest_shaft(self) -> Size {
  claim @shafts.has(result - 1) and every shaft in @shafts { shaft < result }

  1 + (@shafts.max() else panic("a threading has an end"))
}

pub fn TieUp.lifts_only(self, is_allowed: pure fn(Shaft) -> Bool) -> Bool {
  @treadles.all(shafts => shafts.all(shaft => is_allowed(shaft)))
}

// No treadle lifts an empty shaft.
pub fn TieUp.suits(self, threading: Threading) -> Bool {
  @lifts_only(shaft => threading.shafts.has(shaft))
}

// Shafts are written as digits, counted from 1: "1232".
spec fn spells(digits: [u8], shafts: [Shaft]) -> Bool {
  digits.size == shafts.size and every at, shaft in shafts { digits[at] == '1' + shaft }
}

fn read_shafts(digits: Str) -> List<Shaft>? {
  claim if result is some(shafts) { spells(digits, shafts) }

  var shafts = List<Shaft>()
  for digit in digits.bytes { shafts.push(try Shaft.of(Int(digit) - '1')) }
  shafts
}

pub fn shafts_text(shafts: [Int]) -> Text { shafts.map(shaft => "{shaft + 1}").join("") }

pub Threading is Shown {
  fn text(self) -> Text { shafts_text(@shafts) }
}

pub Threading is FromText {
  misfit = "must be 1 to 24 digits, each from 1 to 9, such as 123432"

  fn read(text: Str) -> Threading? {
    claim if result is some(threading) { spells(text, threading.shafts) }

    shafts = try read_shafts(text)
    if 1 <= shafts.size <= max_threading { Threading { shafts } } else { none }
  }
}

// A tie-up is written a treadle at a time: "12/23".
pub TieUp is Shown {
  fn text(self) -> Text { @treadles.map(shafts => shafts_text(shafts)).join("/") }
}

pub TieUp is FromText {
  misfit = "must be 1 to 10 treadles, each of different digits from 1 to 9, such as 12/23/34/41"

  fn read(text: Str) -> TieUp? {
    spec written = text.bytes.parts('/')
    claim if result is some(tie_up) {
      tie_up.treadles.size == written.size
        and every at, shafts in tie_up.treadles { spells(written[at], shafts) }
    }

    var treadles = List<List<Shaft>>()
    for digits in text.split('/').list() {
      shafts = try read_shafts(digits)
      if shafts.is_empty() or Set.of(shafts).size < shafts.size { return none }
      treadles.push(shafts)
    }

    if 1 <= treadles.size <= max_treadles { TieUp { treadles } } else { none }
  }
}
