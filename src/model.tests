// A slow and obvious model of the spec, which shares no code with the program. A cloth is a list of
// picks, and a cell is true where the warp is on top.

pub type Cloth = List<List<Bool>>

pub fn all_cloths(ends: Int, picks: Int) -> List<Cloth> {
  List.filled_by(
    1 << (ends * picks),
    n => List.filled_by(picks, y => List.filled_by(ends, x => (n >> (y * ends + x)) & 1 == 1)),
  )
}

pub fn written(cloth: Cloth) -> Text {
  cloth.map(row => row.map(is_up => if is_up { "x" } else { "." }).join("")).join("/")
}

pub fn parsed(text: Str) -> Cloth {
  text.split('/').map(row => row.bytes.map(cell => cell == 'x'))
}

// A piece of the cloth that is `ends` wide and `picks` long.
pub fn tiled(cloth: Cloth, ends: Int, picks: Int) -> Cloth {
  List.filled_by(picks, y => List.filled_by(ends, x => cloth[y % cloth.size][x % cloth[0].size]))
}

// Lifting a thread lifts those that lie on it. In a sound cloth, any one thread brings up them all.
pub fn holds_together(cloth: Cloth) -> Bool {
  ends = cloth[0].size
  threads = ends + cloth.size
  for first in 0..threads {
    var lifted = List.filled_by(threads, thread => thread == first)
    for _ in 0..threads {
      for pick, row in cloth {
        for end, is_up in row {
          (upper, lower) = if is_up { (end, ends + pick) } else { (ends + pick, end) }
          if lifted[lower] { lifted[upper] = true }
        }
      }
    }

    if lifted.has(false) { return false }
  }

  true
}

// These are some of the threads but not all, and they're on top wherever they cross the others.
pub fn lifts_free(cloth: Cloth, ends: [Int], picks: [Int]) -> Bool {
  if not ends.all(end => 0 <= end < cloth[0].size) { return false }
  if not picks.all(pick => 0 <= pick < cloth.size) { return false }
  for pick, row in cloth {
    for end, is_up in row {
      if ends.has(end) and not picks.has(pick) and not is_up { return false }
      if picks.has(pick) and not ends.has(end) and is_up { return false }
    }
  }

  0 < ends.size + picks.size < cloth[0].size + cloth.size
}

pub fn columns(cloth: Cloth) -> Cloth {
  List.filled_by(cloth[0].size, x => cloth.map(row => row[x]))
}

// Walks each thread through two repeats. Returns none if a thread is never bound.
pub fn longest_float(cloth: Cloth) -> Int? {
  var longest = 0
  for thread in cloth + columns(cloth) {
    twice = thread + thread
    for stretch in twice.chunks_by(is_up => is_up) {
      if stretch.size == twice.size { return none }
      longest = max(longest, stretch.size)
    }
  }

  longest
}

pub fn count_distinct(threads: Cloth) -> Int {
  var seen: Cloth = []
  for thread in threads {
    if not seen.has(thread) { seen.push(thread) }
  }

  seen.size
}

// The left edge becomes the top edge, and what was warp is now weft.
pub fn quarter_turned(cloth: Cloth) -> Cloth {
  columns(cloth).map(end => end.reversed().map(is_up => not is_up))
}

// Like a page: left becomes right, and what was under is now on top.
pub fn turned_over(cloth: Cloth) -> Cloth {
  cloth.map(pick => pick.reversed().map(is_up => not is_up))
}

// Each cloth of the same size that any run of shifts and turns leads to, starting with this one.
pub fn copies(cloth: Cloth) -> List<Cloth> {
  var found = Set.of([cloth]), waiting: List<Cloth> = [cloth]
  while waiting.pop() is some(last) {
    moved_up = last[1..] + last[..1]
    moved_left = last.map(pick => pick[1..] + pick[..1])
    for next in [moved_up, moved_left, quarter_turned(last), turned_over(last)] {
      if not found.has(next) { waiting.push(next) }
      found.add(next)
    }
  }

  found.keys().filter(other => other.size == cloth.size)
}

pub fn is_allowed(cloth: Cloth, shafts: Int, treadles: Int, float: Int) -> Bool {
  count_distinct(cloth) <= treadles
    and count_distinct(columns(cloth)) <= shafts
    and longest_float(cloth) is some(longest)
    and longest <= float
    and holds_together(cloth)
}

pub fn count(ends: Int, picks: Int, shafts: Int, treadles: Int, float: Int) -> Int {
  var seen = Set<Cloth>(), total = 0
  for cloth in all_cloths(ends, picks) {
    if not seen.has(cloth) and is_allowed(cloth, shafts, treadles, float) {
      total += 1
      seen.extend(copies(cloth))
    }
  }

  total
}

// A loom as it's set up. Shafts are counted from 1, and `tie_up` is empty if none was given.
pub data Setup { threading: List<Int>, tie_up: List<List<Int>> }

// The shafts of the ends that a pick has on top, in rising order, or none if that would raise other
// ends too. Any threading is back in step with any repeat well within this warp.
fn Setup.shafts_to_lift(self, pick: [Bool]) -> List<Int>? {
  var up = List<Int>(), down = List<Int>()
  for end in 0..250 {
    shaft = @threading[end % @threading.size]
    if pick[end % pick.size] { up.push_unique(shaft) } else { down.push_unique(shaft) }
    if up.has(shaft) and down.has(shaft) { return none }
  }

  up.sorted()
}

// The tie-up, and the treadle of each pick counted from 1, or none if the cloth can't be woven.
pub fn Setup.treadled(self, cloth: Cloth, treadles: Int) -> (List<List<Int>>, List<Int>)? {
  var tie_up = @tie_up.map(shafts => shafts.sorted()), treadling = List<Int>()
  for pick in cloth {
    shafts = try @shafts_to_lift(pick)
    if @tie_up.is_empty() { tie_up.push_unique(shafts) }
    treadling.push(1 + (try tie_up.find(shafts)))
  }

  if tie_up.size <= treadles { (tie_up, treadling) } else { none }
}

// The copy of a weave that's shown for this set-up, or none if no copy can be woven.
pub fn Setup.shown(self, usual: Cloth, treadles: Int) -> Cloth? {
  fitting = copies(usual).filter(cloth => @treadled(cloth, treadles) is not none)
  if fitting.has(usual) { return usual }

  // A row sorts as it's written, since false comes before true as . does before x.
  fitting.sorted().first()
}

fn digits(text: Str) -> List<Int> { text.bytes.map(digit => Int(digit) - '0') }

pub fn setup(threading: Str, tie_up: Str) -> Setup {
  Setup {
    threading: digits(threading),
    tie_up: if tie_up.is_empty() { [] } else { tie_up.split('/').map(shafts => digits(shafts)) },
  }
}

pub fn written_shafts(shafts: [Int]) -> Text { shafts.map(shaft => "{shaft}").join("") }

pub fn written_tie_up(tie_up: [List<Int>]) -> Text {
  tie_up.map(shafts => written_shafts(shafts)).join("/")
}

// A set-up's treadles with those of a hem, and which two they are, counted from 1.
pub data Hemmed { tie_up: List<List<Int>>, hem: List<Int> }

pub type NoHem =
  | shared_shaft(Int)          // the lowest that has both an odd and an even end
  | too_few_treadles(Int)      // how many are needed
  | not_tied(List<List<Int>>)  // the shafts of each treadle that's missing

// Adds a hem to a plan that weaves the cloth on this threading and tie-up. `is_given` says that the
// tie-up is the weaver's own.
pub fn Setup.hemmed(self, cloth: Cloth, treadles: Int, is_given: Bool) -> Hemmed {
  for shaft in @threading.sorted() {
    ends = List.filled_by(250, end => end).filter(end => @threading[end % @threading.size] == shaft)
    if ends.any(end => end % 2 != ends[0] % 2) { fail NoHem.shared_shaft(shaft) }
  }

  var tie_up = @tie_up.map(shafts => shafts.sorted()), hem = List<Int>()
  for pick in parsed("x./.x") {
    shafts = @shafts_to_lift(pick) else panic("the odd and even ends share no shaft")
    tie_up.push_unique(shafts)
    hem.push(1 + (tie_up.find(shafts) else panic("it's there by now")))
  }

  width = 2 * cloth[0].size
  needed = count_distinct(tiled(cloth, width, cloth.size) + tiled(parsed("x./.x"), width, 2))
  if needed > treadles { fail NoHem.too_few_treadles(needed) }
  if is_given and tie_up.size > @tie_up.size { fail NoHem.not_tied(tie_up[@tie_up.size..]) }
  Hemmed { tie_up, hem }
}
