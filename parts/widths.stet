// Decides how wide each column is.
import ./characters { Width }

// The widths that some text would like, from what it can't do without to what shows it as written.
pub data Need { least: Size = 0, words: Size = 0, full: Size = 0 }

pub fn Need.or(self, other: Need) -> Need {
  Need {
    least: max(@least, other.least),
    words: max(@words, other.words),
    full: max(@full, other.full),
  }
}

// What a column asks for: its user's settings, and the need of the cells that are in it alone.
pub data Demand { minimum: Width, preferred: Width?, weight: Width, need: Need }

// The table needs at least `needed` columns of the terminal, borders included.
pub data TooNarrow { needed: Int, available: Int }

TooNarrow is Shown {
  fn text(self) -> Text {
    "the table needs a width of {@needed}, and has only {@available}"
  }
}

// The width that a table may take, how much of it the borders use, and whether to use it all.
pub data Room { available: Int?, borders: Size, should_fill: Bool }

// Starts each column at its minimum, and hands out what's left in rounds: first to keep words
// whole, then to reach the preferences, and then, if asked, to fill the room.
pub fn negotiate(demands: [Demand], room: Room) -> List<Size> {
  require demands.size > 0
  spec needed = room.borders + demands.sum(demand => max(demand.minimum, demand.need.least))

  claim fails == (room.available is some(available) and available < needed)
  claim if succeeds { result.size == demands.size }
  claim if succeeds {
    every at, demand in demands {
      result[at] >= demand.minimum and result[at] >= demand.need.least
    }
  }

  claim if succeeds and room.available is some(available) {
    used = room.borders + result.sum()
    used <= available and (used == available or not room.should_fill)
  }

  minimums: List<Size> = demands.map(demand => max(demand.minimum, demand.need.least))
  preferences: List<Size> = demands.map(demand => demand.preferred else demand.need.full)
  available = room.available else return at_least(minimums, preferences)
  least = room.borders + minimums.sum()
  if available < least { fail TooNarrow { needed: least, available } }

  total = available - room.borders
  weights = demands.map(demand => demand.weight)
  words: List<Size> =
    demands.map(demand => min(demand.need.words, demand.preferred else demand.need.full))
  var widths = minimums
  grow(edit widths, words, weights, total)
  grow(edit widths, preferences, weights, total)
  if room.should_fill {
    grow(edit widths, List.filled(widths.size, total), weights, total)
  }

  widths
}

fn at_least(floors: [Size], widths: [Size]) -> List<Size> {
  require floors.size == widths.size

  List.filled_by(widths.size, at => max(floors[at], widths[at]))
}

// Widens columns toward their targets until all are there or the widths add up to the total.
//
// It gives out one unit at a time, as seats are given to parties by Sainte-Laguë's method. Unlike
// rounding each share, that never narrows a column when the total grows.
fn grow(edit widths: List<Size>, targets: [Size], weights: [Width], total: Int) {
  require targets.size == widths.size, weights.size == widths.size
  claim widths.size == old widths.size
  claim every at, width in widths {
    (old widths)[at] <= width <= max((old widths)[at], targets[at])
  }

  claim widths.sum() <= max(total, (old widths).sum())
  claim widths.sum() >= total or every at, width in widths { width >= targets[at] }

  var gains = List.filled(widths.size, 0), left = total - widths.sum()
  while left > 0 {
    decreases left

    at = next_to_grow(widths, targets, weights, gains) else return
    widths[at] += 1
    gains[at] += 1
    left -= 1
  }
}

// Of the columns short of their targets, returns the one that has gained least for its weight.
fn next_to_grow(widths: [Size], targets: [Size], weights: [Width], gains: [Int]) -> Size? {
  claim if result is some(at) { at < widths.size and widths[at] < targets[at] }
  claim if result is none {
    every at, width in widths { width >= targets[at] }
  }

  var best: Size? = none
  for at, width in widths {
    if width >= targets[at] { continue }
    if best is some(rival)
        and not goes_first(weights[at], gains[at], weights[rival], gains[rival]) {
      continue
    }

    best = at
  }

  best
}

// Columns of weight 0 come after all others, and take turns among themselves.
fn goes_first(weight: Width, gain: Int, rival_weight: Width, rival_gain: Int) -> Bool {
  if weight == rival_weight { return gain < rival_gain }
  i128(weight) * (2 * rival_gain + 1) > i128(rival_weight) * (2 * gain + 1)
}
