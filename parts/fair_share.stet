// Works out what words ask for in the round that keeps them whole. A word asks for its width and
// its indentation, unless it will be cut at any choice of widths. It would then take room from its
// neighbors for nothing, so it asks for no more than its cell's fair share of max_width.
import ./characters { Ruler }
import ./demands { Demands }
import ./fitting { Word }
import ./grid { Grid, Placed }
import ./whole_words { WordAsks }
import ./widths { Room }

// The most width that a cell can get, and its fair share. Both count the gaps that it spans.
data Allowance { most: Size, share: Size }

// A word that fits only without its indentation can still be whole.
fn Allowance.ask_of(self, word: Word) -> Size {
  if word.width <= @most { word.indented_width() } else { min(word.indented_width(), @share) }
}

// With no max_width, or one that the minimums can't fit in, there's no such round, and words ask
// for nothing.
pub fn word_asks(grid: Grid, demands: Demands, room: Room, gap: Size, ruler: Ruler) -> WordAsks {
  claim if succeeds { result.suit(demands) }

  var columns: List<Size> = List.filled(demands.columns.size, 0)
  leeway = leeway_of(demands, room)
    else return WordAsks { columns, spans: List.filled(demands.spans.size, 0) }

  var spans = Map<(Size, Size), Size>()
  for placed in grid.cells {
    area = placed.area
    asked = cell_ask(placed, leeway, gap, ruler)
    if area.is_one_column() {
      columns[area.left] = max(columns[area.left], asked)
    } else {
      edit span = spans.get_or_insert((area.left, area.right), 0)
      span = max(span, asked - area.gaps_width(gap))
    }
  }

  WordAsks { columns, spans: demands.spans.map(span => spans[(span.start, span.end)]) }
}

// Returns the most that any of a cell's words asks for.
fn cell_ask(placed: Placed, leeway: Leeway, gap: Size, ruler: Ruler) -> Size {
  Placed { area, cell } = placed
  most = leeway.most(area.left, area.right) + area.gaps_width(gap)

  // Most cells can have all their words whole, and needn't be measured again.
  if cell.widest_word <= most { return cell.widest_word }

  allowance = Allowance { most, share: leeway.share(area.right - area.left) }
  var asked = 0
  for line in cell.lines {
    for word in fitting.words(ruler.characters(line.text)) {
      asked = max(asked, allowance.ask_of(word))
    }
  }

  asked
}

// How far the minimums let the boundaries between columns move. For each boundary, this has the
// least that the columns before it can take, and the least that those after it can.
data Leeway { max_width: Int, borders: Size, before: List<i128>, after: List<i128> }

// Returns none if the room has no limit, or the minimums can't fit in it.
fn leeway_of(demands: Demands, room: Room) -> Leeway? {
  max_width = try room.available
  minimums = demands.minimums()
  before = minimums.leftmost_places()
  if max_width < room.borders + before[demands.columns.size] { return none }

  // Packing puts every boundary as far left as it can be, so its mirror image puts it as far right.
  after = minimums.mirrored().leftmost_places().reversed()
  Leeway { max_width, borders: room.borders, before, after }
}

// Returns the most that the columns from start to end get in any widths that meet the minimums.
fn Leeway.most(self, start: Size, end: Size) -> Int {
  Int(@max_width - @borders - @before[start] - @after[end])
}

// Returns the fair share of a cell that covers this many columns, rounded down.
fn Leeway.share(self, covered: Size) -> Size {
  column_count = @before.size - 1
  Int(i128(@max_width) * covered / column_count)
}
