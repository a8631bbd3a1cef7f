// What a table's columns, and the cells that span them, ask of its width.
import ./characters { Width }
import ./packing { Floors, SpanFloor }
import ./sharing { grow }

// The width that some text can't do without, and the width that shows it as written.
pub data Need { least: Size = 0, full: Size = 0 }

pub fn Need.or(self, other: Need) -> Need {
  Need { least: max(@least, other.least), full: max(@full, other.full) }
}

// Returns what's still needed once some width has been found elsewhere.
pub fn Need.less(self, found: Size) -> Need {
  Need { least: max(@least - found, 0), full: max(@full - found, 0) }
}

// What a column asks for: its user's settings, and the need of the cells that are in it alone.
pub data Demand { minimum: Width, preferred: Width?, weight: Width, need: Need }

pub fn Demand.least(self) -> Size { max(@minimum, @need.least) }

// A column's preference, or its minimum if that's more.
pub spec fn Demand.wish(self) -> Int { max(max(@minimum, @need.least), @preferred else @need.full) }

// What a cell needs of the columns from start to end together, besides the gaps between them.
pub data SpanDemand { start: Size, end: Size, need: Need } where start < end

pub data Demands { columns: List<Demand>, spans: List<SpanDemand> }
  where spans.all(span => span.end <= columns.size)

// Whether the widths meet every minimum: the users' own, the cells' and the spans'.
pub spec fn Demands.admit(self, widths: [Size]) -> Bool {
  widths.size == @columns.size
    and (every at, demand in @columns {
      widths[at] >= demand.minimum and widths[at] >= demand.need.least
    })
    and (every span in @spans { widths[span.start..span.end].sum() >= span.need.least })
}

pub spec fn Demands.is_spanned(self, at: Int) -> Bool {
  any span in @spans { span.start <= at < span.end }
}

pub fn Demands.weights(self) -> List<Width> { @columns.map(demand => demand.weight) }

pub fn Demands.minimums(self) -> Floors {
  claim @have_floors(result)
  claim every at, demand in @columns { result.columns[at] == demand.least() }
  claim every at, span in @spans { result.spans[at].width == span.need.least }

  @floors(@columns.map(demand => demand.least()), @spans.map(span => span.need.least))
}

// Whether these floors are for just the same columns and spans, in the same order.
pub spec fn Demands.have_floors(self, floors: Floors) -> Bool {
  floors.columns.size == @columns.size
    and floors.spans.size == @spans.size
    and every at, span in @spans {
      floors.spans[at].start == span.start and floors.spans[at].end == span.end
    }
}

// Returns floors that have these widths for the columns and the spans, in their order.
pub fn Demands.floors(self, take columns: List<Size>, spans: [Size]) -> Floors {
  require columns.size == @columns.size, spans.size == @spans.size
  claim @have_floors(result) and result.columns == old columns
  claim every at, width in spans { result.spans[at].width == width }

  var floors = List<SpanFloor>()
  for at, SpanDemand { start, end, .. } in @spans {
    floors.push(SpanFloor { start, end, width: spans[at] })
  }

  Floors { columns, spans: floors }
}

// Starts the columns at the floors that are wanted, and shares what each span lacks among its own
// by their weights, up to their limits. Only a span's minimum can take a column past its limit.
pub fn Demands.share_by_weight(self, wanted: Floors, limits: [Size]) -> List<Size> {
  claim if @have_floors(wanted) {
    result.size == @columns.size
      and (every at, floor in wanted.columns { result[at] >= floor })
      and (every at, floor in wanted.columns { @is_spanned(at) or result[at] == floor })
      and (every span in @spans { result[span.start..span.end].sum() >= span.need.least })
  }

  var widths = copy wanted.columns
  weights = @weights()

  // Short spans go first, since a long one has more columns to choose from and can use what they
  // added.
  for SpanFloor { start, end, width } in wanted.spans.sorted_by(span => span.end - span.start) {
    grow(edit widths[start..end], limits[start..end], weights[start..end], width)
  }

  @floors(widths, @spans.map(span => span.need.least)).pack()
}
