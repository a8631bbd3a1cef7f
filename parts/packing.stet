// Finds the narrowest columns that are wide enough, each alone and together under spans.

// The least width for the columns from start to end together.
pub data SpanFloor { start: Size, end: Size, width: Size } where start < end

// The least width for each column, and for some runs of them.
pub data Floors { columns: List<Size>, spans: List<SpanFloor> }
  where spans.all(span => span.end <= columns.size)

pub spec fn Floors.admit(self, widths: [Size]) -> Bool {
  widths.size == @columns.size
    and (every at, floor in @columns { widths[at] >= floor })
    and (every span in @spans { widths[span.start..span.end].sum() >= span.width })
}

pub spec fn Floors.is_spanned(self, at: Int) -> Bool {
  any span in @spans { span.start <= at < span.end }
}

pub fn Floors.are_met_by(self, widths: [Size]) -> Bool {
  require widths.size == @columns.size
  claim result == @admit(widths)

  (every at, floor in @columns { widths[at] >= floor })
    and @spans.all(span => widths[span.start..span.end].sum() >= span.width)
}

// Returns the same floors for the columns in reverse order.
pub fn Floors.mirrored(self) -> Floors {
  count = @columns.size
  Floors {
    columns: @columns.reversed(),
    spans: @spans.map(span => SpanFloor {
      ..span,
      start: count - span.end,
      end: count - span.start,
    }),
  }
}

// Returns the widths that put each boundary between columns as far left as it can be. So what a
// span lacks goes to its last column, where it does the most for the spans that end later. If that
// column has a ceiling, what's over goes to the one before it, and so on up to the span's first.
pub fn Floors.pack(self, ceilings: [Size?] = []) -> List<Size> {
  claim @admit(result)
  claim every at, floor in @columns { @is_spanned(at) or result[at] == floor }
  claim if every ceiling in ceilings { ceiling is none } {
    every other: List<Size> {
      if @admit(other) { result.sum() <= other.sum() }
    }
  }

  widths_between(@leftmost_places(ceilings))
}

// Whether no boundary is further right in these places than it is with those widths.
spec fn never_ahead(places: [i128], widths: [Size]) -> Bool {
  places.size == widths.size + 1 and every end, place in places { place <= widths[..end].sum() }
}

// Returns the width before each boundary of the packed columns. These are i128s because the floors
// may be preferences, which can add up to more than any table's width.
pub fn Floors.leftmost_places(self, ceilings: [Size?] = []) -> List<i128> {
  spec is_free = every ceiling in ceilings { ceiling is none }

  claim result.size == @columns.size + 1 and result[0] == 0
  claim every at, floor in @columns { result[at + 1] - result[at] >= floor }
  claim every at, floor in @columns { @is_spanned(at) or result[at + 1] - result[at] == floor }
  claim every span in @spans { result[span.end] - result[span.start] >= span.width }
  claim every other: List<Size> {
    if is_free and @admit(other) { never_ahead(result, other) }
  }

  by_start = @spans.group_by(span => span.start)
  var places = List.filled(@columns.size + 1, i128(0))
  for at, floor in @columns {
    invariant places.size == @columns.size + 1 and places[0] == 0
    invariant every done in 0..at { places[done + 1] - places[done] >= @columns[done] }
    invariant every done in 0..at {
      @is_spanned(done) or places[done + 1] - places[done] == @columns[done]
    }

    invariant every later in at..@columns.size { @is_spanned(later) or places[later + 1] == 0 }
    invariant every place in places { place >= 0 }
    invariant every span in @spans {
      span.start >= at or places[span.end] - places[span.start] >= span.width
    }

    invariant every other: List<Size> {
      if is_free and @admit(other) { never_ahead(places, other) }
    }

    starting = by_start.get(at) else []
    prove every span in starting { span.start == at and @spans.has(span) }
    places[at + 1] = max(places[at + 1], places[at] + floor)
    spec before = places
    for index, span in starting {
      invariant every end, place in before {
        places[end] == place or (end > at and places[end] > place)
      }

      invariant every done in starting[..index] { places[done.end] - places[at] >= done.width }

      move_end(edit places, span, ceilings)
    }

    prove every span in @spans { span.start != at or starting.has(span) }
  }

  places
}

// Moves a span's end far enough from its start, whose place is settled. A column with a ceiling
// pulls the boundary before it along.
fn move_end(edit places: [i128], span: SpanFloor, ceilings: [Size?]) {
  require span.end < places.size
  spec wanted = (old places)[span.start] + span.width

  claim places[span.end] >= wanted
  claim every at, place in places {
    place == (old places)[at] or (span.start < at <= span.end and place > (old places)[at])
  }

  claim if every ceiling in ceilings { ceiling is none } {
    every at, place in places {
      place == (old places)[at] or (at == span.end and place == wanted)
    }
  }

  var place = places[span.start] + span.width
  for column in reverse span.start..span.end {
    places[column + 1] = max(places[column + 1], place)
    some(some(ceiling)) = ceilings.get(column) else return
    place -= ceiling
  }
}

fn widths_between(places: [i128]) -> List<Size> {
  claim result.size == places.size - 1
  claim every at, width in result { width == places[at + 1] - places[at] }
  claim every end, place in places { result[..end].sum() == place - places[0] }

  List.filled_by(places.size - 1, at => Int(places[at + 1] - places[at]))
}
