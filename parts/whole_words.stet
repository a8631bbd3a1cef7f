// The first round of handing out width, which gives words the room to be whole.
import ./demands { Demands, SpanDemand }
import ./packing { Floors }
import ./sharing { grow }

// Whether the widths meet every minimum, and have room for every word with its indentation.
pub spec fn holds_words(widths: [Size], demands: Demands) -> Bool {
  demands.admit(widths)
    and (every at, demand in demands.columns { widths[at] >= demand.need.words })
    and (every span in demands.spans { widths[span.start..span.end].sum() >= span.need.words })
}

// Returns widths between the least ones and the total. There are two ways to give a span's words
// their room. Sharing it by weight comes first, since that's what weights are for. Packing takes
// less where spans overlap, so it's chosen if sharing would cut a word and packing fits.
pub fn make_room(demands: Demands, least: [Size], preferences: [Size], total: Int) -> List<Size> {
  require least.size == demands.columns.size, preferences.size == demands.columns.size
  claim if demands.admit(least) and least.sum() <= total {
    demands.admit(result) and result.sum() <= total
  }

  claim every at, demand in demands.columns {
    demands.is_spanned(at) or result[at] <= max(least[at], max(demand.least(), preferences[at]))
  }

  // If any widths within the total have room for every word, these do.
  claim if every at, demand in demands.columns {
    demand.preferred is none and demand.need.words <= preferences[at]
  } {
    every other: List<Size> {
      if holds_words(other, demands) and other.sum() <= total { holds_words(result, demands) }
    }
  }

  wanted = wanted_floors(demands, preferences)
  shared = as_near_as_fits(demands.share_by_weight(wanted, preferences), least, demands, total)
  if wanted.are_met_by(shared) { return shared }

  packed = wanted.pack(ceilings(demands, preferences, shared))
  if packed.sum() <= total { packed } else { shared }
}

// Returns the room that each column and each span wants for its words, as far as the preferences
// allow, and never less than its minimum.
fn wanted_floors(demands: Demands, preferences: [Size]) -> Floors {
  demands.floors(
    List.filled_by(demands.columns.size, at => {
      demand = demands.columns[at]
      max(demand.least(), min(demand.need.words, preferences[at]))
    }),
    demands.spans.map(span => wanted_by_span(span, demands, preferences)),
  )
}

// The preferences hold a span back only if every one of its columns has a preferred_width.
fn wanted_by_span(span: SpanDemand, demands: Demands, preferences: [Size]) -> Size {
  claim result >= span.need.least
  claim if demands.columns[span.start].preferred is none {
    result == max(span.need.least, span.need.words)
  }

  SpanDemand { start, end, need } = span
  is_fixed = demands.columns[start..end].all(demand => demand.preferred is not none)
  words = if is_fixed { min(need.words, preferences[start..end].sum()) } else { need.words }
  max(need.least, words)
}

// Returns the targets if they fit in the total, or else the least widths grown toward them.
fn as_near_as_fits(
  take targets: List<Size>,
  least: [Size],
  demands: Demands,
  total: Int,
) -> List<Size> {
  if targets.sum() <= total { return targets }
  var widths = copy least
  grow(edit widths, targets, demands.weights(), total)
  widths
}

// No word takes a column past its preferred_width. But a span's minimum may already have, in the
// shared widths, and then the column can stay that wide.
fn ceilings(demands: Demands, preferences: [Size], shared: [Size]) -> List<Size?> {
  List.filled_by(shared.size, at => if demands.columns[at].preferred is none {
    none
  } else {
    max(shared[at], preferences[at])
  })
}
