// Decides how wide each column is.
import ./demands { Demands }
import ./sharing { grow }
import ./whole_words { WordAsks, holds_words }

// The table needs at least `needed` columns of the terminal, borders included.
pub data TooNarrow { needed: Int, available: Int }

TooNarrow is Shown {
  fn text(self) -> Text {
    "the table needs a width of {@needed}, and has only {@available}"
  }
}

// The width that a table may take, how much of it the borders use, and whether to use it all.
pub data Room { available: Int?, borders: Size, should_fill: Bool }

// Whether each preference is left to the text, and so is as wide as any word.
spec fn prefer_their_text(demands: Demands, asks: WordAsks) -> Bool {
  asks.suit(demands) and every at, demand in demands.columns {
    demand.preferred is none and asks.columns[at] <= demand.need.full
  }
}

// Starts each column at its minimum, and hands out what's left in rounds: first to keep words
// whole, then to reach the preferences, and then, if asked, to fill the room.
pub fn negotiate(demands: Demands, asks: WordAsks, room: Room) -> List<Size> {
  require demands.columns.size > 0, asks.suit(demands)
  spec needed = room.borders + least_widths(demands).sum()

  claim if room.available is some(available) and available < needed {
    fails TooNarrow { needed, available }
  } else {
    succeeds and demands.admit(result)
  }

  // A table that could have fitted is never refused.
  claim if fails and room.available is some(available) {
    every other: List<Size> {
      if demands.admit(other) { room.borders + other.sum() > available }
    }
  }

  claim if succeeds and room.available is some(available) {
    used = room.borders + result.sum()
    used <= available and (used == available or not room.should_fill)
  }

  // If any widths that fit have room for every word, these do.
  claim if succeeds and room.available is some(available) and prefer_their_text(demands, asks) {
    every other: List<Size> {
      if holds_words(other, demands, asks) and room.borders + other.sum() <= available {
        holds_words(result, demands, asks)
      }
    }
  }

  // A column falls short of its preference only if the room is used up, and exceeds it only to fill
  // the room or to hold a span.
  claim if succeeds
      and not (room.available is some(available) and room.borders + result.sum() == available) {
    every at, demand in demands.columns { result[at] >= demand.wish() }
  }

  claim if succeeds and not room.should_fill {
    every at, demand in demands.columns { demands.is_spanned(at) or result[at] <= demand.wish() }
  }

  preferences = preferred_widths(demands)
  available = room.available else return preferences
  least = least_widths(demands)
  narrowest = room.borders + least.sum()
  if available < narrowest { fail TooNarrow { needed: narrowest, available } }

  (total, weights) = (available - room.borders, demands.weights())
  var widths = whole_words.make_room(demands, asks, least, preferences, total)
  spec start = widths
  grow(edit widths, preferences, weights, total)
  if room.should_fill {
    grow(edit widths, List.filled(widths.size, total), weights, total)
  }

  // The later rounds take nothing away from a span.
  prove every span in demands.spans {
    widths[span.start..span.end].sum() >= start[span.start..span.end].sum()
  }

  widths
}

// Returns the widths with the smallest sum that meet every minimum.
fn least_widths(demands: Demands) -> List<Size> {
  claim demands.admit(result)
  claim every other: List<Size> {
    if demands.admit(other) { result.sum() <= other.sum() }
  }

  claim every at, demand in demands.columns {
    demands.is_spanned(at) or result[at] <= demand.wish()
  }

  demands.minimums().pack()
}

// A span widens only the columns whose preference is left to their content. If it has none of
// those, it wraps or is truncated.
fn preferred_widths(demands: Demands) -> List<Size> {
  claim demands.admit(result)
  claim every at, demand in demands.columns {
    result[at] == demand.wish() or (result[at] > demand.wish() and demands.is_spanned(at))
  }

  wanted = demands.floors(
    demands.columns.map(demand => max(demand.least(), demand.preferred else demand.need.full)),
    demands.spans.map(span => span.need.full),
  )

  limits: List<Size> =
    demands.columns.map(demand => if demand.preferred is none { Size.largest() } else { 0 })
  demands.share_by_weight(wanted, limits)
}
