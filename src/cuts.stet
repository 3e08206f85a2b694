// Decides what becomes of every selected centimeter of core.
import ./depth { Depth, Span, max_depth }
import ./log { Log, Track }
import ./stretch { Limits, is_most_usable }

// A `sample` is still to be cut, and a `sealed` piece is in a sealed bag already.
pub type Fate = sample | sealed | too_short | lost

pub data Piece { span: Span, fate: Fate }

// Says why this piece of a zone isn't in any bag, or returns none if it's in one.
pub fn Piece.reason_left_out(self) -> Str? {
  match @fate {
    :sample | :sealed => none
    :too_short => "too short to sample"
    :lost => "lost core"
  }
}

// Whether a piece's fate is a true account of it.
pub spec fn is_justified(piece: Piece, log: Log, sealed: Track, limits: Limits) -> Bool {
  (from, to) = (piece.span.from, piece.span.to)
  is_available = log.is_sound(piece.span) and sealed.is_clear(from, to)
  is_within(log.zones, piece.span) and match piece.fate {
    :sample => is_available and limits.shortest <= to - from <= limits.longest
    :too_short => is_available
      and to - from < limits.shortest
      and is_unavoidable(piece.span, log, sealed, limits)
    :sealed => is_within(sealed, piece.span)
    :lost => is_within(log.lost, piece.span)
  }
}

// Whether a cut has to be made at this depth.
pub spec fn is_edge(depth: Int, log: Log, sealed: Track) -> Bool {
  log.rocks.has_edge(depth)
    or log.zones.has_edge(depth)
    or log.lost.has_edge(depth)
    or sealed.has_edge(depth)
}

// Whether a cut has to be made at each of these depths, and none between them.
pub spec fn is_stretch(top: Int, bottom: Int, log: Log, sealed: Track) -> Bool {
  is_edge(top, log, sealed)
    and is_edge(bottom, log, sealed)
    and log.rocks.is_unbroken(top, bottom)
    and log.zones.is_unbroken(top, bottom)
    and log.lost.is_unbroken(top, bottom)
    and sealed.is_unbroken(top, bottom)
}

// Whether this sliver is at the bottom of its stretch, and any other way to cut that stretch would
// leave as much. Two slivers can't both be at the bottom, so a stretch has at most one.
pub spec fn is_unavoidable(sliver: Span, log: Log, sealed: Track, limits: Limits) -> Bool {
  opaque
  every top: Int {
    every bottom: Int {
      if top <= sliver.from < bottom and is_stretch(top, bottom, log, sealed) {
        sliver.to == bottom and is_most_usable(sliver.from - top, bottom - top, limits)
      }
    }
  }
}

pub spec fn is_within(track: Track, span: Span) -> Bool {
  any entry in track.entries { entry.span.from <= span.from and span.to <= entry.span.to }
}

pub spec fn are_in_order(pieces: [Piece]) -> Bool {
  every j in 0..pieces.size {
    every i in 0..j { pieces[i].span.to <= pieces[j].span.from }
  }
}

pub spec fn covers(pieces: [Piece], depth: Int) -> Bool {
  any piece in pieces { piece.span.from <= depth < piece.span.to }
}

// How many pieces with this fate have this centimeter.
pub spec fn times(fate: Fate, pieces: [Piece], depth: Int) -> Int {
  pieces.count(piece => piece.fate == fate and piece.span.from <= depth < piece.span.to)
}

// Returns the core from this depth down to the next place where anything starts or ends.
fn stretch_from(from: Depth, log: Log, sealed: Track) -> Span {
  require from < max_depth
  claim result.from == from and (result.to == max_depth or is_edge(result.to, log, sealed))
  claim log.rocks.is_unbroken(from, result.to) and log.lost.is_unbroken(from, result.to)
  claim log.zones.is_unbroken(from, result.to) and sealed.is_unbroken(from, result.to)

  logged = min(log.rocks.edge_below(from), log.lost.edge_below(from))
  chosen = min(log.zones.edge_below(from), sealed.edge_below(from))
  Span { from, to: min(logged, chosen) }
}

fn cut_stretch(whole: Span, limits: Limits) -> List<Piece> {
  claim are_in_order(result) and every depth in whole.from..whole.to { covers(result, depth) }
  claim every piece in result {
    length = piece.span.to - piece.span.from
    whole.from <= piece.span.from
      and piece.span.to <= whole.to
      and ((piece.fate is :sample and limits.shortest <= length <= limits.longest)
        or (piece.fate is :too_short and length < limits.shortest))
  }

  claim every piece in result {
    if piece.fate is :too_short {
      piece.span.to == whole.to
        and is_most_usable(piece.span.from - whole.from, whole.to - whole.from, limits)
    }
  }

  samples = stretch.divide(whole, limits)
  var pieces = samples.map(span => Piece { span, fate: :sample })
  end = stretch.end_of(samples, whole)
  if end < whole.to {
    pieces.push(Piece { span: Span { from: end, to: whole.to }, fate: :too_short })
  }

  pieces
}

// Returns the pieces of a stretch inside which nothing starts or ends.
fn pieces_of(span: Span, log: Log, sealed: Track, limits: Limits) -> List<Piece> {
  proved require log.rocks.is_unbroken(span.from, span.to), log.lost.is_unbroken(span.from, span.to)
  proved require log.zones.is_unbroken(span.from, span.to), sealed.is_unbroken(span.from, span.to)
  proved require span.from == 0 or is_edge(span.from, log, sealed)
  proved require span.to == max_depth or is_edge(span.to, log, sealed)
  claim are_in_order(result)
  claim every piece in result { span.from <= piece.span.from and piece.span.to <= span.to }
  claim every piece in result { is_justified(piece, log, sealed, limits) }
  claim every depth in span.from..span.to {
    if log.zones.covers(depth) { covers(result, depth) }
  }

  if log.zones.entry_at(span.from) is none { return [] }
  if log.lost.entry_at(span.from) is not none { return [Piece { span, fate: :lost }] }
  if sealed.entry_at(span.from) is not none { return [Piece { span, fate: :sealed }] }
  cut_stretch(span, limits)
}

// Returns the pieces that the zones are divided into, from the top of the hole down. `sealed` has
// the samples that are in sealed bags, and the new ones are fitted around them.
pub fn plan(log: Log, sealed: Track, limits: Limits) -> List<Piece> {
  claim are_in_order(result)
  claim every piece in result { is_justified(piece, log, sealed, limits) }
  claim every depth in 0..max_depth {
    if log.zones.covers(depth) { covers(result, depth) }
  }

  var pieces = List<Piece>(), from: Depth = 0
  while from < max_depth {
    invariant are_in_order(pieces) and every piece in pieces { piece.span.to <= from }
    invariant from == 0 or from == max_depth or is_edge(from, log, sealed)

    span = stretch_from(from, log, sealed)
    pieces.append(pieces_of(span, log, sealed, limits))
    from = span.to
  }

  pieces
}

// Returns the samples that are still to be cut.
pub fn samples_in(pieces: [Piece]) -> List<Span> {
  claim every span in result {
    any piece in pieces { piece.fate is :sample and piece.span == span }
  }

  claim every depth: Int {
    result.count(span => span.from <= depth < span.to) == times(:sample, pieces, depth)
  }

  pieces.filter(piece => piece.fate is :sample).map(piece => piece.span)
}
