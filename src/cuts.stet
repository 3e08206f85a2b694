// Decides what becomes of every selected centimeter of core.
import ./depth { Depth, Span, max_depth }
import ./log { Log, Track }
import ./stretch { Limits }

// A `sample` is still to be cut, and a `sealed` piece is in a sealed bag already.
pub type Fate = sample | sealed | too_short | lost

pub data Piece { span: Span, fate: Fate }

// Says why this piece of a zone isn't in any bag, or returns none if it's in one.
pub fn Piece.reason_left_out(self) -> Str? {
  match @fate {
    :sample | :sealed => none
    :too_short => "too short to sample"
    :lost => "lost core"
  }
}

// Returns the core from this depth down to the next place where anything starts or ends.
fn stretch_from(from: Depth, log: Log, sealed: Track) -> Span {
  require from < max_depth

  logged = min(log.rocks.edge_below(from), log.lost.edge_below(from))
  chosen = min(log.zones.edge_below(from), sealed.edge_below(from))
  Span { from, to: min(logged, chosen) }
}

fn cut_stretch(whole: Span, limits: Limits) -> List<Piece> {
  samples = stretch.divide(whole, limits)
  var pieces = samples.map(span => Piece { span, fate: :sample })
  end = samples.last()?.to else whole.from
  if end < whole.to {
    pieces.push(Piece { span: Span { from: end, to: whole.to }, fate: :too_short })
  }

  pieces
}

// Returns the pieces that the zones are divided into, from the top of the hole down. `sealed` has
// the samples that are in sealed bags, and the new ones are fitted around them.
pub fn plan(log: Log, sealed: Track, limits: Limits) -> List<Piece> {
  var pieces = List<Piece>(), from: Depth = 0
  while from < max_depth {
    span = stretch_from(from, log, sealed)
    if log.zones.entry_at(from) is not none {
      if log.lost.entry_at(from) is not none {
        pieces.push(Piece { span, fate: :lost })
      } else if sealed.entry_at(from) is not none {
        pieces.push(Piece { span, fate: :sealed })
      } else {
        pieces.append(cut_stretch(span, limits))
      }
    }

    from = span.to
  }

  pieces
}
