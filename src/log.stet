// What the geologist has written down about the core: rock types, zones to sample and lost core.
import json { Json }
import ./depth { Depth, Span, max_depth }

pub table Layer | title: Str {
  rock          | "rock"
  zone          | "zone"
  lost          | "lost core"
}

// For a rock, the note is its name.
pub data Entry { span: Span, note: Text = "" }

pub data Overlap { existing: Entry }

// The entries of one layer, from the top of the hole down. No two of them overlap.
pub type Track { pub readonly entries: List<Entry> = [] }
  claim every i in 1..@entries.size { @entries[i - 1].span.to <= @entries[i].span.from }

pub Track is Json

pub fn Track.new() -> Track { Track {} }

// Whether some entry has the centimeter that starts at this depth.
pub spec fn Track.covers(self, depth: Int) -> Bool {
  any entry in @entries { entry.span.from <= depth < entry.span.to }
}

// Whether some entry starts or ends at this depth.
pub spec fn Track.has_edge(self, depth: Int) -> Bool {
  any entry in @entries { entry.span.from == depth or entry.span.to == depth }
}

// Whether no entry starts or ends strictly between these depths.
pub spec fn Track.is_unbroken(self, from: Int, to: Int) -> Bool {
  every entry in @entries {
    not (from < entry.span.from < to) and not (from < entry.span.to < to)
  }
}

// Whether no entry has any of the core between these depths.
pub spec fn Track.is_clear(self, from: Int, to: Int) -> Bool {
  every entry in @entries { entry.span.to <= from or to <= entry.span.from }
}

// The type's claim compares only neighbors, so that it's quick to test when a file is read.
proof fn all_in_order(entries: [Entry]) {
  require every i in 1..entries.size { entries[i - 1].span.to <= entries[i].span.from }
  claim every j in 0..entries.size {
    every i in 0..j { entries[i].span.to <= entries[j].span.from }
  }

  if entries.size > 1 { all_in_order(entries[..entries.size - 1]) }
}

// Entries can be in only one order.
pub proof fn entries_decide_track(one: Track, other: Track) {
  require every entry: Entry { one.entries.has(entry) == other.entries.has(entry) }
  claim one == other

  entries_decide_order(one.entries, other.entries)
}

proof fn entries_decide_order(one: [Entry], other: [Entry]) {
  require every i in 1..one.size { one[i - 1].span.to <= one[i].span.from }
  require every i in 1..other.size { other[i - 1].span.to <= other[i].span.from }
  require every entry: Entry { one.has(entry) == other.has(entry) }
  claim one == other

  all_in_order(one)
  if one.size > 0 {
    entries_decide_order(one[..one.size - 1], other[..other.size - 1])
  }
}

// Returns the position of the first entry that reaches below this depth.
fn Track.first_below(self, depth: Int) -> Size {
  claim result <= @entries.size
  claim every i in 0..result { @entries[i].span.to <= depth }
  claim every i in result..@entries.size { @entries[i].span.to > depth }

  @entries.partition_point(entry => entry.span.to <= depth)
}

// Returns the entry that has the centimeter which starts at this depth.
pub fn Track.entry_at(self, depth: Depth) -> read Entry? {
  claim (result is not none) == @covers(depth)

  at = @first_below(depth)
  if at < @entries.size and @entries[at].span.from <= depth { @entries[at] } else { none }
}

// Returns the next depth at which an entry starts or ends, or the greatest depth if there's none.
pub fn Track.edge_below(self, depth: Depth) -> Depth {
  claim result > depth or result == max_depth
  claim @is_unbroken(depth, result)
  claim @has_edge(result) or result == max_depth

  entry = @entries.get(@first_below(depth)) else return max_depth
  if entry.span.from > depth { entry.span.from } else { entry.span.to }
}

pub fn Track.add(edit self, take entry: Entry) {
  claim succeeds == (old self).is_clear(entry.span.from, entry.span.to)
  claim if fails Overlap { existing } {
    (old @entries).has(existing) and existing.span.overlaps(entry.span)
  }

  claim if succeeds {
    every depth: Int {
      @covers(depth) == ((old self).covers(depth) or entry.span.from <= depth < entry.span.to)
    }
  }

  claim if succeeds {
    every other: Entry {
      @entries.has(other) == ((old @entries).has(other) or other == entry)
    }
  }

  at = @first_below(entry.span.from)
  if @entries.get(at) is some(next) and next.span.from < entry.span.to {
    fail Overlap { existing: next }
  }

  @entries.insert(at, entry)
}

pub fn Track.remove(edit self, span: Span) {
  claim every other: Entry {
    @entries.has(other) == ((old @entries).has(other) and other.span != span)
  }

  proof all_in_order(@entries)
  @entries.retain(entry => entry.span != span)
}

pub data Log { rocks: Track = Track.new(), zones: Track = Track.new(), lost: Track = Track.new() }

pub fn Log.track(self, layer: Layer) -> edit Track {
  match layer {
    :rock => @rocks
    :zone => @zones
    :lost => @lost
  }
}

// Names the rock at the top of this span.
pub fn Log.rock_name(self, span: Span) -> Text {
  if @rocks.entry_at(span.from) is some(rock) { rock.note } else { "rock not logged" }
}

// What would spoil a sample that had it inside.
pub type Obstacle = rock_boundary | lost_core

// Whether this span crosses no rock boundary and includes no lost core.
pub spec fn Log.is_sound(self, span: Span) -> Bool {
  @rocks.is_unbroken(span.from, span.to) and @lost.is_clear(span.from, span.to)
}

pub spec fn Log.has_obstacle(self, span: Span, obstacle: Obstacle) -> Bool {
  match obstacle {
    :rock_boundary => not @rocks.is_unbroken(span.from, span.to)
    :lost_core => not @lost.is_clear(span.from, span.to)
  }
}

pub fn Log.obstacle_in(self, span: Span) -> Obstacle? {
  claim if result is some(obstacle) { @has_obstacle(span, obstacle) } else { @is_sound(span) }

  if @lost.entry_at(span.from) is not none or @lost.edge_below(span.from) < span.to {
    return :lost_core
  }

  if @rocks.edge_below(span.from) < span.to { :rock_boundary } else { none }
}
