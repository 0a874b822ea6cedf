// Places between keys, and the ranges of keys that they enclose.

import bytes { Bytes }
import json { Json }

// A place in the key space. It's never on a key, so every key is either above or below it. Having
// an edge on each side of a key lets one hot key be fenced off alone, whatever the type of the
// keys.
pub type Edge<K: Key + Ordered + Copy + Owned> = bottom | before(K) | after(K) | top

pub fn Edge.is_below(self, key: K) -> Bool {
  match self {
    :bottom => true
    :before(mine) => mine <= key
    :after(mine) => mine < key
    :top => false
  }
}

pub spec fn Edge.is_between(self, lower: K, upper: K) -> Bool {
  not @is_below(lower) and @is_below(upper)
}

// The order of edges, which is strict and total.
pub fn Edge.precedes(self, other: Edge<K>) -> Bool {
  match other {
    :bottom => false
    :before(key) => match self {
      :bottom => true
      :before(mine) | :after(mine) => mine < key
      :top => false
    }
    :after(key) => @is_below(key)
    :top => self is not :top
  }
}

// The keys between two edges. There are none unless start precedes end.
pub data KeyRange<K: Key + Ordered + Copy + Owned> { start: Edge<K>, end: Edge<K> }

pub fn KeyRange.all() -> KeyRange<K> {
  claim every key: K { result.has(key) }

  KeyRange { start: :bottom, end: :top }
}

// The keys from first to last, including both.
pub fn KeyRange.inclusive(take first: K, take last: K) -> KeyRange<K> {
  claim every key: K { result.has(key) == (old first <= key <= old last) }

  KeyRange { start: :before(first), end: :after(last) }
}

// The keys from first up to limit, which is left out.
pub fn KeyRange.half_open(take first: K, take limit: K) -> KeyRange<K> {
  claim every key: K { result.has(key) == (old first <= key < old limit) }

  KeyRange { start: :before(first), end: :before(limit) }
}

pub fn KeyRange.has(self, key: K) -> Bool { @start.is_below(key) and not @end.is_below(key) }

// Whether a scan from this edge begins in the range. One from the very top begins in the last.
pub spec fn KeyRange.has_start(self, start: Edge<K>) -> Bool {
  not start.precedes(@start) and (start.precedes(@end) or (@end is :top and @start is not :top))
}

// Whether a cut at this edge would leave a part of the range on each side.
pub fn KeyRange.is_cut_by(self, edge: Edge<K>) -> Bool {
  @start.precedes(edge) and edge.precedes(@end)
}

internal fn KeyRange.covers(self, part: KeyRange<K>) -> Bool {
  not part.start.precedes(@start) and not @end.precedes(part.end)
}

// Whether two ranges that aren't empty have a part in common.
internal fn KeyRange.meets(self, other: KeyRange<K>) -> Bool {
  @start.precedes(other.end) and other.start.precedes(@end)
}

// The part that two ranges have in common, which may be empty.
internal fn KeyRange.overlap(self, other: KeyRange<K>) -> KeyRange<K> {
  KeyRange {
    start: if @start.precedes(other.start) { other.start } else { @start },
    end: if other.end.precedes(@end) { other.end } else { @end },
  }
}

// A correction that's sent to a caller holds ranges. They're written as their parts, and not as
// text.
pub KeyRange<K: Key + Ordered + Copy + Owned + Json> is Json
pub KeyRange<K: Key + Ordered + Copy + Owned + Bytes<For>> is Bytes

// Prints as an interval, such as [3, 8) or (8, ..).
pub KeyRange<K: Key + Ordered + Copy + Owned + Shown> is Shown {
  fn text(self) -> Text {
    start = match @start {
      :bottom => "(.."
      :before(key) => "[{key}"
      :after(key) => "({key}"
      :top => "(top"
    }

    end = match @end {
      :bottom => "bottom)"
      :before(key) => "{key})"
      :after(key) => "{key}]"
      :top => "..)"
    }

    "{start}, {end}"
  }
}
