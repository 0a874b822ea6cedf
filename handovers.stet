// The ranges of keys that have changed worker since the owner last asked.

import ./directory { Version, Worker }
import ./keyspace { Edge, KeyRange }
import ./layout {
  Layout, Shard, are_in_order, are_linked, cover_all_keys, follow_on, have_same_keys,
}
import ./roster { is_among }

pub data Handover<K: Key + Ordered + Copy + Owned> { range: KeyRange<K>, from: Worker?, to: Worker }

// Whether the handovers say just this of the key: that it went from one worker to the other, or
// nothing if those are the same.
pub spec fn tell_of<K: Key + Ordered + Copy + Owned>(
  handovers: [Handover<K>],
  key: K,
  from: Worker?,
  to: Worker?,
) -> Bool {
  (from == to or any handover in handovers { handover.range.has(key) })
    and every handover in handovers {
      if handover.range.has(key) { from != to and handover.from == from and handover.to == to }
    }
}

// Whether they're in key order, and no two that touch could be joined.
pub spec fn are_tidy<K: Key + Ordered + Copy + Owned>(handovers: [Handover<K>]) -> Bool {
  (every handover in handovers {
    handover.range.start.precedes(handover.range.end) and handover.from != handover.to
  }) and every at in 1..handovers.size { handovers[at - 1].is_apart_from(handovers[at]) }
}

spec fn Handover.is_apart_from(self, next: Handover<K>) -> Bool {
  @range.end.precedes(next.range.start)
    or (@range.end == next.range.start and (@from != next.from or @to != next.to))
}

// The shards as they were at the last collection. Moves aren't logged, but found by comparing with
// this. So they cost a request nothing, and don't pile up. Their loads may be older.
pub type Snapshot<K: Key + Ordered + Copy + Owned> { version: Version, shards: List<Shard<K>> }
  claim cover_all_keys(@shards)

pub spec fn Snapshot.has_on(self, key: K, worker: Worker?) -> Bool {
  any shard in @shards { shard.range.has(key) and shard.worker == worker }
}

// Whether the layout could have come from this. One that has had a worker always has one.
pub spec fn Snapshot.leads_to(self, layout: Layout<K>) -> Bool {
  follow_on(layout.shards, layout.version, @shards, @version)
    and if layout.rules.workers.is_empty() {
      every shard in @shards { shard.worker is none }
    } else {
      true
    }
}

pub fn Snapshot.of(layout: Layout<K>) -> Snapshot<K> {
  Snapshot { version: layout.version, shards: layout.shards }
}

// Catches up with the layout, and returns the handovers that lead to it.
internal fn Snapshot.advance(edit self, layout: Layout<K>) -> List<Handover<K>> {
  proved require @leads_to(layout)
  claim @leads_to(layout) and are_tidy(result)
  claim every key: K {
    every shard in layout.shards {
      if shard.range.has(key) { @has_on(key, shard.worker) }
    }
  }

  claim tell_of_all(result, old @shards, layout.shards)

  proof are_in_order(@shards)
  proof are_in_order(layout.shards)
  (from, to) = layout.changed_since(@version)
  if from >= to { return [] }

  // The shards below and above those are the same in both lists.
  end = @shards.size - (layout.shards.size - to)
  proof differ_only_within(@shards, layout.shards, from, to)
  handovers = between(@shards[from..end], layout.shards[from..to])
  proof tell_of_the_rest(handovers, @shards, layout.shards, from, to)
  @shards.replace_range(from, end, layout.shards[from..to])
  @version = layout.version
  prove @shards.size == layout.shards.size
    and every at, shard in layout.shards { @shards[at].listing() == shard.listing() }
  handovers
}

// Whether the lists are alike, except for the later one's from..to and what that has replaced.
spec fn are_alike_around<K: Key + Ordered + Copy + Owned>(
  earlier: [Shard<K>],
  later: [Shard<K>],
  from: Int,
  to: Int,
) -> Bool {
  end = earlier.size - (later.size - to)
  0 <= from < to <= later.size
    and from < end
    and have_same_keys(earlier[from..end], later[from..to])
    and (every at in 0..from { earlier[at].listing() == later[at].listing() })
    and every at in to..later.size { earlier[at - to + end].listing() == later[at].listing() }
}

proof fn differ_only_within<K: Key + Ordered + Copy + Owned>(
  earlier: [Shard<K>],
  later: [Shard<K>],
  from: Int,
  to: Int,
) {
  require cover_all_keys(earlier), cover_all_keys(later), 0 <= from < to <= later.size
  require every at, shard in later { from <= at < to or is_among(shard.listing(), earlier) }
  claim are_alike_around(earlier, later, from, to)
  decreases from + later.size - to

  are_in_order(earlier)
  are_in_order(later)
  end = earlier.size - (later.size - to)
  if from > 0 {
    differ_only_within(earlier, later, from - 1, to)
    prove earlier[from - 1].listing() == later[from - 1].listing()
  } else if to < later.size {
    differ_only_within(earlier, later, from, to + 1)
    prove earlier[end].listing() == later[to].listing()
  }
}

// The keys outside the part that differs have no handovers, and need none.
proof fn tell_of_the_rest<K: Key + Ordered + Copy + Owned>(
  handovers: [Handover<K>],
  earlier: [Shard<K>],
  later: [Shard<K>],
  from: Int,
  to: Int,
) {
  require are_linked(earlier), are_linked(later), are_alike_around(earlier, later, from, to)

  spec end = earlier.size - (later.size - to)
  spec part = KeyRange { start: later[from].range.start, end: later[to - 1].range.end }

  require tell_of_all(handovers, earlier[from..end], later[from..to])
  require every handover in handovers { part.covers(handover.range) }

  claim tell_of_all(handovers, earlier, later)

  are_in_order(earlier)
  are_in_order(later)
  prove every key: K {
    every at, was in earlier {
      if was.range.has(key) { part.has(key) == (from <= at < end) }
    }
  }

  prove every key: K {
    every at, now in later {
      if now.range.has(key) { part.has(key) == (from <= at < to) }
    }
  }

  prove every at, now in later { from <= at < to or is_among(now.listing(), earlier) }
}

pub spec fn tell_of_all<K: Key + Ordered + Copy + Owned>(
  handovers: [Handover<K>],
  earlier: [Shard<K>],
  later: [Shard<K>],
) -> Bool {
  tell_of_keys_below(:top, handovers, earlier, later)
}

spec fn tell_of_keys_below<K: Key + Ordered + Copy + Owned>(
  edge: Edge<K>,
  handovers: [Handover<K>],
  earlier: [Shard<K>],
  later: [Shard<K>],
) -> Bool {
  every key: K {
    every was in earlier {
      every now in later {
        if was.range.has(key) and now.range.has(key) and not edge.is_below(key) {
          tell_of(handovers, key, was.worker, now.worker)
        }
      }
    }
  }
}

// Walks up both lists at once, and compares the workers of each two shards that overlap.
fn between<K: Key + Ordered + Copy + Owned>(
  earlier: [Shard<K>],
  later: [Shard<K>],
) -> List<Handover<K>> {
  proved require are_linked(earlier) and are_linked(later) and have_same_keys(earlier, later)
  proved require (every was in earlier { was.worker is none })
    or every now in later { now.worker is not none }
  claim are_tidy(result) and tell_of_all(result, earlier, later)

  spec whole = KeyRange { start: later[0].range.start, end: later[later.size - 1].range.end }
  claim every handover in result { whole.covers(handover.range) }

  proof are_in_order(earlier)
  proof are_in_order(later)
  spec var reached = whole.start
  var handovers = List<Handover<K>>(), i = 0, j = 0
  while i < earlier.size and j < later.size {
    invariant 0 <= i <= earlier.size and 0 <= j <= later.size
    invariant if i < earlier.size and j < later.size {
      earlier[i].range.meets(later[j].range)
        and reached == earlier[i].range.overlap(later[j].range).start
    } else {
      reached == whole.end
    }

    invariant are_tidy(handovers)
      and every handover in handovers { not reached.precedes(handover.range.end) }
    invariant every handover in handovers { not handover.range.start.precedes(whole.start) }
    invariant tell_of_keys_below(reached, handovers, earlier, later)
    decreases earlier.size - i + later.size - j

    range = earlier[i].range.overlap(later[j].range)
    if later[j].worker is some(to) and earlier[i].worker != to {
      add_joining(edit handovers, Handover { range, from: earlier[i].worker, to })
    }

    spec reached = range.end
    if earlier[i].range.end == range.end { i += 1 }
    if later[j].range.end == range.end { j += 1 }
  }

  handovers
}

// Adds a handover above the others, as part of the last one if it carries that on.
fn add_joining<K: Key + Ordered + Copy + Owned>(
  edit handovers: List<Handover<K>>,
  take next: Handover<K>,
) {
  proved require are_tidy(handovers) and are_tidy([next])
  proved require every handover in handovers { not next.range.start.precedes(handover.range.end) }
  claim are_tidy(handovers)
  claim every handover in handovers { not (old next).range.end.precedes(handover.range.end) }
  claim every handover in handovers {
    any earlier in old handovers + [old next] { earlier.range.start == handover.range.start }
  }

  claim every key: K {
    if (old next).range.has(key) {
      tell_of(handovers, key, (old next).from, (old next).to)
    } else {
      every from: Worker? {
        every to: Worker? {
          if tell_of(old handovers, key, from, to) { tell_of(handovers, key, from, to) }
        }
      }
    }
  }

  last = handovers.size - 1
  if last >= 0
      and handovers[last].range.end == next.range.start
      and handovers[last].from == next.from
      and handovers[last].to == next.to {
    handovers[last].range.end = next.range.end
  } else {
    handovers.push(next)
  }
}
