// A page of a scan, and how it's read.

import ./contents { Contents }
import ./keyspace { Edge, KeyRange }
import ./limits { Amount }

pub data Entry<K: Key + Ordered + Copy + Owned, V: Copy + Owned> {
  key: K,
  value: V,
  weight: Amount,
}

pub type PageSize = Int where it >= 1

// Some entries in key order, and the part of the range that's still to be scanned, if any.
pub data Page<K: Key + Ordered + Copy + Owned, V: Copy + Owned> {
  entries: List<Entry<K, V>>,
  rest: KeyRange<K>?,
}

// Whether the page has just the entries of the range that come before its rest, each once and in
// key order. The rest has to be the remainder of the range, and shorter, so that a scan moves on.
pub spec fn Page.begins(self, range: KeyRange<K>, contents: Contents<K, V>) -> Bool {
  read_part = KeyRange { start: range.start, end: @rest?.start else range.end }
  are_entries_of(@entries, read_part, contents)
    and if @rest is some(rest) {
      range.is_cut_by(rest.start) and rest.end == range.end
    } else {
      true
    }
}

// Whether the page stays within its size and its shard, and leaves a rest only at one of those.
pub spec fn Page.stops_at(self, max_entries: Int, shard_end: Edge<K>) -> Bool {
  @entries.size <= max_entries
    and (every entry in @entries { not shard_end.is_below(entry.key) })
    and (@rest is none or @entries.size == max_entries or @rest?.start == shard_end)
}

spec fn are_entries_of<K: Key + Ordered + Copy + Owned, V: Copy + Owned>(
  entries: [Entry<K, V>],
  range: KeyRange<K>,
  contents: Contents<K, V>,
) -> Bool {
  (every at, entry in entries {
    every earlier in 0..at { entries[earlier].key < entry.key }
  })
    and (every entry in entries {
      range.has(entry.key) and identical(contents.at(entry.key), some((entry.value, entry.weight)))
    })
    and every key: K {
      if range.has(key) and contents.at(key) is not none {
        any entry in entries { entry.key == key }
      }
    }
}

internal fn read_page<K: Key + Ordered + Copy + Owned, V: Copy + Owned>(
  contents: Contents<K, V>,
  range: KeyRange<K>,
  shard_end: Edge<K>,
  max_entries: PageSize,
) -> Page<K, V> {
  proved require range.start.precedes(shard_end) or shard_end is :top
  claim result.begins(range, contents)
  claim result.stops_at(max_entries, shard_end)

  goes_on = shard_end.precedes(range.end)
  end = if goes_on { shard_end } else { range.end }
  in_shard = contents.stored_in(KeyRange { start: range.start, end })
  spec wanted = in_shard.entries()
  prove every at, found in wanted {
    every earlier in 0..at { wanted[earlier].key < found.key }
  }

  var entries = List<Entry<K, V>>()
  for found in in_shard {
    invariant _rest.is_valid() and not _rest.is_reversed()
    invariant identical(_rest.entries(), wanted[entries.size..])
    invariant every at, entry in entries { entry.key == wanted[at].key }
    invariant every entry in entries {
      identical(contents.at(entry.key), some((entry.value, entry.weight)))
    }

    prove entries.size < wanted.size and identical(found, wanted[entries.size])
    if entries.size == max_entries {
      rest = KeyRange { start: Edge<K>.after(entries[max_entries - 1].key), end: range.end }
      prove every at, stored in wanted {
        if not rest.start.is_below(stored.key) {
          at < max_entries and entries[at].key == stored.key
        }
      }

      prove are_entries_of(entries, KeyRange { start: range.start, end: rest.start }, contents)
      return Page { entries, rest }
    }

    entries.push(Entry { key: found.key, value: found.value.value, weight: found.value.weight })
  }

  prove are_entries_of(entries, KeyRange { start: range.start, end }, contents)
  Page { entries, rest: if goes_on { KeyRange { start: end, end: range.end } } else { none } }
}
