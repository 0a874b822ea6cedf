// The shards in the order that they were made, so that a correction reads only those that it lists.

import sorted { SortedMap }
import ./directory { Listing, ShardId, Version }
import ./layout { Shard }

pub type Roster<K: Key + Ordered + Copy + Owned> { listings: SortedMap<ShardId, Listing<K>> }
  claim @listings.is_valid()
  claim every entry in @listings.entries() { entry.key == entry.value.id }

pub spec fn Roster.has(self, listing: Listing<K>) -> Bool { @listings.get(listing.id) == listing }

// Whether it has just these shards.
pub spec fn Roster.lists(self, shards: [Shard<K>]) -> Bool {
  (every shard in shards { @has(shard.listing()) }) and every listing: Listing<K> {
    if @has(listing) { is_among(listing, shards) }
  }
}

pub spec fn is_among<K: Key + Ordered + Copy + Owned>(
  listing: Listing<K>,
  shards: [Shard<K>],
) -> Bool {
  any shard in shards { shard.listing() == listing }
}

pub fn Roster.of(shard: Shard<K>) -> Roster<K> {
  claim result.lists([shard])

  var listings = SortedMap<ShardId, Listing<K>>.new()
  _ = listings.put(shard.id, shard.listing())
  Roster { listings }
}

// Returns the shards that are newer than a version, in key order.
pub fn Roster.newer_than(self, version: Version) -> List<Listing<K>> {
  claim every listing in result { @has(listing) and listing.id > version }
  claim every listing: Listing<K> {
    if @has(listing) and listing.id > version { result.has(listing) }
  }

  found = @listings.iter().greater_than(version)
  var newer = found.map((_, listing) => listing)
  prove every at, entry in found.entries() { at < newer.size and newer[at] == entry.value }

  newer.sort_with((one, other) => one.range.start.precedes(other.range.start))
  newer
}

pub fn Roster.add(edit self, shard: Shard<K>) {
  claim every listing: Listing<K> {
    @has(listing)
      == if listing.id == shard.id { listing == shard.listing() } else { (old self).has(listing) }
  }

  _ = @listings.put(shard.id, shard.listing())
}

pub fn Roster.remove(edit self, id: ShardId) {
  claim every listing: Listing<K> {
    @has(listing) == ((old self).has(listing) and listing.id != id)
  }

  _ = @listings.remove(id)
}

// Puts some shards in the place of earlier ones. Those that are no newer than the version were
// among them, and are left alone.
internal fn Roster.replace(edit self, earlier: [Shard<K>], shards: [Shard<K>], version: Version) {
  proved require every shard in earlier { @has(shard.listing()) }
  proved require every listing: Listing<K> {
    if @has(listing) { listing.id <= version }
  }

  proved require every shard in shards { shard.id > version or @has(shard.listing()) }
  proved require every shard in shards {
    every other in shards {
      if shard.id == other.id { shard.listing() == other.listing() }
    }
  }

  claim every shard in shards { @has(shard.listing()) }
  claim every listing: Listing<K> {
    is_among(listing, shards)
      or @has(listing) == ((old self).has(listing) and not is_among(listing, earlier))
  }

  ids = Set.of(shards.map(shard => shard.id))
  prove every id in ids {
    any shard in shards { shard.id == id }
  }

  for done, shard in earlier {
    invariant every listing: Listing<K> {
      @has(listing)
        == ((old self).has(listing)
          and (ids.has(listing.id) or not is_among(listing, earlier[..done])))
    }

    if not ids.has(shard.id) { @remove(shard.id) }
  }

  spec kept = self
  prove every listing: Listing<K> {
    is_among(listing, shards)
      or kept.has(listing) == ((old self).has(listing) and not is_among(listing, earlier))
  }

  for done, shard in shards {
    invariant every at, other in shards {
      if at < done or other.id <= version { @has(other.listing()) }
    }

    if shard.id > version { @add(shard) }
  }
}
