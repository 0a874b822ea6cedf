// A caller's copy of which shard owns which keys, and the messages that keep it up to date.

import ./keyspace { Edge, KeyRange }

// A map's identity, which its owner gives it. A rebuilt map has a higher one.
pub type Generation = Int where it >= 1

// A map's shards are numbered from 1 in the order that they're made. An id always means one range
// on one worker, since a split, a merge or a move takes new ids, and none is ever used again.
pub type ShardId = Int

// The number that the map's owner gives to something that holds shards.
pub type Worker = Int where it >= 1

// A directory's version is the number of the newest shard that it knows of. So what it lacks is
// just the shards with higher numbers. Ids and versions mean nothing in another generation.
pub type Version = Int

// The generation and the version of a directory that knows nothing yet, and the shard that it
// names.
internal const blank = 0

// Where a request goes. A shard has no worker until the map has some.
pub data Address { shard: ShardId, worker: Worker? }

// What a caller sends with a request: where its directory says to go, and how old that advice is.
pub data Route { generation: Int, version: Version, shard: ShardId, worker: Worker? = none }

pub spec fn Route.address(self) -> Address { Address { shard: @shard, worker: @worker } }

pub data Listing<K: Key + Ordered + Copy + Owned> {
  id: ShardId,
  range: KeyRange<K>,
  worker: Worker? = none,
}

internal fn Listing.address(self) -> Address { Address { shard: @id, worker: @worker } }

// The shards of `version` that are newer than `since`, in key order. If `since` is 0, that's all.
pub data Correction<K: Key + Ordered + Copy + Owned> {
  generation: Generation,
  since: Version,
  version: Version,
  shards: List<Listing<K>>,
}

// Whether it lists every shard, or carries on from the directory that made the route.
pub spec fn Correction.builds_on(self, route: Route) -> Bool {
  @since == blank or (@generation == route.generation and @since == route.version)
}

// The map's reply to a request. `done` has the answer, and a correction if the route is outdated,
// even by this very request. `refused` means that it went to the wrong shard or the wrong
// generation, and changed nothing.
pub type Reply<K: Key + Ordered + Copy + Owned, T: Owned> =
  | done(T, Correction<K>?)
  | refused(Correction<K>)

// Every try was refused, so the request wasn't carried out.
pub data StillRefused { tries: Int }

pub StillRefused is Shown {
  fn text(self) -> Text {
    "the request was refused {@tries} times, which is its max_tries"
  }
}

// A shard runs from its start to the next one's, so there can be no gap or overlap.
type Start<K: Key + Ordered + Copy + Owned> { edge: Edge<K>, address: Address }

// The first is at the bottom, so a search has only the others to look at.
type Starts<K: Key + Ordered + Copy + Owned> = List<Start<K>> where it.size > 0

pub type Directory<K: Key + Ordered + Copy + Owned> {
  pub readonly generation: Int,
  pub readonly version: Version,
  starts: Starts<K>,
}
  claim rise_from_bottom(@starts)

  // Nothing sets a directory back. `send` and `send_scan` change it only through `receive`, and a
  // claim on them would stop the prover from ruling out the guards in the requests that they're
  // given.
  claim every method except [send, send_scan] { @has_reached(old @generation, old @version) }

// Whether it's at this version of this generation, or anywhere later.
pub spec fn Directory.has_reached(self, generation: Int, version: Version) -> Bool {
  @generation > generation or (@generation == generation and @version >= version)
}

spec fn rise_from_bottom<K: Key + Ordered + Copy + Owned>(starts: [Start<K>]) -> Bool {
  starts.size > 0 and starts[0].edge is :bottom and every j in 0..starts.size {
    starts[j].edge is not :top and every i in 0..j { starts[i].edge.precedes(starts[j].edge) }
  }
}

// Whether the start at this position is the last one below the key.
spec fn is_last_below<K: Key + Ordered + Copy + Owned>(
  starts: [Start<K>],
  at: Int,
  key: K,
) -> Bool {
  0 <= at < starts.size
    and starts[at].edge.is_below(key)
    and (at + 1 == starts.size or not starts[at + 1].edge.is_below(key))
}

fn address_at<K: Key + Ordered + Copy + Owned>(starts: Starts<K>, key: K) -> Address {
  proved require rise_from_bottom(starts)
  claim any at in 0..starts.size { is_last_below(starts, at, key) }
  claim every at, start in starts {
    if is_last_below(starts, at, key) { result == start.address }
  }

  at = starts[1..].partition_point(start => start.edge.is_below(key))
  starts[at].address
}

// Whether the start at this position is the last one that the edge doesn't precede.
spec fn is_last_up_to<K: Key + Ordered + Copy + Owned>(
  starts: [Start<K>],
  at: Int,
  edge: Edge<K>,
) -> Bool {
  0 <= at < starts.size
    and not edge.precedes(starts[at].edge)
    and (at + 1 == starts.size or edge.precedes(starts[at + 1].edge))
}

fn address_from<K: Key + Ordered + Copy + Owned>(starts: Starts<K>, edge: Edge<K>) -> Address {
  proved require rise_from_bottom(starts)
  claim any at in 0..starts.size { is_last_up_to(starts, at, edge) }
  claim every at, start in starts {
    if is_last_up_to(starts, at, edge) { result == start.address }
  }

  at = starts[1..].partition_point(start => not edge.precedes(start.edge))
  starts[at].address
}

// Returns the shard and the worker that this copy names for a scan from this edge.
pub spec fn Directory.address_from(self, edge: Edge<K>) -> Address { address_from(@starts, edge) }

// Returns a directory that knows nothing. The reply to its first request fills it in.
pub fn Directory.new() -> Directory<K> {
  address = Address { shard: blank, worker: none }
  Directory { generation: blank, version: blank, starts: [Start { edge: :bottom, address }] }
}

pub fn Directory.route(self, key: K) -> Route {
  claim result.generation == @generation and result.version == @version
  claim result.address() == @address_from(:before(key))

  @route_to(address_at(@starts, key))
}

// Returns the route for a scan, which goes to the shard where its range starts.
pub fn Directory.route_scan(self, range: KeyRange<K>) -> Route {
  claim result.generation == @generation and result.version == @version
  claim result.address() == @address_from(range.start)

  @route_to(address_from(@starts, range.start))
}

fn Directory.route_to(self, address: Address) -> Route {
  Route { generation: @generation, version: @version, shard: address.shard, worker: address.worker }
}

// Returns the shards that this copy knows of, in key order.
pub fn Directory.shards(self) -> List<Listing<K>> {
  List.filled_by(@starts.size, at => {
    end = @starts.get(at + 1)?.edge else Edge<K>.top
    Address { shard, worker } = @starts[at].address
    Listing { id: shard, range: KeyRange { start: @starts[at].edge, end }, worker }
  })
}

// Brings the directory up to the correction's generation and version. It returns false, and changes
// nothing, if the correction is older than this copy, or builds on a version that this copy hasn't
// reached. So only a correction that lists every shard moves it to a later generation.
pub fn Directory.apply(edit self, correction: Correction<K>) -> ignorable Bool {
  claim result
    == if correction.generation == old @generation {
      old @version <= correction.version
        and (correction.since == blank or correction.since <= old @version)
    } else {
      correction.generation > old @generation and correction.since == blank
    }

  claim if result {
    @generation == correction.generation and @version == correction.version
  } else {
    identical(self, old self)
  }

  claim every edge: Edge<K> {
    if result and any listing in correction.shards { listing.range.has_start(edge) } {
      any listing in correction.shards {
        listing.range.has_start(edge) and @address_from(edge) == listing.address()
      }
    } else {
      correction.since == blank or @address_from(edge) == (old self).address_from(edge)
    }
  }

  if (correction.generation, correction.version) < (@generation, @version) { return false }

  if correction.since == blank {
    self = Directory.new()
  } else if correction.generation != @generation or correction.since > @version {
    return false
  }

  assign_all(edit @starts, correction.shards)
  @generation = correction.generation
  @version = correction.version
  true
}

// Makes a request about a key, and returns its answer. It applies each correction, and tries again
// after a refusal. A second refusal means that the key's shard changed again in the meantime, or
// that the map is older than this copy, and so will refuse every try.
pub fn Directory.send<K: Key + Ordered + Copy + Owned, T: Owned, E>(
  edit self,
  key: K,
  request: fn(Route) -> Reply<K, T> fails E,
  max_tries: Size = 100,
) -> T fails E | StillRefused {
  for _ in 0..max_tries {
    if @receive(request(@route(key))) is some(answer) { return answer }
  }

  fail StillRefused { tries: max_tries }
}

// The same as `send`, for one page of a scan.
pub fn Directory.send_scan<K: Key + Ordered + Copy + Owned, T: Owned, E>(
  edit self,
  range: KeyRange<K>,
  request: fn(Route) -> Reply<K, T> fails E,
  max_tries: Size = 100,
) -> T fails E | StillRefused {
  for _ in 0..max_tries {
    if @receive(request(@route_scan(range))) is some(answer) { return answer }
  }

  fail StillRefused { tries: max_tries }
}

// Applies the reply's correction. Returns its answer, or none if the request was refused.
fn Directory.receive<K: Key + Ordered + Copy + Owned, T: Owned>(
  edit self,
  take reply: Reply<K, T>,
) -> T? {
  match take reply {
    :done(answer, correction) => {
      if correction is some(news) { @apply(news) }
      some(answer)
    }
    :refused(correction) => {
      @apply(correction)
      none
    }
  }
}

// Whether the address is that of a listing that has the edge, or is the earlier one if none has it.
spec fn is_assigned<K: Key + Ordered + Copy + Owned>(
  address: Address,
  edge: Edge<K>,
  listings: [Listing<K>],
  earlier: Address,
) -> Bool {
  (any listing in listings {
    listing.range.has_start(edge) and address == listing.address()
  }) or (address == earlier and every listing in listings { not listing.range.has_start(edge) })
}

// Shifting the starts this many times costs about as much as moving them one by one.
const max_shifts = 16

// Gives each range to its shard. Each would shift all the starts above it, so if there are many,
// the starts are set aside, and put back as the ranges reach them.
fn assign_all<K: Key + Ordered + Copy + Owned>(edit starts: Starts<K>, listings: [Listing<K>]) {
  proved require rise_from_bottom(starts)
  claim rise_from_bottom(starts)
  claim every edge: Edge<K> {
    is_assigned(address_from(starts, edge), edge, listings, address_from(old starts, edge))
  }

  kept = if listings.size > max_shifts { 1 } else { starts.size }
  aside = starts.split_off(kept)
  var done = 0
  for at, start in take aside {
    invariant 0 <= done <= listings.size and rise_from_bottom(starts)
    invariant if kept + at < (old starts).size {
      starts[starts.size - 1].edge.precedes((old starts)[kept + at].edge)
        and every listing in listings[..done] {
          listing.range.end.precedes((old starts)[kept + at].edge)
        }
    }

    invariant every edge: Edge<K> {
      if kept + at == (old starts).size or edge.precedes((old starts)[kept + at].edge) {
        is_assigned(
          address_from(starts, edge),
          edge,
          listings[..done],
          address_from(old starts, edge),
        )
      }
    }

    while done < listings.size and listings[done].range.end.precedes(start.edge) {
      invariant 0 <= done <= listings.size and rise_from_bottom(starts)
      invariant starts[starts.size - 1].edge.precedes(start.edge)
      invariant every listing in listings[..done] { listing.range.end.precedes(start.edge) }
      invariant every edge: Edge<K> {
        if edge.precedes(start.edge) {
          is_assigned(
            address_from(starts, edge),
            edge,
            listings[..done],
            address_from(old starts, edge),
          )
        }
      }

      assign(edit starts, listings[done])
      done += 1
    }

    add_start(edit starts, start)
  }

  for at in done..listings.size { assign(edit starts, listings[at]) }
}

// Adds a start above all the others.
fn add_start<K: Key + Ordered + Copy + Owned>(edit starts: Starts<K>, take start: Start<K>) {
  proved require rise_from_bottom(starts)
  proved require starts[starts.size - 1].edge.precedes(start.edge) and start.edge is not :top
  claim rise_from_bottom(starts)
  claim every edge: Edge<K> {
    address_from(starts, edge)
      == if edge.precedes((old start).edge) {
        address_from(old starts, edge)
      } else {
        (old start).address
      }
  }

  starts.push(start)
}

// Gives a range to a shard, and leaves every other key where it was.
fn assign<K: Key + Ordered + Copy + Owned>(edit starts: Starts<K>, listing: Listing<K>) {
  proved require rise_from_bottom(starts)
  claim rise_from_bottom(starts)
  claim every edge: Edge<K> {
    address_from(starts, edge)
      == if listing.range.has_start(edge) {
        listing.address()
      } else {
        address_from(old starts, edge)
      }
  }

  claim starts[starts.size - 1].edge == (old starts)[(old starts).size - 1].edge
    or not listing.range.end.precedes(starts[starts.size - 1].edge)

  range = listing.range
  if not range.start.precedes(range.end) { return }

  to = 1 + starts[1..].partition_point(start => not range.end.precedes(start.edge))
  from = starts[..to].partition_point(start => start.edge.precedes(range.start))
  prove every at, start in starts { start.edge.precedes(range.start) == (at < from) }
  prove every at, start in starts { range.end.precedes(start.edge) == (at >= to) }
  var fresh: List<Start<K>> = [Start { edge: range.start, address: listing.address() }]
  if range.end is not :top {
    fresh.push(Start { edge: range.end, address: starts[to - 1].address })
  }

  starts.replace_range(from, to, fresh)
}
