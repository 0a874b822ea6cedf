// A caller's copy of which shard owns which keys, and the messages that keep it up to date.

import sorted { SortedMap, has_entry }
import ./keyspace { Edge, KeyRange }

// A map's identity, which its owner gives it. A rebuilt map has a higher one.
pub type Generation = Int where it >= 1

// A map's shards are numbered from 1 in the order that they're made. An id always means one range
// on one worker, since a split, a merge or a move takes new ids, and none is ever used again.
pub type ShardId = Int

// The number that the map's owner gives to something that holds shards.
pub type Worker = Int where it >= 1

// A directory's version is the number of the newest shard that it knows of. So what it lacks is
// just the shards with higher numbers. Ids and versions mean nothing in another generation.
pub type Version = Int

// The generation and the version of a directory that knows nothing yet, and the shard that it
// names.
internal const blank = 0

// Where a request goes. A shard has no worker until the map has some.
pub data Address { shard: ShardId, worker: Worker? }

// What a caller sends with a request: where its directory says to go, and how old that advice is.
pub data Route { generation: Int, version: Version, shard: ShardId, worker: Worker? = none }

pub spec fn Route.address(self) -> Address { Address { shard: @shard, worker: @worker } }

pub data Listing<K: Key + Ordered + Copy + Owned> {
  id: ShardId,
  range: KeyRange<K>,
  worker: Worker? = none,
}

internal fn Listing.address(self) -> Address { Address { shard: @id, worker: @worker } }

// The shards of `version` that are newer than `since`, in key order. If `since` is 0, that's all.
pub data Correction<K: Key + Ordered + Copy + Owned> {
  generation: Generation,
  since: Version,
  version: Version,
  shards: List<Listing<K>>,
}

// Whether it lists every shard, or carries on from the directory that made the route.
pub spec fn Correction.builds_on(self, route: Route) -> Bool {
  @since == blank or (@generation == route.generation and @since == route.version)
}

// The map's reply to a request. `done` has the answer, and a correction if the route is outdated,
// even by this very request. `refused` means that it went to the wrong shard or the wrong
// generation, and changed nothing.
pub type Reply<K: Key + Ordered + Copy + Owned, T: Owned> =
  | done(T, Correction<K>?)
  | refused(Correction<K>)

// Every try was refused, so the request wasn't carried out.
pub data StillRefused { tries: Int }

pub StillRefused is Shown {
  fn text(self) -> Text {
    "the request was refused {@tries} times, which is its max_tries"
  }
}

// An edge beside a key, in a form that sorts: the key, and whether the edge is after it.
type Cut<K: Key + Ordered + Copy + Owned> = (K, Bool)

fn edge_of<K: Key + Ordered + Copy + Owned>(cut: Cut<K>) -> Edge<K> {
  if cut.1 { :after(cut.0) } else { :before(cut.0) }
}

fn cut_of<K: Key + Ordered + Copy + Owned>(edge: Edge<K>) -> Cut<K>? {
  match edge {
    :before(key) => (key, false)
    :after(key) => (key, true)
    :bottom | :top => none
  }
}

// A shard runs from its start to the next one's, so there can be no gap or overlap. With a list,
// every caller would have to shift the starts above each split or merge.
type Starts<K: Key + Ordered + Copy + Owned> { lowest: Address, others: SortedMap<Cut<K>, Address> }
  claim @others.is_valid()

pub type Directory<K: Key + Ordered + Copy + Owned> {
  pub readonly generation: Int,
  pub readonly version: Version,
  starts: Starts<K>,
}
  // Nothing sets a directory back. `send` and `send_scan` change it only through `receive`, and a
  // claim on them would stop the prover from ruling out the guards in the requests that they're
  // given.
  claim every method except [send, send_scan] { @has_reached(old @generation, old @version) }

// Whether it's at this version of this generation, or anywhere later.
pub spec fn Directory.has_reached(self, generation: Int, version: Version) -> Bool {
  @generation > generation or (@generation == generation and @version >= version)
}

// Whether this is the last start that the edge doesn't precede.
spec fn Starts.is_last_up_to(self, cut: Cut<K>, edge: Edge<K>) -> Bool {
  not edge.precedes(edge_of(cut))
    and every start in @others.entries() { start.key <= cut or edge.precedes(edge_of(start.key)) }
}

fn Starts.address_from(self, edge: Edge<K>) -> Address {
  claim never panics
  claim terminates
  claim (result == @lowest
      and every start in @others.entries() { edge.precedes(edge_of(start.key)) })
    or any start in @others.entries() { @is_last_up_to(start.key, edge) and result == start.value }

  if edge is :bottom { return @lowest }

  reached = if cut_of(edge) is some(cut) { @others.iter().at_most(cut) } else { @others.iter() }
  reached.descending().next()?.value else @lowest
}

// Returns the shard and the worker that this copy names for a scan from this edge.
pub spec fn Directory.address_from(self, edge: Edge<K>) -> Address { @starts.address_from(edge) }

// Returns a directory that knows nothing. The reply to its first request fills it in.
pub fn Directory.new() -> Directory<K> {
  starts = Starts<K> { lowest: Address { shard: blank, worker: none }, others: SortedMap.new() }
  Directory { generation: blank, version: blank, starts }
}

pub fn Directory.route(self, key: K) -> Route {
  claim result.generation == @generation and result.version == @version
  claim result.address() == @address_from(:before(key))

  @route_to(@starts.address_from(:before(key)))
}

// Returns the route for a scan, which goes to the shard where its range starts.
pub fn Directory.route_scan(self, range: KeyRange<K>) -> Route {
  claim result.generation == @generation and result.version == @version
  claim result.address() == @address_from(range.start)

  @route_to(@starts.address_from(range.start))
}

fn Directory.route_to(self, address: Address) -> Route {
  Route { generation: @generation, version: @version, shard: address.shard, worker: address.worker }
}

// Returns the shards that this copy knows of, in key order.
pub fn Directory.shards(self) -> List<Listing<K>> {
  var shards: List<Listing<K>> = [listing_from(Edge<K>.bottom, @starts.lowest)]
  for start in @starts.others.iter() {
    shards[shards.size - 1].range.end = edge_of(start.key)
    shards.push(listing_from(edge_of(start.key), start.value))
  }

  shards
}

fn listing_from<K: Key + Ordered + Copy + Owned>(
  take start: Edge<K>,
  address: Address,
) -> Listing<K> {
  Listing { id: address.shard, range: KeyRange { start, end: :top }, worker: address.worker }
}

// Brings the directory up to the correction's generation and version. It returns false, and changes
// nothing, if the correction is older than this copy, or builds on a version that this copy hasn't
// reached. So only a correction that lists every shard moves it to a later generation.
pub fn Directory.apply(edit self, correction: Correction<K>) -> ignorable Bool {
  claim result
    == if correction.generation == old @generation {
      old @version <= correction.version
        and (correction.since == blank or correction.since <= old @version)
    } else {
      correction.generation > old @generation and correction.since == blank
    }

  claim if result {
    @generation == correction.generation and @version == correction.version
  } else {
    identical(self, old self)
  }

  claim every edge: Edge<K> {
    if result and any listing in correction.shards { listing.range.has_start(edge) } {
      any listing in correction.shards {
        listing.range.has_start(edge) and @address_from(edge) == listing.address()
      }
    } else {
      correction.since == blank or @address_from(edge) == (old self).address_from(edge)
    }
  }

  if (correction.generation, correction.version) < (@generation, @version) { return false }

  if correction.since == blank {
    self = Directory.new()
  } else if correction.generation != @generation or correction.since > @version {
    return false
  }

  @starts.assign_all(correction.shards)
  @generation = correction.generation
  @version = correction.version
  true
}

// Makes a request about a key, and returns its answer. It applies each correction, and tries again
// after a refusal. A second refusal means that the key's shard changed again in the meantime, or
// that the map is older than this copy, and so will refuse every try.
pub fn Directory.send<K: Key + Ordered + Copy + Owned, T: Owned, E>(
  edit self,
  key: K,
  request: fn(Route) -> Reply<K, T> fails E,
  max_tries: Size = 100,
) -> T fails E | StillRefused {
  for _ in 0..max_tries {
    if @receive(request(@route(key))) is some(answer) { return answer }
  }

  fail StillRefused { tries: max_tries }
}

// The same as `send`, for one page of a scan.
pub fn Directory.send_scan<K: Key + Ordered + Copy + Owned, T: Owned, E>(
  edit self,
  range: KeyRange<K>,
  request: fn(Route) -> Reply<K, T> fails E,
  max_tries: Size = 100,
) -> T fails E | StillRefused {
  for _ in 0..max_tries {
    if @receive(request(@route_scan(range))) is some(answer) { return answer }
  }

  fail StillRefused { tries: max_tries }
}

// Applies the reply's correction. Returns its answer, or none if the request was refused.
fn Directory.receive<K: Key + Ordered + Copy + Owned, T: Owned>(
  edit self,
  take reply: Reply<K, T>,
) -> T? {
  match take reply {
    :done(answer, correction) => {
      if correction is some(news) { @apply(news) }
      some(answer)
    }
    :refused(correction) => {
      @apply(correction)
      none
    }
  }
}

// Whether the address is that of a listing that has the edge, or is the earlier one if none has it.
spec fn is_assigned<K: Key + Ordered + Copy + Owned>(
  address: Address,
  edge: Edge<K>,
  listings: [Listing<K>],
  earlier: Address,
) -> Bool {
  (any listing in listings {
    listing.range.has_start(edge) and address == listing.address()
  }) or (address == earlier and every listing in listings { not listing.range.has_start(edge) })
}

fn Starts.assign_all(edit self, listings: [Listing<K>]) {
  claim every edge: Edge<K> {
    is_assigned(@address_from(edge), edge, listings, (old self).address_from(edge))
  }

  for listing in listings { @assign(listing.range, listing.address()) }
}

// Gives a range to a shard, and leaves every other key where it was.
fn Starts.assign(edit self, range: KeyRange<K>, address: Address) {
  claim every edge: Edge<K> {
    @address_from(edge)
      == if range.has_start(edge) { address } else { (old self).address_from(edge) }
  }

  if not range.start.precedes(range.end) { return }

  @cut_at(range.end)
  spec divided = self
  @clear(range)
  if cut_of(range.start) is some(cut) { _ = @others.put(cut, address) } else { @lowest = address }

  // The range now has a start at each end and none inside, and the other starts are as they were.
  prove every start in @others.entries() {
    if edge_of(start.key) == range.start {
      start.value == address
    } else {
      has_entry(divided.others.entries(), start) and not range.is_cut_by(edge_of(start.key))
    }
  }

  prove every start in divided.others.entries() {
    range.has_start(edge_of(start.key)) or has_entry(@others.entries(), start)
  }

  prove range.start is :bottom
    or any start in @others.entries() { edge_of(start.key) == range.start }
  prove range.end is :top or any start in @others.entries() { edge_of(start.key) == range.end }
  prove every edge: Edge<K> {
    if range.has_start(edge) { @address_from(edge) == address }
  }

  prove every edge: Edge<K> {
    if edge.precedes(range.start) { @address_from(edge) == divided.address_from(edge) }
  }

  prove every edge: Edge<K> {
    if range.end is not :top and not edge.precedes(range.end) {
      @address_from(edge) == divided.address_from(edge)
    }
  }
}

// Has a shard start at the edge, without changing any key's address.
fn Starts.cut_at(edit self, at: Edge<K>) {
  claim cut_of(at) is none or any start in @others.entries() { edge_of(start.key) == at }
  claim every edge: Edge<K> { @address_from(edge) == (old self).address_from(edge) }

  cut = cut_of(at) else return
  _ = @others.put(cut, @address_from(at))
  prove every start in (old self).others.entries() { has_entry(@others.entries(), start) }
  prove every start in @others.entries() {
    has_entry((old self).others.entries(), start)
      or (edge_of(start.key) == at and start.value == (old self).address_from(at))
  }
}

// Removes the starts that cut the range.
fn Starts.clear(edit self, range: KeyRange<K>) {
  claim every start in @others.entries() {
    has_entry((old self).others.entries(), start) and not range.is_cut_by(edge_of(start.key))
  }

  claim every start in (old self).others.entries() {
    range.is_cut_by(edge_of(start.key)) or has_entry(@others.entries(), start)
  }

  while @first_inside(range) is some(cut) {
    invariant @others.is_valid()
    decreases @others.size

    _ = @others.remove(cut)
  }
}

fn Starts.first_inside(self, range: KeyRange<K>) -> Cut<K>? {
  claim if result is some(cut) {
    @others.has(cut) and range.is_cut_by(edge_of(cut))
  } else {
    every start in @others.entries() { not range.is_cut_by(edge_of(start.key)) }
  }

  var above = if cut_of(range.start) is some(cut) {
    @others.iter().greater_than(cut)
  } else {
    @others.iter()
  }

  first = try above.next()
  if range.is_cut_by(edge_of(first.key)) { first.key } else { none }
}
