// An ordered map that's divided into key ranges, called shards, which split and merge by weight and
// traffic. Each caller keeps a Directory of the shards, and replies correct it when it's outdated.
// The map's owner can fix boundaries, and have the shards placed on workers and evened out.
//
//     limits = Limits { weight: Bounds { lower: 250, upper: 1000 } }
//     var map = ShardMap<Text, Int>.new(limits, generation: Clock.now().ms())
//     var directory = Directory<Text>.new()
//     _ = directory.send("heron", route => map.put(route, "heron", 7, weight: 40))
//     count = directory.send("heron", route => map.get(route, "heron"))

pub module

import ./contents
import ./directory
import ./entries { weight_of }
import ./groups
import ./handovers { Snapshot, are_tidy, tell_of }
import ./keyspace
import ./layout {
  Layout, are_in_order, follow_on, have_only_moved, have_true_loads, never_overlap, true_loads_fit,
}
import ./limits
import ./pages { read_page }
import ./workers { are_listed_in, loads_of }

pub type Stored<V> = entries.Stored<V>

pub type Contents<K, V> = contents.Contents<K, V>

pub type Edge<K: Key + Ordered + Copy + Owned> = keyspace.Edge<K>
pub type KeyRange<K: Key + Ordered + Copy + Owned> = keyspace.KeyRange<K>
pub type Amount = limits.Amount
pub type Bounds = limits.Bounds
pub type Limits = limits.Limits
pub type Load = limits.Load
pub type Measure = limits.Measure
pub type Address = directory.Address
pub type Correction<K: Key + Ordered + Copy + Owned> = directory.Correction<K>
pub type Directory<K: Key + Ordered + Copy + Owned> = directory.Directory<K>
pub type Generation = directory.Generation
pub type Listing<K: Key + Ordered + Copy + Owned> = directory.Listing<K>
pub type Reply<K: Key + Ordered + Copy + Owned, T: Owned> = directory.Reply<K, T>
pub type Route = directory.Route
pub type ShardId = directory.ShardId
pub type StillRefused = directory.StillRefused
pub type Version = directory.Version
pub type Worker = directory.Worker
pub type Shard<K: Key + Ordered + Copy + Owned> = layout.Shard<K>
pub type Entry<K: Key + Ordered + Copy + Owned, V: Copy + Owned> = pages.Entry<K, V>
pub type Page<K: Key + Ordered + Copy + Owned, V: Copy + Owned> = pages.Page<K, V>
pub type PageSize = pages.PageSize
pub type TooHeavy = contents.TooHeavy
pub type SeparatesGroup = groups.SeparatesGroup
pub type Handover<K: Key + Ordered + Copy + Owned> = handovers.Handover<K>
pub type WorkerError = workers.WorkerError
pub type WorkerLoad = workers.WorkerLoad

// It's a plain value with no clock or lock of its own. For tasks to share one, put it behind a
// port.
pub type ShardMap<K: Key + Ordered + Copy + Owned, V: Copy + Owned> {
  contents: Contents<K, V>,
  layout: Layout<K>,
  collected: Snapshot<K>,
}
  // Each shard's load, which decides its splits and merges, is what its keys really hold and get.
  claim have_true_loads(@layout.shards, @contents)

  // Handovers are reckoned from the last collection. Nothing else adds to what's kept for them.
  claim @collected.leads_to(@layout)
  claim every pub method except [collect_handovers] { identical(@collected, old @collected) }

  // A map keeps the generation that it was given.
  claim every pub method { @generation() == (old self).generation() }

  // An id never comes to stand for another range, or another worker.
  claim every pub method {
    follow_on(@shards(), @version(), (old self).shards(), (old self).version())
  }

  // Only a shard that's over an upper limit or quiet is replaced, unless a new group spans it or
  // the owner cuts or moves it.
  claim every pub method except [
    keep_together,
    fix_boundary,
    add_worker,
    remove_worker,
    move_shard,
    balance,
  ] {
    @layout.rules.keep_steady_shards(@shards(), (old self).shards(), @contents)
  }

  // Splitting and merging never touch an entry, and never forget a group.
  claim every pub method except [put, remove] {
    identical(@contents.stored, (old self).contents.stored)
  }

  claim every pub method except [keep_together, release] {
    identical(@layout.rules.groups, (old self).layout.rules.groups)
  }

  // A boundary stays fixed until the owner unfixes it, or declares a group across it.
  claim every pub method except [fix_boundary, unfix_boundary, keep_together] {
    identical(@layout.rules.fixed, (old self).layout.rules.fixed)
  }

  // Only requests are traffic, and only the end of a period forgets them.
  claim every pub method except [put, get, remove, scan, end_period] { @has_counted([], old self) }

  // Only the owner adds and removes workers.
  claim every pub method except [add_worker, remove_worker] {
    identical(@layout.rules.workers, (old self).layout.rules.workers)
  }

  // The shards are judged by the limits that the user last gave.
  claim every pub method except [set_limits] { @limits() == (old self).limits() }

// The value and the weight that a key has, if any.
pub spec fn ShardMap.stored_at(self, key: K) -> (V, Int)? { @contents.at(key) }

// The sum of every entry's weight.
pub spec fn ShardMap.total_weight(self) -> Int { @contents.total_weight() }

// The requests that a range's keys have had in this period, and in the one before.
pub spec fn ShardMap.traffic_in(self, range: KeyRange<K>) -> Int { @contents.traffic_in(range) }

pub spec fn ShardMap.last_traffic_in(self, range: KeyRange<K>) -> Int {
  @contents.last_traffic_in(range)
}

// Whether the traffic is the earlier map's, plus a request for each key if traffic is limited.
pub spec fn ShardMap.has_counted(self, keys: [K], earlier: ShardMap<K, V>) -> Bool {
  every range: KeyRange<K> {
    @last_traffic_in(range) == earlier.last_traffic_in(range)
      and @traffic_in(range) - earlier.traffic_in(range)
        == if @limits().traffic is none { 0 } else { keys.count(key => range.has(key)) }
  }
}

// Whether a group is declared, by its first and last keys.
pub spec fn ShardMap.has_group(self, group: (K, K)) -> Bool { @layout.rules.groups.has(group) }

pub spec fn ShardMap.is_fixed(self, key: K) -> Bool { @layout.rules.fixed.has(key) }

pub spec fn ShardMap.has_worker(self, worker: Worker) -> Bool { @layout.rules.workers.has(worker) }

// Whether the key had this worker at the last collection of handovers.
pub spec fn ShardMap.was_on(self, key: K, worker: Worker?) -> Bool {
  @collected.has_on(key, worker)
}

// Returns the shard in which a scan from this edge begins.
pub spec fn ShardMap.shard_from(self, start: Edge<K>) -> Shard<K> {
  claim result.range.has_start(start)

  @layout.shards[@layout.find_from(start)]
}

// Whether a route is from this map's generation, and names this shard of it and its worker.
pub spec fn ShardMap.leads_to(self, route: Route, shard: Shard<K>) -> Bool {
  route.generation == @generation() and route.shard == shard.id and route.worker == shard.worker
}

// Whether a reply has a correction up to the map's version, unless the route was current and right.
pub spec fn ShardMap.corrects<K: Key + Ordered + Copy + Owned, V: Copy + Owned, T: Owned>(
  self,
  reply: Reply<K, T>,
  route: Route,
) -> Bool {
  match reply {
    :done(_, none) => route.generation == @generation() and route.version == @version()
    :done(_, some(correction)) | :refused(correction) =>
      @layout.is_described_by(correction) and correction.builds_on(route)
  }
}

// Whether a refusal's correction reaches back far enough to list the shard that was wanted.
pub spec fn ShardMap.points_to<K: Key + Ordered + Copy + Owned, V: Copy + Owned, T: Owned>(
  self,
  reply: Reply<K, T>,
  start: Edge<K>,
) -> Bool {
  if reply is :refused(correction) { correction.since < @shard_from(start).id } else { true }
}

// Whether a directory is from an earlier generation, as a blank one is, or is right about each
// shard that's no newer than it is. No correction from this map or an earlier generation ends that.
pub spec fn ShardMap.is_followed_by(self, caller: Directory<K>) -> Bool {
  if caller.generation != @generation() { return caller.generation < @generation() }

  caller.version <= @version() and every shard in @shards() {
    every edge: Edge<K> {
      if shard.id <= caller.version and shard.range.has_start(edge) {
        caller.address_from(edge) == shard.address()
      }
    }
  }
}

// Returns an empty map, with one shard for all keys. Give a rebuilt map a higher generation than
// the one before it, such as a count of restarts or the time, since that's all that tells them
// apart.
pub fn ShardMap.new(limits: Limits, generation: Generation) -> ShardMap<K, V> {
  claim result.limits() == limits and result.generation() == generation
  claim every key: K { result.stored_at(key) is none }
  claim every group: (K, K) { not result.has_group(group) }
  claim every key: K { not result.is_fixed(key) }
  claim every worker: Worker { not result.has_worker(worker) }
  claim every key: K { result.was_on(key, none) }

  layout = Layout<K>.new(limits, generation)
  ShardMap { contents: Contents.new(), collected: Snapshot.of(layout), layout }
}

// Requests. Each is carried out only if its route is from this generation, and names the shard that
// owns its key and that shard's worker.

// Stores a value, and answers with the one that it replaces.
pub fn ShardMap.put(
  edit self,
  route: Route,
  key: K,
  take value: V,
  weight: Amount = 1,
) -> Reply<K, V?> fails TooHeavy {
  spec is_owner = (old self).leads_to(route, (old self).shard_of(key))
  spec new_total = (old self).total_weight() - ((old self).stored_at(key)?.1 else 0) + weight

  claim fails == (is_owner and new_total > Int.max_value())
  claim if succeeds { (result is :done(_, _)) == is_owner }
  claim if succeeds and result is :done(answer, _) {
    identical(answer, (old self).stored_at(key)?.0)
      and identical(@stored_at(key), some((old value, weight)))
      and @total_weight() == new_total
      and @has_counted([key], old self)
  } else {
    identical(self, old self)
  }

  claim every other: K {
    other == key or identical(@stored_at(other), (old self).stored_at(other))
  }

  claim if succeeds {
    @corrects(result, route) and @points_to(result, :before(key))
  }

  at = @layout.find(key)
  if @layout.redirection(route, at) is some(correction) { return :refused(correction) }

  replaced = @contents.put(key, value, weight)
  record_request(edit @layout, edit @contents, at, key, weight - weight_of(replaced))
  :done(replaced?.value, @correction_since(route.generation, route.version))
}

// Answers with a copy of the key's value.
pub fn ShardMap.get(edit self, route: Route, key: K) -> Reply<K, V?> {
  claim (result is :done(_, _)) == (old self).leads_to(route, (old self).shard_of(key))
  claim if result is :done(value, _) {
    identical(value, (old self).stored_at(key)?.0)
  } else {
    identical(self, old self)
  }

  claim if result is :done(_, _) { @has_counted([key], old self) }
  claim @corrects(result, route) and @points_to(result, :before(key))

  at = @layout.find(key)
  if @layout.redirection(route, at) is some(correction) { return :refused(correction) }

  record_request(edit @layout, edit @contents, at, key, 0)
  :done(@contents.stored.items.get(key)?.value, @correction_since(route.generation, route.version))
}

// Removes an entry, and answers with its value.
pub fn ShardMap.remove(edit self, route: Route, key: K) -> Reply<K, V?> {
  claim (result is :done(_, _)) == (old self).leads_to(route, (old self).shard_of(key))
  claim if result is :done(answer, _) {
    identical(answer, (old self).stored_at(key)?.0) and @stored_at(key) is none
  } else {
    identical(self, old self)
  }

  claim every other: K {
    other == key or identical(@stored_at(other), (old self).stored_at(other))
  }

  claim if result is :done(_, _) { @has_counted([key], old self) }
  claim @corrects(result, route) and @points_to(result, :before(key))

  at = @layout.find(key)
  if @layout.redirection(route, at) is some(correction) { return :refused(correction) }

  removed = @contents.remove(key)
  record_request(edit @layout, edit @contents, at, key, -weight_of(removed))
  :done(removed?.value, @correction_since(route.generation, route.version))
}

// Answers with the first entries of a range, from the shard where it starts. A page stops at the
// end of that shard, so it may be short or empty while there's more to come.
pub fn ShardMap.scan(
  edit self,
  route: Route,
  range: KeyRange<K>,
  max_entries: PageSize,
) -> Reply<K, Page<K, V>> {
  spec owner = (old self).shard_from(range.start)

  claim (result is :done(_, _)) == (old self).leads_to(route, owner)
  claim if result is :done(page, _) {
    page.begins(range, old @contents) and page.stops_at(max_entries, owner.range.end)
  } else {
    identical(self, old self)
  }

  claim if result is :done(page, _) { @has_counted(page.entries.map(entry => entry.key), old self) }
  claim @corrects(result, route) and @points_to(result, range.start)

  at = @layout.find_from(range.start)
  if @layout.redirection(route, at) is some(correction) { return :refused(correction) }

  page = read_page(@contents, range, @layout.shards[at].range.end, max_entries)
  if @layout.rules.limits.traffic is not none {
    proof are_in_order(@layout.shards)
    for done, entry in page.entries {
      invariant every i, shard in @layout.shards {
        @contents.traffic_in(shard.range) == shard.load.traffic + (if i == at { done } else { 0 })
      }

      invariant every part: KeyRange<K> {
        @contents.traffic_in(part) - (old self).traffic_in(part)
          == page.entries[..done].count(counted => part.has(counted.key))
      }

      @contents.count_request(entry.key)
    }

    proof @contents.load_fits(@layout.shards[at].range)  // So the sum can't overflow.
    load = @layout.shards[at].load.plus(Load { traffic: page.entries.size })
    @layout.set_load(at, load, @contents)
  }

  :done(page, @correction_since(route.generation, route.version))
}

// Adds a request, and the weight that it gained or lost, to the load of the shard at this position.
fn record_request<K: Key + Ordered + Copy + Owned, V: Copy + Owned>(
  edit layout: Layout<K>,
  edit contents: Contents<K, V>,
  at: Size,
  key: K,
  weight_change: Int,
) {
  require at < layout.shards.size
  proved require every i, shard in layout.shards {
    shard.range.has(key) == (i == at)
      and contents.weight_in(shard.range)
        == shard.load.weight + (if i == at { weight_change } else { 0 })
      and contents.traffic_in(shard.range) == shard.load.traffic
      and contents.last_traffic_in(shard.range) == shard.load.last_traffic
  }

  claim have_true_loads(layout.shards, contents)

  var load = copy layout.shards[at].load
  load.weight += weight_change
  if layout.rules.limits.traffic is not none {
    contents.count_request(key)
    proof contents.load_fits(layout.shards[at].range)
    load.traffic += 1
  }

  layout.set_load(at, load, contents)
}

// For the map's owner. These need no route, and aren't counted as traffic.

// Starts a new period of traffic, and merges the shards that have gone quiet. If there are limits
// on traffic, call this at a steady pace, since requests add up until you do.
pub fn ShardMap.end_period(edit self) {
  claim every range: KeyRange<K> {
    @traffic_in(range) == 0 and @last_traffic_in(range) == (old self).traffic_in(range)
  }

  @contents.end_period()
  @layout.end_period(@contents)
}

// Declares two keys inseparable, along with every key between them, whether or not they have
// entries. If they're in several shards, those are redrawn at once. Declaring a group twice changes
// nothing. Any fixed boundaries that would separate it are unfixed, and it returns their keys in
// order.
pub fn ShardMap.keep_together(edit self, one: K, other: K) -> ignorable List<K> {
  claim every group: (K, K) {
    @has_group(group) == ((old self).has_group(group) or group == in_order(one, other))
  }

  claim every key: K {
    result.has(key) == ((old self).is_fixed(key) and (one < key <= other or other < key <= one))
  }

  claim every key: K {
    @is_fixed(key) == ((old self).is_fixed(key) and not result.has(key))
  }

  (first, last) = in_order(one, other)
  @layout.keep_together(first, last, @contents)
}

// Undoes `keep_together` of the same two keys. Returns false if there's no such group.
pub fn ShardMap.release(edit self, one: K, other: K) -> Bool {
  claim result == (old self).has_group(in_order(one, other))
  claim every group: (K, K) {
    @has_group(group) == ((old self).has_group(group) and group != in_order(one, other))
  }

  (first, last) = in_order(one, other)
  @layout.release(first, last, @contents)
}

fn in_order<K: Key + Ordered + Copy + Owned>(one: K, other: K) -> (K, K) {
  claim result.0 <= result.1 and (result == (one, other) or result == (other, one))

  if one <= other { (one, other) } else { (other, one) }
}

// Has a shard begin at the key, whether or not it has an entry, and stops merges across that
// boundary. It fails, and changes nothing, if that would separate a group.
pub fn ShardMap.fix_boundary(edit self, key: K) fails SeparatesGroup {
  claim fails == any group: (K, K) { (old self).has_group(group) and group.0 < key <= group.1 }
  claim if fails or (old self).is_fixed(key) { identical(self, old self) }
  claim if succeeds {
    every other: K {
      @is_fixed(other) == ((old self).is_fixed(other) or other == key)
    }
  }

  claim if (old self).shard_of(key).range.start == :before(key) {
    @shards() == (old self).shards() and @version() == (old self).version()
  }

  // No other shard is replaced if it's within the upper limits and isn't quiet.
  claim every shard in (old self).shards() {
    if @layout.rules.find_steady(shard.load) and not shard.range.has(key) { @shards().has(shard) }
  }

  @layout.fix_boundary(key, @contents)
}

// Makes a fixed boundary an ordinary one, so its two shards merge if they're due to. Returns false
// if it wasn't fixed.
pub fn ShardMap.unfix_boundary(edit self, key: K) -> Bool {
  claim result == (old self).is_fixed(key)
  claim result or identical(self, old self)
  claim every other: K {
    @is_fixed(other) == ((old self).is_fixed(other) and other != key)
  }

  @layout.unfix_boundary(key, @contents)
}

// Changes the limits, and splits and merges to suit them.
pub fn ShardMap.set_limits(edit self, limits: Limits) {
  claim @limits() == limits

  @layout.set_limits(limits, @contents)
}

// Adds a worker. The first one takes every shard, and a later one starts with none.
pub fn ShardMap.add_worker(edit self, worker: Worker) fails WorkerError {
  spec is_first = (old self).layout.rules.workers.is_empty()

  claim fails == (old self).has_worker(worker)
  claim if fails { identical(self, old self) }
  claim every other: Worker {
    @has_worker(other) == ((old self).has_worker(other) or other == worker)
  }

  claim have_only_moved(@shards(), (old self).shards())
  claim if is_first {
    every shard in @shards() { shard.worker == worker }
  } else {
    @shards() == (old self).shards()
  }

  @layout.add_worker(worker)
}

// Removes a worker, unless it's the last. Its shards are dealt out, heaviest first, each to the
// worker that then has the least weight.
pub fn ShardMap.remove_worker(edit self, worker: Worker) fails WorkerError {
  claim succeeds
    == ((old self).has_worker(worker)
      and any other: Worker { other != worker and (old self).has_worker(other) })
  claim if fails {
    identical(self, old self)
  } else {
    every other: Worker {
      @has_worker(other) == ((old self).has_worker(other) and other != worker)
    }
  }

  claim have_only_moved(@shards(), (old self).shards())
  claim every at, shard in (old self).shards() {
    shard.worker == worker or @shards().get(at) == shard
  }

  proof true_loads_fit(@layout.shards, @contents)
  @layout.remove_worker(worker)
}

// Moves the shard that owns the key to a worker, unless it's there already.
pub fn ShardMap.move_shard(edit self, key: K, worker: Worker) fails WorkerError {
  claim succeeds == (old self).has_worker(worker)
  claim if succeeds { @shard_of(key).worker == worker }
  claim if fails or (old self).shard_of(key).worker == worker { identical(self, old self) }
  claim have_only_moved(@shards(), (old self).shards())
  claim every at, shard in (old self).shards() {
    shard.range.has(key) or @shards().get(at) == shard
  }

  @layout.move_shard(key, worker)
}

// Evens out the workers' weight, or their traffic in this period and the last together. Returns the
// number of moves that it made, each of which takes a shard to the least loaded worker.
pub fn ShardMap.balance(edit self, max_moves: Amount, measure: Measure) -> ignorable Amount {
  // Each move takes one new id.
  claim result <= max_moves and @version() == (old self).version() + result
  claim have_only_moved(@shards(), (old self).shards())

  proof true_loads_fit(@layout.shards, @contents)
  @layout.balance(max_moves, measure)
}

// Returns each range whose worker differs from what it was at the last collection, or else when the
// map was made. They're in key order, and those that touch and have the same workers are joined.
pub fn ShardMap.collect_handovers(edit self) -> List<Handover<K>> {
  claim are_tidy(result) and identical(@layout, old @layout)
  claim every key: K { @was_on(key, @shard_of(key).worker) }
  claim every key: K {
    every from: Worker? {
      if (old self).was_on(key, from) { tell_of(result, key, from, @shard_of(key).worker) }
    }
  }

  @collected.advance(@layout)
}

// Returns the workers in number order, each with its count of shards and their total load.
pub fn ShardMap.workers(self) -> List<WorkerLoad> {
  claim are_listed_in(@layout.rules.workers, result)
  claim every total in result { total.sums_up(@shards()) }

  proof true_loads_fit(@layout.shards, @contents)
  loads_of(@layout.rules.workers, @layout.shards)
}

pub fn ShardMap.limits(self) -> Limits { @layout.rules.limits }

// Returns the groups that are declared, in key order.
pub fn ShardMap.groups(self) -> List<KeyRange<K>> { @layout.rules.groups.ranges() }

// Returns the keys of the fixed boundaries, in key order.
pub fn ShardMap.fixed_boundaries(self) -> List<K> {
  claim every key: K { result.has(key) == @is_fixed(key) }
  claim every at in 1..result.size { result[at - 1] < result[at] }

  @layout.rules.fixed.keys().sorted()
}

pub fn ShardMap.size(self) -> Int { @contents.stored.items.size }

pub fn ShardMap.weight(self) -> Amount {
  claim result == @total_weight()

  @contents.stored.weight()
}

pub fn ShardMap.generation(self) -> Generation { @layout.generation }

pub fn ShardMap.version(self) -> Version { @layout.version }

// Returns the shards in key order.
pub fn ShardMap.shards(self) -> [Shard<K>] { @layout.shards }

pub fn ShardMap.shard_of(self, key: K) -> read Shard<K> { @layout.shards[@layout.find(key)] }

// Returns the key's value without making a request.
pub fn ShardMap.peek(self, key: K) -> read V? {
  claim identical(result, @stored_at(key)?.0)

  (try @contents.stored.items.get(key)).value
}

// Calls visit with each key, value and weight in the range, in key order, until a call fails.
pub fn ShardMap.each_in<K: Key + Ordered + Copy + Owned, V: Copy + Owned, E>(
  self,
  range: KeyRange<K>,
  visit: fn(K, V, Amount) fails E,
) fails E {
  for found in @contents.stored_in(range) {
    visit(found.key, found.value.value, found.value.weight)
  }
}

// Returns what a directory of this generation and version lacks, or none if it's current. One of
// another generation lacks every shard.
pub fn ShardMap.correction_since(self, generation: Int, version: Version) -> Correction<K>? {
  spec asker = Route { generation, version, shard: directory.blank }

  claim @corrects(Reply<K, ()>.done((), result), asker)

  if generation != @layout.generation { return @layout.correction_since(directory.blank) }
  if version == @layout.version { none } else { @layout.correction_since(version) }
}

// Returns a current directory, for a caller to keep.
pub fn ShardMap.directory(self) -> Directory<K> {
  claim result.generation == @generation() and result.version == @version()
  claim @is_followed_by(result)
  claim every key: K { result.route(key).address() == @shard_of(key).address() }

  var current = Directory<K>.new()
  current.apply(@layout.correction_since(directory.blank))
  proof never_overlap(@layout.shards)
  prove every key: K { @shard_of(key).range.has_start(:before(key)) }
  current
}
