// The shards, and how they split, merge and move.

import ./contents { Contents }
import ./directory {
  Address, Correction, Generation, Listing, Route, ShardId, Version, Worker, blank,
}
import ./groups { Groups, SeparatesGroup }
import ./heirs { inherit }
import ./keyspace { Edge, KeyRange }
import ./limits { Amount, Limits, Load, Measure }
import ./moves { Move, deal_out, even_out }
import ./roster { Roster, is_among }
import ./workers { WorkerError, loads_of }

// One contiguous range of keys, the load on it, and its worker if the map has any.
pub data Shard<K: Key + Ordered + Copy + Owned> {
  id: ShardId,
  range: KeyRange<K>,
  load: Load,
  worker: Worker? = none,
}

pub spec fn Shard.address(self) -> Address { Address { shard: @id, worker: @worker } }

internal fn Shard.listing(self) -> Listing<K> {
  Listing { id: @id, range: @range, worker: @worker }
}

type Shards<K: Key + Ordered + Copy + Owned> = List<Shard<K>> where it.size > 0

pub type Layout<K: Key + Ordered + Copy + Owned> {
  pub readonly generation: Generation,
  pub readonly shards: Shards<K>,  // In key order.
  pub readonly version: Version,   // The newest shard's id.
  pub readonly rules: Rules<K>,
  roster: Roster<K>,
}
  // The shards cover the whole key space, with no gaps or overlaps.
  claim cover_all_keys(@shards)

  // No boundary separates a group, and no shard reaches across a fixed boundary.
  claim every shard in @shards { @rules.allow_edges_of(shard) }

  // Neither a merge nor anything else leaves a shard that qualifies for splitting.
  claim every shard in @shards { @rules.allow_load_of(shard) }

  // Quiet neighbors are never left apart, except by a fixed boundary.
  claim @rules.leave_no_merge_in(@shards)

  // Once there are workers, every shard is on one of them.
  claim every shard in @shards { @rules.allow_worker_of(shard) }

  // Corrections are made from the roster, which is never out of date.
  claim @roster.lists(@shards)

  // An id stands for one range on one worker, now and from now on.
  claim are_named_well(@shards, @version)
  claim every pub method { follow_on(@shards, @version, old @shards, old @version) }

// Each shard ends after it starts, and just where the next one starts.
pub spec fn are_linked<K: Key + Ordered + Copy + Owned>(shards: [Shard<K>]) -> Bool {
  (every shard in shards { shard.range.start.precedes(shard.range.end) })
    and every at in 1..shards.size { shards[at - 1].range.end == shards[at].range.start }
}

pub spec fn cover_all_keys<K: Key + Ordered + Copy + Owned>(shards: [Shard<K>]) -> Bool {
  are_linked(shards)
    and shards.size > 0
    and shards[0].range.start is :bottom
    and shards[shards.size - 1].range.end is :top
}

// Whether the range is between the first shard's start and the last one's end.
pub spec fn reach_over<K: Key + Ordered + Copy + Owned>(
  shards: [Shard<K>],
  range: KeyRange<K>,
) -> Bool {
  shards.size > 0
    and not range.start.precedes(shards[0].range.start)
    and not shards[shards.size - 1].range.end.precedes(range.end)
}

pub spec fn are_named_well<K: Key + Ordered + Copy + Owned>(
  shards: [Shard<K>],
  version: Version,
) -> Bool {
  every shard in shards {
    blank < shard.id <= version and every other in shards {
      if other.id == shard.id { other.range == shard.range }
    }
  }
}

// Whether each shard has a new id, or else has the id, the range and the worker of an earlier one.
pub spec fn follow_on<K: Key + Ordered + Copy + Owned>(
  shards: [Shard<K>],
  version: Version,
  earlier_shards: [Shard<K>],
  earlier_version: Version,
) -> Bool {
  version >= earlier_version and every shard in shards {
    shard.id > earlier_version or any earlier in earlier_shards {
      earlier.id == shard.id and earlier.range == shard.range and earlier.worker == shard.worker
    }
  }
}

pub spec fn have_true_loads<K: Key + Ordered + Copy + Owned, V: Copy + Owned>(
  shards: [Shard<K>],
  contents: Contents<K, V>,
) -> Bool {
  every shard in shards { contents.has_load(shard.range, shard.load) }
}

// Whether all of the loads can be added up without overflow.
pub spec fn loads_fit<K: Key + Ordered + Copy + Owned>(shards: [Shard<K>]) -> Bool {
  shards.sum(shard => shard.load.weight) <= Int.max_value()
    and shards.sum(shard => shard.load.traffic) <= Int.max_value()
    and shards.sum(shard => shard.load.last_traffic) <= Int.max_value()
}

// Whether the shards have the same ranges and loads as the earlier ones.
pub spec fn have_only_moved<K: Key + Ordered + Copy + Owned>(
  shards: [Shard<K>],
  earlier: [Shard<K>],
) -> Bool {
  shards.size == earlier.size and every at, shard in shards {
    shard.range == earlier[at].range and shard.load == earlier[at].load
  }
}

// What the user has asked of every shard.
pub data Rules<K: Key + Ordered + Copy + Owned> {
  limits: Limits,
  groups: Groups<K>,
  fixed: Set<K>,  // The keys at which a shard has to begin.
  workers: Set<Worker>,
}

fn Rules.have_fixed(self, edge: Edge<K>) -> Bool { edge is :before(key) and @fixed.has(key) }

pub spec fn Rules.allow_worker_of(self, shard: Shard<K>) -> Bool {
  if shard.worker is some(worker) { @workers.has(worker) } else { @workers.is_empty() }
}

pub spec fn Rules.allow_edges_of(self, shard: Shard<K>) -> Bool {
  not @groups.are_separated_by(shard.range.start)
    and not @groups.are_separated_by(shard.range.end)
    and every key in @fixed { not shard.range.is_cut_by(:before(key)) }
}

pub spec fn Rules.allow_load_of(self, shard: Shard<K>) -> Bool {
  @limits.are_met_by(shard.load) or @groups.forbid_cutting(shard.range)
}

spec fn Rules.call_for_merging(self, lower: Shard<K>, upper: Shard<K>) -> Bool {
  @limits.call_for_merging(lower.load, upper.load) and not @have_fixed(upper.range.start)
}

pub spec fn Rules.leave_no_merge_in(self, shards: [Shard<K>]) -> Bool {
  every at in 1..shards.size { not @call_for_merging(shards[at - 1], shards[at]) }
}

// Whether a shard is within the upper limits but isn't quiet, so that it has no reason to change.
pub spec fn Rules.find_steady(self, load: Load) -> Bool {
  @limits.are_met_by(load) and not @limits.find_quiet(load)
}

// Whether each earlier shard that's steady, by the load on its range now, is still there.
pub spec fn Rules.keep_steady_shards<K: Key + Ordered + Copy + Owned, V: Copy + Owned>(
  self,
  shards: [Shard<K>],
  earlier_shards: [Shard<K>],
  contents: Contents<K, V>,
) -> Bool {
  every earlier in earlier_shards {
    every load: Load {
      if contents.has_load(earlier.range, load) and @find_steady(load) {
        any shard in shards { shard.id == earlier.id and shard.range == earlier.range }
      }
    }
  }
}

// A shard qualifies for splitting if it's over an upper limit, and has somewhere to be cut.
fn Rules.reason_to_split(self, shard: Shard<K>) -> Measure? {
  measure = try @limits.exceeded_by(shard.load)
  if @groups.is_unit(shard.range) { none } else { measure }
}

fn Rules.allow_merging(self, lower: Shard<K>, upper: Shard<K>) -> Bool {
  claim result == @call_for_merging(lower, upper)

  @limits.allow_merging(lower.load, upper.load) and not @have_fixed(upper.range.start)
}

pub fn Layout.new(limits: Limits, generation: Generation) -> Layout<K> {
  whole = Shard<K> { id: 1, range: KeyRange.all(), load: Load {} }
  Layout {
    generation,
    roster: Roster.of(whole),
    shards: [whole],
    version: 1,
    rules: Rules { limits, groups: Groups.new(), fixed: Set(), workers: Set() },
  }
}

// Returns the position of the shard that owns the key.
pub fn Layout.find(self, key: K) -> Size {
  claim result < @shards.size
  claim @shards[result].range.has(key)
  claim every at, shard in @shards {
    if shard.range.has(key) { at == result }
  }

  proof are_in_order(@shards)
  @shards[1..].partition_point(shard => shard.range.start.is_below(key))
}

// Returns the position of the shard in which a range that has this start begins.
pub fn Layout.find_from(self, start: Edge<K>) -> Size {
  claim result < @shards.size
  claim @shards[result].range.has_start(start)
  claim every at, shard in @shards {
    if shard.range.has_start(start) { at == result }
  }

  proof are_in_order(@shards)
  @shards[1..].partition_point(shard => not start.precedes(shard.range.start))
}

// Whether a correction lists just the shards that are newer than its `since`.
pub spec fn Layout.is_described_by(self, correction: Correction<K>) -> Bool {
  correction.generation == @generation
    and correction.version == @version
    and (every listing in correction.shards {
      listing.id > correction.since and any shard in @shards {
        shard.address() == listing.address() and shard.range == listing.range
      }
    })
    and every shard in @shards {
      shard.id <= correction.since or any listing in correction.shards {
        shard.address() == listing.address() and shard.range == listing.range
      }
    }
}

// Lists the shards that are newer than a version, or all of them if this map hasn't had that one.
pub fn Layout.correction_since(self, version: Version) -> Correction<K> {
  claim @is_described_by(result)
  claim result.since == if blank <= version <= @version { version } else { blank }

  since = if blank <= version <= @version { version } else { blank }
  shards = if since == blank {
    @shards.map(shard => shard.listing())
  } else {
    @roster.newer_than(since)
  }

  Correction { generation: @generation, since, version: @version, shards }
}

// Returns the positions from..to of the shortest row that has every shard newer than the version.
pub fn Layout.changed_since(self, version: Version) -> (Size, Size) {
  claim result.1 <= @shards.size
  claim every at, shard in @shards { shard.id <= version or result.0 <= at < result.1 }

  newer = @roster.newer_than(version)
  var from = @shards.size, to: Size = 0
  for done, listing in newer {
    invariant to <= @shards.size
    invariant every at, shard in @shards {
      from <= at < to or not newer[..done].has(shard.listing())
    }

    found = @find_from(listing.range.start)
    from = min(from, found)
    to = max(to, found + 1)
  }

  (from, to)
}

// Returns a correction unless the route names this generation, the shard at this position and its
// worker. If that shard is no newer than a route that misses it, then another map was given this
// generation, and none of the caller's directory can be kept.
pub fn Layout.redirection(self, route: Route, at: Size) -> Correction<K>? {
  require at < @shards.size
  claim (result is none)
    == (route.generation == @generation and route.address() == @shards[at].address())
  claim if result is some(correction) {
    @is_described_by(correction)
      and correction.since < @shards[at].id
      and correction.builds_on(route)
  }

  if route.generation != @generation { return @correction_since(blank) }

  owner = @shards[at].id
  if owner == route.shard and @shards[at].worker == route.worker { return none }
  @correction_since(if owner > route.version { route.version } else { blank })
}

// Notes a change to the load of the shard at this position, and splits or merges as needed.
internal fn Layout.set_load<K: Key + Ordered + Copy + Owned, V: Copy + Owned>(
  edit self,
  at: Size,
  load: Load,
  contents: Contents<K, V>,
) {
  require at < @shards.size
  proved require every i, shard in @shards {
    contents.has_load(shard.range, if i == at { load } else { shard.load })
  }

  claim have_true_loads(@shards, contents)
  claim @rules.keep_steady_shards(@shards, old @shards, contents)

  @shards[at].load = load

  if @rules.reason_to_split(@shards[at]) is not none
      or (at > 0 and @rules.allow_merging(@shards[at - 1], @shards[at]))
      or (at + 1 < @shards.size and @rules.allow_merging(@shards[at], @shards[at + 1])) {
    rebalance(edit @shards, edit @version, edit @roster, at, at + 1, @rules, contents)
  }
}

internal fn Layout.end_period<K: Key + Ordered + Copy + Owned, V: Copy + Owned>(
  edit self,
  contents: Contents<K, V>,
) {
  proved require every shard in @shards {
    contents.has_load(shard.range, Load {
      weight: shard.load.weight,
      last_traffic: shard.load.traffic,
    })
  }

  claim have_true_loads(@shards, contents)
  claim @rules.keep_steady_shards(@shards, old @shards, contents)

  for edit shard in @shards {
    shard.load = Load { weight: shard.load.weight, last_traffic: shard.load.traffic }
  }

  rebalance(edit @shards, edit @version, edit @roster, 0, @shards.size, @rules, contents)
}

internal fn Layout.set_limits<K: Key + Ordered + Copy + Owned, V: Copy + Owned>(
  edit self,
  limits: Limits,
  contents: Contents<K, V>,
) {
  proved require have_true_loads(@shards, contents)
  claim have_true_loads(@shards, contents)
  claim @rules.keep_steady_shards(@shards, old @shards, contents)

  @rules.limits = limits
  rebalance(edit @shards, edit @version, edit @roster, 0, @shards.size, @rules, contents)
}

// The shards that the group spans are joined and cut afresh in one step, so nobody sees a joined
// shard that qualifies for splitting. Returns the keys of the boundaries that this unfixes.
internal fn Layout.keep_together<K: Key + Ordered + Copy + Owned, V: Copy + Owned>(
  edit self,
  first: K,
  last: K,
  contents: Contents<K, V>,
) -> List<K> {
  proved require first <= last
  proved require have_true_loads(@shards, contents)
  claim have_true_loads(@shards, contents)
  claim every group: (K, K) {
    @rules.groups.has(group) == ((old self).rules.groups.has(group) or group == (first, last))
  }

  claim every key: K {
    result.has(key) == ((old self).rules.fixed.has(key) and first < key <= last)
  }

  claim every key: K {
    @rules.fixed.has(key) == ((old self).rules.fixed.has(key) and not result.has(key))
  }

  from = @find(first)
  to = @find(last)
  proof are_in_order(@shards)
  proof @spans_fixed_boundaries(first, last, from, to)

  @rules.groups.add(first, last)
  if from >= to { return [] }

  unfixed = unfix_starts(edit @rules.fixed, @shards[from + 1..to + 1])
  prove every key: K {
    unfixed.has(key) == ((old self).rules.fixed.has(key) and first < key <= last)
  }

  // The new group concerns only the shards that it spans.
  prove every at, shard in @shards {
    from < at <= to or not shard.range.start.is_between(first, last)
  }

  prove every at, shard in @shards {
    from <= at < to or not shard.range.end.is_between(first, last)
  }

  prove every at, shard in @shards { from <= at <= to or @rules.allow_edges_of(shard) }
  prove every shard in @shards { @rules.allow_load_of(shard) }
  prove every at in 1..@shards.size {
    from < at <= to or not @rules.call_for_merging(@shards[at - 1], @shards[at])
  }

  range = KeyRange { start: @shards[from].range.start, end: @shards[to].range.end }
  spanning = new_shard(edit @version, range, total_load(@shards, from, to, contents))

  // A boundary that's still fixed is outside the group, and wasn't inside the shard at either end.
  prove every key in @rules.fixed { not spanning.range.is_cut_by(:before(key)) } by {
    prove (old self).rules.fixed.has(key) and (key <= first or last < key)
    prove not @shards[from].range.is_cut_by(:before(key))
    prove not @shards[to].range.is_cut_by(:before(key))
  }

  prove @rules.allow_edges_of(spanning)
  rebalance(edit @shards, edit @version, edit @roster, from, to + 1, @rules, contents, [spanning])
  unfixed
}

// The fixed boundaries in a group's way are just those between the shards that it spans.
proof fn Layout.spans_fixed_boundaries(self, first: K, last: K, from: Size, to: Size) {
  require from <= to < @shards.size, @shards[from].range.has(first), @shards[to].range.has(last)
  claim every key in @rules.fixed {
    (first < key <= last)
      == any shard in @shards[from + 1..to + 1] { shard.range.start == :before(key) }
  } by {
    prove @shards[@find(key)].range.start == :before(key)
    prove (first < key <= last) == (from < @find(key) <= to)
  }

  are_in_order(@shards)
}

// Unfixes the boundaries where these shards begin, and returns the keys of those that were fixed.
fn unfix_starts<K: Key + Ordered + Copy + Owned>(
  edit fixed: Set<K>,
  shards: [Shard<K>],
) -> List<K> {
  claim every key: K {
    fixed.has(key) == ((old fixed).has(key) and not result.has(key))
  }

  claim every key: K {
    result.has(key)
      == ((old fixed).has(key) and any shard in shards { shard.range.start == :before(key) })
  }

  var unfixed = List<K>()
  for shard in shards {
    if shard.range.start is :before(key) and fixed.swap_remove(key) { unfixed.push(key) }
  }

  unfixed
}

internal fn Layout.release<K: Key + Ordered + Copy + Owned, V: Copy + Owned>(
  edit self,
  first: K,
  last: K,
  contents: Contents<K, V>,
) -> Bool {
  proved require have_true_loads(@shards, contents)
  claim have_true_loads(@shards, contents)
  claim @rules.keep_steady_shards(@shards, old @shards, contents)
  claim result == (old self).rules.groups.has((first, last))
  claim every group: (K, K) {
    @rules.groups.has(group) == ((old self).rules.groups.has(group) and group != (first, last))
  }

  at = @find(first)
  if not @rules.groups.remove(first, last) { return false }

  // The group was inside that one shard, so no other has a new place to be cut.
  prove every other, shard in @shards {
    every edge: Edge<K> {
      if other != at and shard.range.is_cut_by(edge) { not edge.is_between(first, last) }
    }
  }

  rebalance(edit @shards, edit @version, edit @roster, at, at + 1, @rules, contents)
  true
}

internal fn Layout.fix_boundary<K: Key + Ordered + Copy + Owned, V: Copy + Owned>(
  edit self,
  key: K,
  contents: Contents<K, V>,
) fails SeparatesGroup {
  proved require have_true_loads(@shards, contents)
  claim have_true_loads(@shards, contents)
  claim fails == (old self).rules.groups.are_separated_by(:before(key))
  claim if fails or (old self).rules.fixed.has(key) { identical(self, old self) }
  claim every shard in old @shards {
    if @rules.find_steady(shard.load) and not shard.range.has(key) { @shards.has(shard) }
  }

  cut = Edge<K>.before(key)
  if @rules.groups.unit_around(key).start != cut { fail SeparatesGroup {} }

  at = @find(key)
  proof are_in_order(@shards)
  @rules.fixed.add(key)
  whole = @shards[at]
  if whole.range.start == cut { return }

  (below, above) = contents.loads_beside(cut, whole.range, whole.load)
  lower = new_shard(edit @version, KeyRange { start: whole.range.start, end: cut }, below)
  upper = new_shard(edit @version, KeyRange { start: cut, end: whole.range.end }, above)

  // Only the shard that's being replaced reaches across the new boundary.
  prove every other, shard in @shards { other == at or @rules.allow_edges_of(shard) }
  prove @rules.allow_edges_of(lower) and @rules.allow_edges_of(upper)
  rebalance(edit @shards, edit @version, edit @roster, at, at + 1, @rules, contents, [lower, upper])
}

internal fn Layout.unfix_boundary<K: Key + Ordered + Copy + Owned, V: Copy + Owned>(
  edit self,
  key: K,
  contents: Contents<K, V>,
) -> Bool {
  proved require have_true_loads(@shards, contents)
  claim have_true_loads(@shards, contents)
  claim @rules.keep_steady_shards(@shards, old @shards, contents)

  at = @find(key)
  if not @rules.fixed.swap_remove(key) { return false }

  rebalance(edit @shards, edit @version, edit @roster, at, at + 1, @rules, contents)
  true
}

// The first worker takes every shard.
pub fn Layout.add_worker(edit self, worker: Worker) fails WorkerError {
  claim have_only_moved(@shards, old @shards)

  if @rules.workers.has(worker) { fail :already_added(worker) }

  if @rules.workers.is_empty() {
    for at in 0..@shards.size {
      invariant have_only_moved(@shards, old @shards) and are_named_well(@shards, @version)
      invariant follow_on(@shards, @version, old @shards, old @version)
      invariant every i in 0..at { @shards[i].worker == worker }
      invariant @roster.lists(@shards)

      place(edit @shards, edit @version, edit @roster, at, worker)
    }
  }

  _ = @rules.workers.add(worker)
}

internal fn Layout.remove_worker(edit self, worker: Worker) fails WorkerError {
  proved require loads_fit(@shards)
  claim have_only_moved(@shards, old @shards)

  if not @rules.workers.has(worker) { fail :unknown(worker) }

  others = loads_of(@rules.workers, @shards).filter(total => total.worker != worker)
  if others.is_empty() { fail :last(worker) }

  carry_out(edit @shards, edit @version, edit @roster, deal_out(worker, @shards, others))
  _ = @rules.workers.swap_remove(worker)
}

pub fn Layout.move_shard(edit self, key: K, worker: Worker) fails WorkerError {
  if not @rules.workers.has(worker) { fail :unknown(worker) }

  at = @find(key)
  if @shards[at].worker != worker { place(edit @shards, edit @version, edit @roster, at, worker) }
}

internal fn Layout.balance(edit self, max_moves: Amount, measure: Measure) -> Amount {
  proved require loads_fit(@shards)
  claim have_only_moved(@shards, old @shards)

  moves = even_out(@shards, loads_of(@rules.workers, @shards), max_moves, measure)
  carry_out(edit @shards, edit @version, edit @roster, moves)
  moves.size
}

fn carry_out<K: Key + Ordered + Copy + Owned>(
  edit shards: Shards<K>,
  edit version: Version,
  edit roster: Roster<K>,
  moves: [Move],
) {
  proved require are_named_well(shards, version) and every move in moves { move.at < shards.size }
  proved require are_linked(shards) and roster.lists(shards)
  claim roster.lists(shards)
  claim have_only_moved(shards, old shards)
  claim are_named_well(shards, version) and follow_on(shards, version, old shards, old version)
  claim version == old version + moves.size and are_placed_by(shards, moves, old shards)

  for done, move in moves {
    invariant have_only_moved(shards, old shards) and roster.lists(shards)
    invariant are_named_well(shards, version)
      and follow_on(shards, version, old shards, old version)
    invariant version == old version + done and are_placed_by(shards, moves[..done], old shards)

    place(edit shards, edit version, edit roster, move.at, move.to)
  }
}

// Whether each shard is where one of its moves took it, or is as it was if it had none.
spec fn are_placed_by<K: Key + Ordered + Copy + Owned>(
  shards: [Shard<K>],
  moves: [Move],
  earlier: [Shard<K>],
) -> Bool {
  shards.size == earlier.size and every at, shard in shards {
    (any move in moves { move.at == at and shard.worker == move.to })
      or (shard == earlier[at] and every move in moves { move.at != at })
  }
}

// Puts the shard at this position on a worker. Its new id is what gets it into corrections.
fn place<K: Key + Ordered + Copy + Owned>(
  edit shards: Shards<K>,
  edit version: Version,
  edit roster: Roster<K>,
  at: Size,
  worker: Worker,
) {
  require at < shards.size
  proved require are_linked(shards) and are_named_well(shards, version) and roster.lists(shards)
  claim roster.lists(shards)

  proof ids_differ(shards, version)
  roster.remove(shards[at].id)
  version += 1
  shards[at].id = version
  shards[at].worker = worker
  roster.add(shards[at])
}

// Splits and merges the shards at from..to, and their two neighbors, until none of them needs it.
// Those that are left as they were keep their ids, and new ones go to workers that held their keys.
// Any drafts first take the place of those at from..to. It's all one edit of the list, since the
// shards above have to be shifted each time that its size changes.
fn rebalance<K: Key + Ordered + Copy + Owned, V: Copy + Owned>(
  edit shards: Shards<K>,
  edit version: Version,
  edit roster: Roster<K>,
  from: Size,
  to: Size,
  rules: Rules<K>,
  contents: Contents<K, V>,
  drafts: [Shard<K>] = [],
) {
  require from < to <= shards.size
  proved require cover_all_keys(shards)
  proved require every at, shard in shards {
    (from <= at < to and drafts.size > 0) or rules.allow_edges_of(shard)
  }

  proved require every at, shard in shards { from <= at < to or rules.allow_load_of(shard) }
  proved require every at in 1..shards.size {
    from <= at <= to or not rules.call_for_merging(shards[at - 1], shards[at])
  }

  proved require are_named_well(shards, version - drafts.size) and have_true_loads(shards, contents)
  proved require every shard in shards { rules.allow_worker_of(shard) }
  proved require roster.lists(shards)
  proved require drafts.size == 0 or have_same_keys(drafts, shards[from..to])
  proved require are_linked(drafts) and have_true_loads(drafts, contents)
  proved require every at, draft in drafts {
    draft.id == version - drafts.size + at + 1
      and draft.worker is none
      and rules.allow_edges_of(draft)
  }

  claim every shard in shards { rules.allow_worker_of(shard) }
  claim rules.leave_no_merge_in(shards)
  claim every at, shard in old shards {
    if rules.find_steady(shard.load) { (from <= at < to and drafts.size > 0) or shards.has(shard) }
  }

  claim have_true_loads(shards, contents)
  claim are_named_well(shards, version)
    and follow_on(shards, version, old shards, old version - drafts.size)
  claim roster.lists(shards)
  claim cover_all_keys(shards)
  claim every shard in shards { rules.allow_edges_of(shard) and rules.allow_load_of(shard) }

  low = max(from - 1, 0)
  high = min(to + 1, shards.size)
  window = shards[low..from]
    + (if drafts.is_empty() { shards[from..to] } else { drafts })
    + shards[to..high]

  var run = Run.of(window, version, rules, contents)
  prove every i in low..high {
    if rules.find_steady(shards[i].load) {
      (from <= i < to and drafts.size > 0) or run.shards.has(shards[i])
    }
  }

  run.inherit(shards[low..high], proof_only(version - drafts.size), proof_only(rules), contents)
  prove every i in low..high {
    if rules.find_steady(shards[i].load) {
      (from <= i < to and drafts.size > 0) or run.shards.has(shards[i])
    }
  }

  // The run fits in among the other shards: no merge is due at its ends, and no id clashes.
  prove low == 0 or not rules.call_for_merging(shards[low - 1], run.shards[0])
  prove high == shards.size
    or not rules.call_for_merging(run.shards[run.shards.size - 1], shards[high])
  prove every shard in run.shards {
    every other in shards {
      if other.id == shard.id { other.range == shard.range }
    }
  }

  proof ids_differ(run.shards, run.version)
  spec redrawn = run.shards
  splice(edit shards, edit roster, low, high, take run.shards, version - drafts.size)
  version = run.version

  // This spares the prover a long search.
  prove every shard in shards { (old shards).has(shard) or redrawn.has(shard) }
}

// Replaces the shards at low..high, in both the list and the roster.
fn splice<K: Key + Ordered + Copy + Owned>(
  edit shards: Shards<K>,
  edit roster: Roster<K>,
  low: Size,
  high: Size,
  take redrawn: Shards<K>,
  version: Version,
) {
  require low <= high <= shards.size
  proved require are_linked(shards) and are_named_well(shards, version) and roster.lists(shards)
  proved require have_own_ids(redrawn)
  proved require every shard in redrawn { shard.id > version or is_among(shard.listing(), shards) }
  claim roster.lists(shards)
  claim shards == (old shards)[..low] + old redrawn + (old shards)[high..]

  proof ids_differ(shards, version)
  roster.replace(shards[low..high], redrawn, version)
  shards.replace_range(low, high, redrawn)
}

// Whether two rows of neighbors start and end at the same places.
pub spec fn have_same_keys<K: Key + Ordered + Copy + Owned>(
  shards: [Shard<K>],
  others: [Shard<K>],
) -> Bool {
  shards.size > 0
    and others.size > 0
    and shards[0].range.start == others[0].range.start
    and shards[shards.size - 1].range.end == others[others.size - 1].range.end
}

// Neighboring shards that need no splitting or merging, built up from the lowest keys.
type Run<K: Key + Ordered + Copy + Owned> { shards: List<Shard<K>>, version: Version }

// A run's new shards have no worker until all of their ranges are settled.
spec fn Rules.allow_draft(self, shard: Shard<K>) -> Bool {
  shard.worker is none or @allow_worker_of(shard)
}

spec fn Run.obeys(self, rules: Rules<K>) -> Bool {
  are_linked(@shards)
    and rules.leave_no_merge_in(@shards)
    and every shard in @shards { rules.allow_edges_of(shard) and rules.allow_load_of(shard) }
}

spec fn Run.leads_to(self, edge: Edge<K>) -> Bool {
  @shards.size == 0 or @shards[@shards.size - 1].range.end == edge
}

// Whether this is the earlier run, carried on to the end of the range.
spec fn Run.extends(self, earlier: Run<K>, range: KeyRange<K>) -> Bool {
  start = if earlier.shards.size == 0 { range.start } else { earlier.shards[0].range.start }
  @shards.size > 0
    and @shards[0].range.start == start
    and @leads_to(range.end)
    and (earlier.shards.size == 0 or @shards[0].load.is_at_least(earlier.shards[0].load))
}

// Whether the shard was added in one piece, by itself or as a part of the last one.
spec fn Run.took_whole(self, shard: Shard<K>, earlier: Run<K>) -> Bool {
  @shards.size > 0
    and @shards[@shards.size - 1].load.is_at_least(shard.load)
    and (earlier.shards.size > 0 or @shards[0].load == shard.load)
}

spec fn Run.keeps_steady(self, earlier_shards: [Shard<K>], rules: Rules<K>) -> Bool {
  every shard in earlier_shards {
    if rules.find_steady(shard.load) { @shards.has(shard) }
  }
}

// Splits and merges these neighbors until none of them needs it.
fn Run.of<K: Key + Ordered + Copy + Owned, V: Copy + Owned>(
  shards: [Shard<K>],
  version: Version,
  rules: Rules<K>,
  contents: Contents<K, V>,
) -> Run<K> {
  proved require shards.size > 0 and are_linked(shards)
  proved require are_named_well(shards, version) and have_true_loads(shards, contents)
  proved require every shard in shards { rules.allow_edges_of(shard) and rules.allow_draft(shard) }
  claim result.obeys(rules) and have_same_keys(result.shards, shards)
  claim are_named_well(result.shards, result.version)
    and follow_on(result.shards, result.version, shards, version)
  claim result.keeps_steady(shards, rules) and have_true_loads(result.shards, contents)
  claim every shard in result.shards { rules.allow_draft(shard) }

  // If one at either end doesn't split, it can't become quiet enough to merge with the next beyond.
  claim if rules.allow_load_of(shards[0]) { result.shards[0].load.is_at_least(shards[0].load) }
  claim if rules.allow_load_of(shards[shards.size - 1]) {
    result.shards[result.shards.size - 1].load.is_at_least(shards[shards.size - 1].load)
  }

  var run = Run<K> { shards: [], version }
  for at in 0..shards.size {
    invariant run.obeys(rules) and (run.shards.size == 0) == (at == 0)
    invariant are_named_well(run.shards, run.version)
      and follow_on(run.shards, run.version, shards, version)
    invariant if at > 0 {
      run.shards[0].range.start == shards[0].range.start and run.leads_to(shards[at - 1].range.end)
    }

    invariant every i in 0..at {
      if rules.find_steady(shards[i].load) { run.shards.has(shards[i]) }
    }

    invariant if at > 0 and rules.allow_load_of(shards[0]) {
      run.shards[0].load.is_at_least(shards[0].load)
    }

    run.add_splitting(shards[at], rules, contents)
  }

  run
}

// Gives each new shard a worker. Nothing else changes, so all that held of the run still does.
fn Run.inherit<K: Key + Ordered + Copy + Owned, V: Copy + Owned>(
  edit self,
  earlier: [Shard<K>],
  earlier_version: ProofOnly<Version>,
  rules: ProofOnly<Rules<K>>,
  contents: Contents<K, V>,
) {
  proved require @obeys(rules) and are_named_well(@shards, @version)
  proved require every shard in @shards { rules.allow_draft(shard) }
  proved require follow_on(@shards, @version, earlier, earlier_version)
  proved require are_linked(earlier) and have_same_keys(@shards, earlier)
  proved require have_true_loads(earlier, contents)
    and every holder in earlier { rules.allow_worker_of(holder) }
  claim @obeys(rules)
    and are_named_well(@shards, @version)
    and have_only_moved(@shards, old @shards)
  claim every shard in @shards { rules.allow_worker_of(shard) }
  claim follow_on(@shards, @version, earlier, earlier_version)
  claim every shard in old @shards {
    if rules.allow_worker_of(shard) { @shards.has(shard) }
  }

  proof are_in_order(@shards)
  inherit(edit @shards, earlier, contents)
  prove every at, shard in old @shards {
    if rules.allow_worker_of(shard) { @shards[at] == shard }
  }
}

// Adds a shard, in as many parts as it needs.
fn Run.add_splitting<K: Key + Ordered + Copy + Owned, V: Copy + Owned>(
  edit self,
  take shard: Shard<K>,
  rules: Rules<K>,
  contents: Contents<K, V>,
) {
  proved require @obeys(rules) and @leads_to(shard.range.start)
  proved require shard.range.start.precedes(shard.range.end) and rules.allow_edges_of(shard)
  proved require are_named_well(@shards + [shard], @version)
  proved require rules.allow_draft(shard) and every draft in @shards { rules.allow_draft(draft) }
  proved require have_true_loads(@shards, contents) and contents.has_load(shard.range, shard.load)
  claim have_true_loads(@shards, contents)
  claim @obeys(rules) and @extends(old self, (old shard).range)
  claim are_named_well(@shards, @version)
    and follow_on(@shards, @version, old @shards + [old shard], old @version)
  claim if rules.allow_load_of(old shard) { @took_whole(old shard, old self) }
  claim @keeps_steady(old @shards + [old shard], rules)
  claim every draft in @shards { rules.allow_draft(draft) }
  claim terminates
  decreases cuts_left(shard.range, rules.groups, contents)

  measure = rules.reason_to_split(shard) else return @add_merging(shard, rules, contents)
  cut = best_cut(shard, measure, rules.groups, contents)
  spec whole = shard.range
  (below, above) = contents.loads_beside(cut, shard.range, shard.load)
  lower = new_shard(edit @version, KeyRange { start: shard.range.start, end: cut }, below)
  upper = new_shard(edit @version, KeyRange { start: cut, end: shard.range.end }, above)

  proof cut_is_used_up(lower.range, whole, lower.range.end, rules.groups, contents)
  proof cut_is_used_up(upper.range, whole, lower.range.end, rules.groups, contents)

  // allow(deep-input): a few cuts either fence off the midpoint or halve a 64-bit load.
  @add_splitting(lower, rules, contents)
  @add_splitting(upper, rules, contents)
}

// Counts the places where a split could still cut the range. Each is beside a key or its block.
spec fn cuts_left<K: Key + Ordered + Copy + Owned, V: Copy + Owned>(
  range: KeyRange<K>,
  groups: Groups<K>,
  contents: Contents<K, V>,
) -> Int {
  contents.keys().count(key => range.is_cut_by(groups.unit_around(key).start))
    + contents.keys().count(key => range.is_cut_by(groups.unit_around(key).end))
}

// A part of a range has fewer cuts left, if it lacks one of them.
proof fn cut_is_used_up<K: Key + Ordered + Copy + Owned, V: Copy + Owned>(
  part: KeyRange<K>,
  whole: KeyRange<K>,
  cut: Edge<K>,
  groups: Groups<K>,
  contents: Contents<K, V>,
) {
  require every edge: Edge<K> {
    if part.is_cut_by(edge) { whole.is_cut_by(edge) }
  }

  require whole.is_cut_by(cut), not part.is_cut_by(cut)
  require any key in contents.keys() { groups.is_beside(cut, key) }
  claim cuts_left(part, groups, contents) < cuts_left(whole, groups, contents)
}

// A merged shard has at least the load of its lower part, which couldn't merge with the shard
// before it. So there's no need to look further back.
fn Run.add_merging<K: Key + Ordered + Copy + Owned, V: Copy + Owned>(
  edit self,
  take shard: Shard<K>,
  rules: Rules<K>,
  contents: Contents<K, V>,
) {
  proved require @obeys(rules) and @leads_to(shard.range.start)
  proved require shard.range.start.precedes(shard.range.end)
  proved require rules.allow_edges_of(shard) and rules.allow_load_of(shard)
  proved require are_named_well(@shards + [shard], @version)
  proved require rules.allow_draft(shard) and every draft in @shards { rules.allow_draft(draft) }
  proved require have_true_loads(@shards, contents) and contents.has_load(shard.range, shard.load)
  claim have_true_loads(@shards, contents)
  claim @obeys(rules) and @extends(old self, (old shard).range)
  claim are_named_well(@shards, @version)
    and follow_on(@shards, @version, old @shards + [old shard], old @version)
  claim @took_whole(old shard, old self)
  claim @keeps_steady(old @shards + [old shard], rules)
  claim every draft in @shards { rules.allow_draft(draft) }

  last = @shards.size - 1
  if last >= 0 and rules.allow_merging(@shards[last], shard) {
    proof contents.loads_add_up(@shards[last].range, shard.range)
    proof contents.load_fits(KeyRange { start: @shards[last].range.start, end: shard.range.end })
    @version += 1
    @shards[last] = joined(@version, @shards[last], shard)
  } else {
    @shards.push(shard)
  }
}

// Returns the cut that leaves the least load on the fuller side. That's at one edge or the other of
// the key or block that holds the midpoint.
fn best_cut<K: Key + Ordered + Copy + Owned, V: Copy + Owned>(
  shard: Shard<K>,
  measure: Measure,
  groups: Groups<K>,
  contents: Contents<K, V>,
) -> Edge<K> {
  proved require not groups.are_separated_by(shard.range.start)
  proved require not groups.are_separated_by(shard.range.end) and not groups.is_unit(shard.range)
  proved require contents.has_load(shard.range, shard.load) and shard.load.amount(measure) > 0
  claim shard.range.is_cut_by(result) and not groups.are_separated_by(result)
  claim any key in contents.keys() { groups.is_beside(result, key) }
  claim every other: Edge<K> {
    if shard.range.is_cut_by(other) and not groups.are_separated_by(other) {
      contents.fuller_side(shard.range, result, measure)
        <= contents.fuller_side(shard.range, other, measure)
    }
  }

  range = shard.range
  key = contents.key_past(shard.load.amount(measure) / 2, range, measure)
  middle = groups.unit_around(key)
  proof contents.part_has_less(
    KeyRange { start: range.start, end: middle.start },
    KeyRange { start: range.start, end: :before(key) },
    measure,
  )
  proof contents.part_has_less(
    KeyRange { start: range.start, end: :after(key) },
    KeyRange { start: range.start, end: middle.end },
    measure,
  )
  proof contents.cuts_worsen_outward(range, middle, measure)
  if middle.start == range.start { return middle.end }
  if middle.end == range.end { return middle.start }

  below = contents.amount_of(KeyRange { start: range.start, end: middle.start }, measure)
  above = contents.amount_of(KeyRange { start: middle.end, end: range.end }, measure)
  if below >= above { middle.start } else { middle.end }
}

// Adds up the loads of the shards at from..=to.
fn total_load<K: Key + Ordered + Copy + Owned, V: Copy + Owned>(
  shards: [Shard<K>],
  from: Size,
  to: Size,
  contents: Contents<K, V>,
) -> Load {
  require from <= to < shards.size
  proved require are_linked(shards) and have_true_loads(shards, contents)

  spec start = shards[from].range.start
  claim contents.has_load(KeyRange { start, end: shards[to].range.end }, result)

  var sum = shards[from].load
  for at in from..to {
    invariant start.precedes(shards[at].range.end)
    invariant contents.has_load(KeyRange { start, end: shards[at].range.end }, sum)

    next = shards[at + 1]
    proof contents.loads_add_up(KeyRange { start, end: shards[at].range.end }, next.range)
    proof contents.load_fits(KeyRange { start, end: next.range.end })
    sum = sum.plus(next.load)
  }

  sum
}

fn new_shard<K: Key + Ordered + Copy + Owned>(
  edit version: Version,
  take range: KeyRange<K>,
  load: Load,
) -> Shard<K> {
  claim result.range == old range and result.load == load
  claim result.id == version and version == old version + 1

  version += 1
  Shard { id: version, range, load }
}

fn joined<K: Key + Ordered + Copy + Owned>(
  id: ShardId,
  lower: Shard<K>,
  upper: Shard<K>,
) -> Shard<K> {
  proved require lower.load.can_take(upper.load)

  range = KeyRange { start: lower.range.start, end: upper.range.end }
  Shard { id, range, load: lower.load.plus(upper.load) }
}

pub proof fn are_in_order<K: Key + Ordered + Copy + Owned>(shards: [Shard<K>]) {
  require are_linked(shards)
  claim every j in 0..shards.size {
    every i in 0..j { not shards[j].range.start.precedes(shards[i].range.end) }
  }

  if shards.size > 1 { are_in_order(shards[..shards.size - 1]) }
}

spec fn have_own_ids<K: Key + Ordered + Copy + Owned>(shards: [Shard<K>]) -> Bool {
  every i, one in shards {
    every j, other in shards {
      if one.id == other.id { i == j }
    }
  }
}

proof fn ids_differ<K: Key + Ordered + Copy + Owned>(shards: [Shard<K>], version: Version) {
  require are_linked(shards), are_named_well(shards, version)
  claim have_own_ids(shards)

  are_in_order(shards)
}

// Neighbors' loads add up to the load on their whole range, which fits in an Int.
pub proof fn true_loads_fit<K: Key + Ordered + Copy + Owned, V: Copy + Owned>(
  shards: [Shard<K>],
  contents: Contents<K, V>,
) {
  require shards.size > 0, are_linked(shards), have_true_loads(shards, contents)

  spec last = shards[shards.size - 1].range
  spec whole = KeyRange { start: shards[0].range.start, end: last.end }
  claim whole.start.precedes(whole.end)
  claim shards.sum(shard => shard.load.weight) == contents.weight_in(whole)
  claim shards.sum(shard => shard.load.traffic) == contents.traffic_in(whole)
  claim shards.sum(shard => shard.load.last_traffic) == contents.last_traffic_in(whole)
  claim loads_fit(shards)

  contents.load_fits(whole)
  if shards.size > 1 {
    true_loads_fit(shards[..shards.size - 1], contents)
    contents.loads_add_up(KeyRange { start: whole.start, end: last.start }, last)
  }
}

// No two shards have a place in common.
pub proof fn never_overlap<K: Key + Ordered + Copy + Owned>(shards: [Shard<K>]) {
  require are_linked(shards)
  claim every i, one in shards {
    every j, other in shards {
      every edge: Edge<K> {
        if one.range.has_start(edge) and other.range.has_start(edge) { i == j }
      }
    }
  }

  are_in_order(shards)
}
