// The rules of SPEC.md as a user would put them. The package's users can't import this file.
//
// Generic code is proved for the types that it's used with, which the last functions here choose.

// These cover the whole package. Keep them out of shardmap.stet, where the first would have an
// importer's release reject the guards that only claims rule out.
must only panic explicitly
must terminate

import ./layout { are_in_order, follow_on, never_overlap }
import ./shardmap {
  Amount, Correction, Directory, Edge, Generation, KeyRange, Limits, Measure, PageSize, Reply,
  Route, ShardMap, StillRefused, TooHeavy, Version, Worker,
}

// Every key is in one shard, and in no other.
pub proof fn has_one_owner<K: Key + Ordered + Copy + Owned>(map: ShardMap<K, Int>, key: K) {
  claim map.shard_of(key).range.has(key)
  claim every i, one in map.shards() {
    every j, other in map.shards() {
      if one.range.has(key) and other.range.has(key) { i == j }
    }
  }
}

// A shard that has one key of a group has all the others.
pub proof fn is_never_parted<K: Key + Ordered + Copy + Owned>(
  map: ShardMap<K, Int>,
  first: K,
  last: K,
  one: K,
  other: K,
) {
  claim if map.has_group((first, last)) and first <= one <= last and first <= other <= last {
    every shard in map.shards() { shard.range.has(one) == shard.range.has(other) }
  }
}

// However a map came about, only a fixed boundary keeps apart two neighbors that are due to merge.
pub proof fn has_merged<K: Key + Ordered + Copy + Owned>(map: ShardMap<K, Int>) {
  claim every at in 1..map.shards().size {
    not map.limits().call_for_merging(map.shards()[at - 1].load, map.shards()[at].load)
      or (map.shards()[at].range.start is :before(key) and map.is_fixed(key))
  }
}

// Once there are workers, every shard is on one of them.
pub proof fn is_placed<K: Key + Ordered + Copy + Owned>(map: ShardMap<K, Int>) {
  claim every shard in map.shards() {
    if shard.worker is some(worker) {
      map.has_worker(worker)
    } else {
      every worker: Worker { not map.has_worker(worker) }
    }
  }
}

// A shard begins at every key that the map lists as a fixed boundary.
pub proof fn keeps_boundaries<K: Key + Ordered + Copy + Owned>(map: ShardMap<K, Int>, key: K) {
  claim if map.fixed_boundaries().has(key) { map.shard_of(key).range.start == :before(key) }
}

pub type Request<K: Key + Ordered + Copy + Owned> =
  | put(K, Int, Amount)
  | get(K)
  | remove(K)
  | scan(KeyRange<K>, PageSize)

spec fn Request.start(self) -> Edge<K> {
  match self {
    :put(key, _, _) | :get(key) | :remove(key) => :before(key)
    :scan(range, _) => range.start
  }
}

pub type Change<K: Key + Ordered + Copy + Owned> =
  | request(Route, Request<K>)
  | end_period
  | keep_together(K, K)
  | release(K, K)
  | fix_boundary(K)
  | unfix_boundary(K)
  | set_limits(Limits)
  | ask_for_correction(Int, Version)
  | add_worker(Worker)
  | remove_worker(Worker)
  | move_shard(K, Worker)
  | balance(Amount, Measure)
  | collect_handovers

// Makes a request of any kind, and returns its reply without the answer.
fn ask<K: Key + Ordered + Copy + Owned>(
  edit map: ShardMap<K, Int>,
  route: Route,
  request: Request<K>,
) -> Reply<K, ()> fails TooHeavy {
  claim map.generation() == (old map).generation()
  claim follow_on(map.shards(), map.version(), (old map).shards(), (old map).version())
  claim if succeeds { map.corrects(result, route) } else { request is :put(_, _, _) }
  claim if succeeds {
    (result is :done(_, _)) == (old map).leads_to(route, (old map).shard_from(request.start()))
  }

  claim if succeeds and result is :refused(_) {
    identical(map, old map) and map.points_to(result, request.start())
  }

  // A request is served only if its route names the worker that holds its key now.
  claim if succeeds and result is :done(_, _) {
    every shard in (old map).shards() {
      if shard.range.has_start(request.start()) { route.worker == shard.worker }
    }
  }

  // A request from another generation is refused, changes nothing, and is told of every shard.
  claim if route.generation != (old map).generation() {
    identical(map, old map)
      and succeeds
      and result is :refused(correction)
      and correction.since == 0
  }

  match request {
    :put(key, value, weight) => without_answer(map.put(route, key, value, weight))
    :get(key) => without_answer(map.get(route, key))
    :remove(key) => without_answer(map.remove(route, key))
    :scan(range, max_entries) => without_answer(map.scan(route, range, max_entries))
  }
}

fn without_answer<K: Key + Ordered + Copy + Owned, T: Owned>(reply: Reply<K, T>) -> Reply<K, ()> {
  match reply {
    :done(_, correction) => :done((), correction)
    :refused(correction) => :refused(correction)
  }
}

fn correction_in<K: Key + Ordered + Copy + Owned>(reply: Reply<K, ()>) -> Correction<K>? {
  match reply {
    :done(_, correction) => correction
    :refused(correction) => correction
  }
}

// Makes a call of any kind, and returns any correction that the map gives out.
fn make<K: Key + Ordered + Copy + Owned>(
  edit map: ShardMap<K, Int>,
  change: Change<K>,
) -> Correction<K>? {
  claim map.generation() == (old map).generation()
  claim follow_on(map.shards(), map.version(), (old map).shards(), (old map).version())
  claim if result is some(correction) { is_still_true(correction, map) }
  claim change is :collect_handovers or every key: K {
    every worker: Worker? { map.was_on(key, worker) == (old map).was_on(key, worker) }
  }

  match change {
    :request(route, request) => {
      reply = ask(edit map, route, request) catch _ { return none }
      proof are_in_order(map.shards())
      return correction_in(reply)
    }
    :ask_for_correction(generation, version) => {
      proof are_in_order(map.shards())
      return map.correction_since(generation, version)
    }
    :end_period => map.end_period()
    :keep_together(one, other) => map.keep_together(one, other)
    :release(one, other) => _ = map.release(one, other)
    :fix_boundary(key) => map.fix_boundary(key) catch _ {}
    :unfix_boundary(key) => _ = map.unfix_boundary(key)
    :set_limits(limits) => map.set_limits(limits)
    :add_worker(worker) => map.add_worker(worker) catch _ {}
    :remove_worker(worker) => map.remove_worker(worker) catch _ {}
    :move_shard(key, worker) => map.move_shard(key, worker) catch _ {}
    :balance(max_moves, measure) => _ = map.balance(max_moves, measure)
    :collect_handovers => _ = map.collect_handovers()
  }

  none
}

// Whether a correction is from an earlier generation, or is right about those shards of its version
// that are still there.
spec fn is_still_true<K: Key + Ordered + Copy + Owned>(
  correction: Correction<K>,
  map: ShardMap<K, Int>,
) -> Bool {
  if correction.generation != map.generation() { return correction.generation < map.generation() }

  correction.version <= map.version()
    and (every shard in map.shards() {
      if correction.since < shard.id <= correction.version {
        any listing in correction.shards { listing.range == shard.range }
      }
    })
    and every shard in map.shards() {
      every listing in correction.shards {
        every edge: Edge<K> {
          if shard.id <= correction.version
              and shard.range.has_start(edge)
              and listing.range.has_start(edge) {
            listing.address() == shard.address()
          }
        }
      }
    }
}

// A caller learns of a shard, and then anything at all happens to the map. If a write in that
// shard's name is carried out, then the shard is still there, with the range and the worker that
// the caller knew, and it owns the key.
fn write_late<K: Key + Ordered + Copy + Owned>(
  edit map: ShardMap<K, Int>,
  known_at: Size,
  changes: [Change<K>],
  key: K,
  named_worker: Worker?,
  is_removal: Bool,
) -> Bool {
  proved require known_at < map.shards().size
  claim if result { (old map).shards()[known_at].range.has(key) }
  claim if result { (old map).shards()[known_at].worker == named_worker }

  known = copy map.shards()[known_at]
  route = Route {
    generation: map.generation(),
    version: map.version(),
    shard: known.id,
    worker: named_worker,
  }

  proof are_in_order(map.shards())
  for change in changes {
    invariant known.id <= map.version()
    invariant every shard in map.shards() {
      if shard.id == known.id { shard.range == known.range and shard.worker == known.worker }
    }

    _ = make(edit map, change)
  }

  reply = if is_removal {
    map.remove(route, key)
  } else {
    map.put(route, key, 0) catch _ { return false }
  }

  reply is :done(_, _)
}

// The owner keeps track of a key's files by the handovers alone, while anything at all happens to a
// new map. After a last collection, they're with the key's true worker.
fn ship_files<K: Key + Ordered + Copy + Owned>(
  limits: Limits,
  generation: Generation,
  changes: [Change<K>],
  key: K,
) -> Bool {
  claim result

  var map = ShardMap<K, Int>.new(limits, generation), holder: Worker? = none
  for change in changes {
    // The files are where the key was at the last collection.
    invariant map.was_on(key, holder)

    if change is :collect_handovers {
      holder = collect_and_ship(edit map, key, holder)
    } else {
      _ = make(edit map, change)
    }
  }

  holder = collect_and_ship(edit map, key, holder)
  holder == map.shard_of(key).worker
}

// Applies one collection, and returns who then has the key's files.
fn collect_and_ship<K: Key + Ordered + Copy + Owned>(
  edit map: ShardMap<K, Int>,
  key: K,
  holder: Worker?,
) -> Worker? {
  proved require map.was_on(key, holder)
  claim result == map.shard_of(key).worker and map.was_on(key, result)

  handovers = map.collect_handovers()
  handovers.last_where(handover => handover.range.has(key) and handover.from == holder)?.to
    else holder
}

// Each put of a key leaves a file with the worker that served it, while anything at all happens to
// a new map. If the owner collects and ships after each call that changes the version, as README.md
// says to, then the latest file is always with the key's worker.
fn ship_writes<K: Key + Ordered + Copy + Owned>(
  limits: Limits,
  generation: Generation,
  changes: [Change<K>],
  key: K,
) -> Bool {
  claim result

  var map = ShardMap<K, Int>.new(limits, generation), holder: Worker? = none
  for change in changes {
    // Between calls, there's nothing left to ship.
    invariant holder == map.shard_of(key).worker and map.was_on(key, holder)

    version = map.version()
    if change is :request(route, :put(written, value, weight)) and written == key {
      reply = ask(edit map, route, :put(key, value, weight)) catch _ { continue }
      if reply is :done(_, _) { holder = route.worker }
    } else {
      _ = make(edit map, change)
    }

    if map.version() != version { holder = collect_and_ship(edit map, key, holder) }
  }

  holder == map.shard_of(key).worker
}

// A correction that the map has given out can reach a caller at any later time, or never, or twice.
// So can one from an earlier generation, whatever it lists.
pub type Event<K: Key + Ordered + Copy + Owned> =
  | change(Change<K>)
  | arrival(Size)
  | leftover(Correction<K>)
  | fresh_directory

// Anything at all happens to the map, and any corrections reach the caller in any order.
fn pass_time<K: Key + Ordered + Copy + Owned>(
  edit map: ShardMap<K, Int>,
  edit caller: Directory<K>,
  edit given_out: List<Correction<K>>,
  events: [Event<K>],
) {
  proved require map.is_followed_by(caller)
  proved require every correction in given_out { is_still_true(correction, map) }
  claim map.is_followed_by(caller)
  claim every correction in given_out { is_still_true(correction, map) }
  claim every correction in old given_out { is_still_true(correction, map) }
  claim map.generation() == (old map).generation()
  claim caller.has_reached((old caller).generation, (old caller).version)

  for event in events {
    // A shard that's still there has the range it always had, so what was right about it stays so.
    invariant map.is_followed_by(caller)
    invariant every correction in given_out { is_still_true(correction, map) }

    match event {
      :change(change) => if make(edit map, change) is some(correction) {
        given_out.push(correction)
      }
      :arrival(at) => if given_out.get(at) is some(correction) {
        deliver(correction, edit caller, map)
      }
      :leftover(correction) => if correction.generation < map.generation() {
        deliver(correction, edit caller, map)
      }
      :fresh_directory => caller = map.directory()
    }
  }
}

// What happens before a request is made, while it's on its way, and while its reply is.
pub data History<K: Key + Ordered + Copy + Owned> {
  earlier: List<Event<K>>,
  ahead_of_request: List<Event<K>>,
  ahead_of_reply: List<Event<K>>,
}

// The reply to one request, of any kind, brings the caller at least to the version that the map
// replied at, which is the result. If that's still the map's version, then the caller is right
// about every key and every scan.
fn catch_up<K: Key + Ordered + Copy + Owned>(
  edit map: ShardMap<K, Int>,
  edit caller: Directory<K>,
  history: History<K>,
  request: Request<K>,
) -> Version fails TooHeavy {
  proved require map.is_followed_by(caller)
  claim if succeeds {
    caller.has_reached(map.generation(), result)
  } else {
    request is :put(_, _, _)
  }

  claim if succeeds and result == map.version() { is_current(caller, map) }
  claim map.is_followed_by(caller)

  var given_out = List<Correction<K>>()
  pass_time(edit map, edit caller, edit given_out, history.earlier)
  route = match request {
    :put(key, _, _) | :get(key) | :remove(key) => caller.route(key)
    :scan(range, _) => caller.route_scan(range)
  }

  pass_time(edit map, edit caller, edit given_out, history.ahead_of_request)
  news = correction_in(ask(edit map, route, request))
  replied_at = map.version()
  proof are_in_order(map.shards())
  if news is some(correction) { given_out.push(correction) }

  pass_time(edit map, edit caller, edit given_out, history.ahead_of_reply)
  if news is some(correction) { deliver(correction, edit caller, map) }
  replied_at
}

spec fn is_current<K: Key + Ordered + Copy + Owned>(
  caller: Directory<K>,
  map: ShardMap<K, Int>,
) -> Bool {
  caller.generation == map.generation()
    and caller.version == map.version()
    and (every key: K { caller.route(key).address() == map.shard_of(key).address() })
    and every range: KeyRange<K> {
      caller.route_scan(range).address() == map.shard_from(range.start).address()
    }
}

fn deliver<K: Key + Ordered + Copy + Owned>(
  correction: Correction<K>,
  edit caller: Directory<K>,
  map: ShardMap<K, Int>,
) {
  proved require map.is_followed_by(caller) and is_still_true(correction, map)
  claim map.is_followed_by(caller)
  claim caller.has_reached((old caller).generation, (old caller).version)
  claim if correction.since == 0
      or (old caller).has_reached(correction.generation, correction.since) {
    caller.has_reached(correction.generation, correction.version)
  }

  caller.apply(correction)
}

// Whatever a directory holds, so long as it's no later than the map, `send` needs at most one retry
// if nobody else changes the map meanwhile.
fn send_twice<K: Key + Ordered + Copy + Owned>(
  edit map: ShardMap<K, Int>,
  edit caller: Directory<K>,
  request: Request<K>,
) fails TooHeavy | StillRefused {
  proved require not caller.has_reached(map.generation(), map.version() + 1)
  claim never fails StillRefused
  claim caller.has_reached((old caller).generation, (old caller).version)

  spec start = request.start()
  spec owner = map.shard_from(start).address()
  spec var tries = 0
  match request {
    :put(key, _, _) | :get(key) | :remove(key) => caller.send(key, max_tries: 2, request: route => {
      // After one refusal, the directory names the right shard.
      invariant tries == 0 or (tries == 1 and caller.address_from(start) == owner)

      spec tries += 1
      ask(edit map, route, request)
    })
    :scan(range, _) => caller.send_scan(range, max_tries: 2, request: route => {
      // The same goes for the start of a scan.
      invariant tries == 0 or (tries == 1 and caller.address_from(start) == owner)

      spec tries += 1
      ask(edit map, route, request)
    })
  }
}

// A caller who has reached a later generation can't use this map, and neither of them changes.
fn send_to_old_map<K: Key + Ordered + Copy + Owned>(
  edit map: ShardMap<K, Int>,
  edit caller: Directory<K>,
  request: Request<K>,
  max_tries: Size,
) fails TooHeavy | StillRefused {
  proved require caller.generation > map.generation()
  claim fails StillRefused
  claim identical(map, old map) and identical(caller, old caller)

  match request {
    :put(key, _, _) | :get(key) | :remove(key) =>
      caller.send(key, route => ask(edit map, route, request), max_tries)
    :scan(range, _) => caller.send_scan(range, route => ask(edit map, route, request), max_tries)
  }
}

// Makes the calls that no rule above does, so that they're proved for this type of key too.
fn look_at<K: Key + Ordered + Copy + Owned>(map: ShardMap<K, Int>, key: K) {
  _ = (
    map.size(),
    map.weight(),
    map.peek(key),
    map.groups(),
    map.fixed_boundaries(),
    map.workers(),
    map.directory().shards(),
  )
  map.each_in(KeyRange.half_open(key, key), (_, _, _) => {})
}

fn use_rules<K: Key + Ordered + Copy + Owned>(
  limits: Limits,
  generation: Generation,
  changes: [Change<K>],
  history: History<K>,
  keys: [K; 4],
) -> Bool {
  var map = ShardMap<K, Int>.new(limits, generation)
  for change in changes { _ = make(edit map, change) }

  // Nothing needs these, but citing them is what has them proved for this type of key.
  proof has_one_owner(map, keys[0])                               // Rule 1 of NOTES.md.
  proof is_never_parted(map, keys[0], keys[1], keys[2], keys[3])  // Rule 2.
  proof has_merged(map)                                           // Rule 9.
  proof is_placed(map)                                            // Rule 13.
  proof keeps_boundaries(map, keys[0])                            // Rule 19.

  look_at(map, keys[0])
  _ = ship_files(limits, generation, changes, keys[0])
  _ = ship_writes(limits, generation, changes, keys[0])
  var kept = map.directory(), blank = Directory<K>.new()
  _ = catch_up(edit map, edit kept, history, :get(keys[0])) catch _ { return false }
  send_twice(edit map, edit kept, :get(keys[0])) catch _ { return false }
  _ = catch_up(edit map, edit blank, history, :get(keys[0])) catch _ { return false }
  var later = ShardMap<K, Int>.new(limits, Int.max_value()).directory()
  if later.generation > map.generation() {
    send_to_old_map(edit map, edit later, :get(keys[0]), 3) catch _ {}
  }

  write_late(edit map, 0, changes, keys[0], none, true)
}

pub fn with_int_keys(
  limits: Limits,
  generation: Generation,
  changes: [Change<Int>],
  history: History<Int>,
  keys: [Int; 4],
) -> Bool {
  use_rules(limits, generation, changes, history, keys)
}

pub fn with_text_keys(
  limits: Limits,
  generation: Generation,
  changes: [Change<Text>],
  history: History<Text>,
  keys: [Text; 4],
) -> Bool {
  use_rules(limits, generation, changes, history, keys)
}
