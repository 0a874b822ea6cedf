// Runs the map beside a plain model, as a user would, and checks every rule after every step.

import random
import shardmap {
  Amount, Bounds, Correction, Directory, Edge, KeyRange, Limits, Load, Measure, Reply, Route, Shard,
  SeparatesGroup, ShardMap, Worker, WorkerLoad,
}

const key_count = 12
const caller_count = 3
const worker_count = 4

type SmallKey = Int where 0 <= it < key_count
type SmallAmount = Int where 0 <= it <= 12
type Caller = Int where 0 <= it < caller_count
type SmallWorker = Int where 1 <= it <= worker_count

// What a caller does with a correction. One that's delayed arrives at a later `deliver`. A caller
// that's overtaken gets a copy of each delayed one, newest first, and then applies its own.
type Habit = applies | is_overtaken | loses | delays

// A scan starts at this side of its request's key, and ends at a side of another.
type Side = bottom | before | after | top
type SmallPage = Int where 1 <= it <= key_count + 1
data Scan { start: Side, end: Side, end_key: SmallKey, max_entries: SmallPage }

type Request = put(SmallAmount) | get | remove | scan(Scan)

type Step =
  | request(Caller, Habit, SmallKey, Request)
  | deliver(Caller)
  | end_period
  | keep_together(SmallKey, SmallKey)
  | release(u8)
  | fix_boundary(SmallKey)
  | unfix_boundary(SmallKey)
  | limit_weight(SmallAmount, SmallAmount)
  | limit_traffic(SmallAmount, SmallAmount, Bool)
  | add_worker(SmallWorker)
  | remove_worker(SmallWorker)
  | move_shard(SmallKey, SmallWorker)
  | balance(SmallAmount, Measure)
  | collect_handovers

type Model {
  limits: Limits,
  values: [Int?; key_count] = [none; key_count],
  loads: [Load; key_count] = [Load {}; key_count],
  groups: List<(Int, Int)> = [],
  fixed: List<Int> = [],             // In key order.
  workers: List<Worker> = [],        // In number order.
  collected: List<Shard<Int>> = [],  // The shards at the last collection of handovers.
}

// The model numbers the edges: key k is at 4k + 2, between its edges at 4k + 1 and 4k + 3.
fn place(edge: Edge<Int>) -> Int {
  match edge {
    :bottom => -1
    :before(key) => 4 * key + 1
    :after(key) => 4 * key + 3
    :top => 4 * key_count + 1
  }
}

fn Side.of_key(self, key: Int) -> Edge<Int> {
  match self {
    :bottom => :bottom
    :before => :before(key)
    :after => :after(key)
    :top => :top
  }
}

fn Scan.range(self, key: Int) -> KeyRange<Int> {
  KeyRange { start: @start.of_key(key), end: @end.of_key(@end_key) }
}

fn holds(range: KeyRange<Int>, key: Int) -> Bool {
  place(range.start) < 4 * key + 2 < place(range.end)
}

fn Model.load_of(self, range: KeyRange<Int>) -> Load {
  var sum = Load {}
  for key, load in @loads {
    if not holds(range, key) { continue }
    sum.weight += load.weight
    sum.traffic += load.traffic
    sum.last_traffic += load.last_traffic
  }

  sum
}

fn Model.separates(self, cut: Int) -> Bool {
  @groups.any(((first, last)) => 4 * first + 2 < cut < 4 * last + 2)
}

fn Model.must_split(self, range: KeyRange<Int>) -> Bool {
  load = @load_of(range)
  is_busy = @limits.traffic is some(bounds) and load.traffic > bounds.upper
  if load.weight <= @limits.weight.upper and not is_busy { return false }

  for cut in place(range.start) + 2..place(range.end) by 2 {
    if not @separates(cut) { return true }
  }

  false
}

fn Model.must_merge(self, lower: KeyRange<Int>, upper: KeyRange<Int>) -> Bool {
  if @fixed.any(key => place(upper.start) == 4 * key + 1) { return false }

  a = @load_of(lower)
  b = @load_of(upper)
  var tests: List<(Int, Int, Bounds)> = [(a.weight, b.weight, @limits.weight)]
  if @limits.traffic is some(bounds) {
    tests.push((a.traffic, b.traffic, bounds))
    tests.push((a.last_traffic, b.last_traffic, bounds))
  }

  tests.all(((x, y, bounds)) => max(x, y) <= bounds.lower and x + y <= bounds.upper)
}

fn Model.is_content_with(self, shards: [Shard<Int>]) -> Bool {
  for at, shard in shards {
    if @separates(place(shard.range.start)) or @must_split(shard.range) { return false }
    if at > 0 and @must_merge(shards[at - 1].range, shard.range) { return false }
  }

  @fixed.all(key => shards.any(shard => shard.range.start == :before(key)))
}

// Tries every cut, and takes the one that leaves the least on its fuller side. Ties go as NOTES.md
// says.
fn Model.best_cut(self, range: KeyRange<Int>) -> Edge<Int> {
  by_weight = @load_of(range).weight > @limits.weight.upper
  var cuts = List<(Edge<Int>, Int, Int)>()
  for key in 0..key_count {
    for cut in [Edge<Int>.before(key), :after(key)] {
      if not (place(range.start) < place(cut) < place(range.end)) or @separates(place(cut)) {
        continue
      }

      below = @load_of(KeyRange { start: range.start, end: cut })
      above = @load_of(KeyRange { start: cut, end: range.end })
      cuts.push(
        if by_weight {
          (cut, below.weight, above.weight)
        } else {
          (cut, below.traffic, above.traffic)
        }
      )
    }
  }

  best = cuts.min_by(((cut, below, above)) => {
    if below <= above { (above, 0, -place(cut)) } else { (below, 1, place(cut)) }
  })

  best?.0 else panic("there's nowhere to cut")
}

fn Model.split(self, range: KeyRange<Int>) -> List<KeyRange<Int>> {
  if not @must_split(range) { return [range] }
  cut = @best_cut(range)
  @split(KeyRange { start: range.start, end: cut })
    + @split(KeyRange { start: cut, end: range.end })
}

// Returns the ranges that these shards have to become. It drops the boundaries that part a group,
// cuts at the fixed ones, makes every split, and then makes the lowest merge that's due until none
// is.
fn Model.reshape(self, shards: [Shard<Int>]) -> List<KeyRange<Int>> {
  var ranges = List<KeyRange<Int>>(), start = Edge<Int>.bottom
  for shard in shards {
    if @separates(place(shard.range.end)) { continue }
    for key in @fixed {
      if place(start) < 4 * key + 1 < place(shard.range.end) {
        ranges.append(@split(KeyRange { start, end: :before(key) }))
        start = :before(key)
      }
    }

    ranges.append(@split(KeyRange { start, end: shard.range.end }))
    start = shard.range.end
  }

  var at = 1
  while at < ranges.size {
    if @must_merge(ranges[at - 1], ranges[at]) {
      upper = ranges.remove(at)
      ranges[at - 1].end = upper.end
      at = 1
    } else {
      at += 1
    }
  }

  ranges
}

// Tries each worker that held part of the range, and takes the first whose keys there weigh most.
fn Model.heir(self, range: KeyRange<Int>, shards: [Shard<Int>]) -> Worker? {
  var best: Worker? = none, most = -1
  for worker in @workers {
    held = shards.filter(
      shard => shard.worker == worker
        and place(shard.range.start) < place(range.end)
        and place(range.start) < place(shard.range.end)
    )
    var weight = 0
    for key, load in @loads {
      if holds(range, key) and held.any(shard => holds(shard.range, key)) { weight += load.weight }
    }

    if not held.is_empty() and weight > most {
      best = worker
      most = weight
    }
  }

  best
}

fn Model.worker_loads(self, shards: [Shard<Int>]) -> List<WorkerLoad> {
  @workers.map(worker => {
    held = shards.filter(shard => shard.worker == worker)
    var load = Load {}
    for shard in held { load = load.plus(@load_of(shard.range)) }
    WorkerLoad { worker, shard_count: held.size, load }
  })
}

fn amount(load: Load, measure: Measure) -> Int {
  if measure is :weight { load.weight } else { load.traffic + load.last_traffic }
}

// Of the least loaded workers, takes the first of those with the fewest shards.
fn Model.receiver(self, shards: [Shard<Int>], measure: Measure) -> WorkerLoad {
  all = @worker_loads(shards)
  least =
    all.filter(one => all.all(other => amount(one.load, measure) <= amount(other.load, measure)))
  least.filter(one => least.all(other => one.shard_count <= other.shard_count))[0]
}

// Makes one move of a balancing, by trying every shard. Returns false if none may move.
fn Model.make_move(self, edit shards: List<Shard<Int>>, measure: Measure) -> Bool {
  if @workers.is_empty() { return false }

  receiver = @receiver(shards, measure)
  var choices = List<(Int, Int, Int, Int)>()
  for giver in @worker_loads(shards) {
    (high, low) = (amount(giver.load, measure), amount(receiver.load, measure))
    for at, shard in shards {
      load = amount(shard.load, measure)
      if shard.worker == giver.worker and 0 < load < high - low {
        choices.push((-high, giver.worker, ((high - load) - (low + load)).abs(), at))
      }
    }
  }

  (_, _, _, at) = choices.min() else return false
  shards[at].worker = receiver.worker
  true
}

// Compares the workers in each gap between two edges, whether or not it has a key. Returns each
// handover's start, end, old worker and new worker.
fn Model.handovers(self, shards: [Shard<Int>]) -> List<(Int, Int, Worker?, Worker?)> {
  var found = List<(Int, Int, Worker?, Worker?)>()
  for start in place(:bottom)..place(:top) by 2 {
    from = @collected.last_where(shard => place(shard.range.start) <= start)?.worker
    to = shards.last_where(shard => place(shard.range.start) <= start)?.worker
    if from == to { continue }

    if found.last() is some(last) and (last.1, last.2, last.3) == (start, from, to) {
      found[found.size - 1].1 = start + 2
    } else {
      found.push((start, start + 2, from, to))
    }
  }

  found
}

fn Model.count(edit self, key: Int) {
  if @limits.traffic is not none { @loads[key].traffic += 1 }
}

// Applies a correction that may be late, and checks that it's taken just when it should be.
fn deliver(correction: Correction<Int>, edit caller: Directory<Int>) {
  before = copy caller
  is_due = if correction.generation == caller.generation {
    correction.since <= caller.version <= correction.version
  } else {
    correction.generation > caller.generation and correction.since == 0
  }

  expect caller.apply(correction) == is_due
  if is_due {
    expect caller.generation == correction.generation and caller.version == correction.version
    if correction.since == 0 { expect caller.shards() == correction.shards }
  } else {
    expect caller.generation == before.generation and caller.version == before.version
    expect caller.shards() == before.shards()
  }
}

type World {
  map: ShardMap<Int, Int>,
  model: Model,
  callers: List<Directory<Int>>,
  delayed: List<Correction<Int>> = [],
  steps_taken: Int = 0,
}

fn World.new() -> World {
  limits = Limits { weight: Bounds { lower: 5, upper: 9 }, traffic: Bounds { lower: 2, upper: 5 } }

  callers = List.filled(caller_count, Directory<Int>.new())
  World { map: ShardMap.new(limits, generation: 1), model: Model { limits }, callers }
}

// Replaces the map with an empty one. The callers keep their directories, and the old map's delayed
// corrections are still on their way.
fn World.rebuild(edit self) {
  @map = ShardMap.new(@model.limits, @map.generation() + 1)
  @model = Model { limits: @model.limits }
}

fn World.is_listed_by(self, caller: Directory<Int>) -> Bool {
  caller.shards().map(listing => (listing.id, listing.range, listing.worker))
    == @map.shards().map(shard => (shard.id, shard.range, shard.worker))
}

// Makes a request, checks its answer if it's served, and returns whether it was, with its
// correction.
fn World.request(
  edit self,
  route: Route,
  key: SmallKey,
  request: Request,
  owner: KeyRange<Int>,
) -> (Bool, Correction<Int>?) {
  reply: Reply<Int, Int?> = match request {
    :put(weight) => @map.put(route, key, @steps_taken, weight)
    :get => @map.get(route, key)
    :remove => @map.remove(route, key)
    :scan(scan) => return @scan(route, scan.range(key), scan.max_entries, owner)
  }

  match reply {
    :refused(correction) => (false, correction)
    :done(answer, correction) => {
      expect answer == @model.values[key]
      @model.count(key)
      if request is :put(weight) {
        @model.values[key] = @steps_taken
        @model.loads[key].weight = weight
      } else if request is :remove {
        @model.values[key] = none
        @model.loads[key].weight = 0
      }

      (true, correction)
    }
  }
}

fn World.scan(
  edit self,
  route: Route,
  range: KeyRange<Int>,
  max_entries: SmallPage,
  owner: KeyRange<Int>,
) -> (Bool, Correction<Int>?) {
  match @map.scan(route, range, max_entries) {
    :refused(correction) => (false, correction)
    :done(page, correction) => {
      var wanted = List<(Int, Int, Amount)>()
      for key, stored in @model.values {
        if stored is some(value) and holds(range, key) {
          wanted.push((key, value, @model.loads[key].weight))
        }
      }

      var visited = List<(Int, Int, Amount)>()
      @map.each_in(range, (key, value, weight) => visited.push((key, value, weight)))
      expect visited == wanted

      expected = wanted.filter(entry => holds(owner, entry.0)).first_items(max_entries).list()
      expect page.entries.map(entry => (entry.key, entry.value, entry.weight)) == expected
      expect wanted[expected.size..]
        == wanted.filter(entry => page.rest is some(rest) and holds(rest, entry.0))
      if page.rest is some(rest) {
        expect place(range.start) < place(rest.start) < place(range.end) and rest.end == range.end
      }

      for entry in expected { @model.count(entry.0) }
      (true, correction)
    }
  }
}

fn World.call(edit self, caller: Caller, habit: Habit, key: SmallKey, request: Request) {
  (route, start) = if request is :scan(scan) {
    (@callers[caller].route_scan(scan.range(key)), place(scan.range(key).start))
  } else {
    (@callers[caller].route(key), 4 * key + 2)
  }

  owner = @map.shards().last_where(shard => place(shard.range.start) <= start) else panic("a gap")
  is_ours = route.generation == @map.generation()
  was_current = is_ours and route.version == @map.version()
  (is_served, correction) = @request(route, key, request, owner.range)
  expect is_served == (is_ours and route.shard == owner.id and route.worker == owner.worker)
  expect is_served or not was_current
  expect (correction is none) == (is_ours and route.version == @map.version())

  if correction is some(news) {
    expect news.shards == @map.directory().shards().filter(listing => listing.id > news.since)
  }

  match habit {
    :applies | :is_overtaken => {
      if habit is :is_overtaken {
        for late in reverse @delayed { deliver(late, edit @callers[caller]) }
      }

      if correction is some(news) { expect @callers[caller].apply(news) }
      expect @callers[caller].version == @map.version() and @is_listed_by(@callers[caller])
    }
    :loses => {}
    :delays => if correction is some(news) { @delayed.push(news) }
  }
}

fn World.fix_boundary(edit self, key: Int) {
  if @model.separates(4 * key + 1) {
    expect @map.fix_boundary(key) fails SeparatesGroup {}
    return
  }

  @map.fix_boundary(key)
  @model.fixed.push_unique(key)
  @model.fixed.sort()
}

fn World.add_worker(edit self, worker: Worker, edit placed: List<Shard<Int>>) {
  if @model.workers.has(worker) {
    expect @map.add_worker(worker) fails :already_added(_)
    return
  }

  @map.add_worker(worker)
  @model.workers = (@model.workers + [worker]).sorted()
  for edit shard in placed { shard.worker = shard.worker else worker }
}

fn World.remove_worker(edit self, worker: Worker, edit placed: List<Shard<Int>>) {
  if not @model.workers.has(worker) {
    expect @map.remove_worker(worker) fails :unknown(_)
    return
  }

  if @model.workers == [worker] {
    expect @map.remove_worker(worker) fails :last(_)
    return
  }

  @map.remove_worker(worker)
  @model.workers.retain(other => other != worker)
  for weight in reverse 0..=@map.weight() {
    for at in 0..placed.size {
      if placed[at].worker == worker and placed[at].load.weight == weight {
        placed[at].worker = @model.receiver(placed, :weight).worker
      }
    }
  }
}

fn World.move_shard(edit self, key: Int, worker: Worker, edit placed: List<Shard<Int>>) {
  if not @model.workers.has(worker) {
    expect @map.move_shard(key, worker) fails :unknown(_)
    return
  }

  @map.move_shard(key, worker)
  for edit shard in placed {
    if holds(shard.range, key) { shard.worker = worker }
  }
}

fn World.step(edit self, step: Step) {
  before = copy @map.shards()
  version = @map.version()
  var placed = copy before  // The same shards, once the owner has moved any.
  @steps_taken += 1
  match step {
    :request(caller, habit, key, request) => @call(caller, habit, key, request)
    :deliver(caller) => if @delayed.pop() is some(news) { deliver(news, edit @callers[caller]) }
    :end_period => {
      @map.end_period()
      for edit load in @model.loads {
        load = Load { weight: load.weight, last_traffic: load.traffic }
      }
    }
    :keep_together(a, b) => {
      @model.groups.push_unique((min(a, b), max(a, b)))
      unfixed = @model.fixed.filter(key => @model.separates(4 * key + 1))
      expect @map.keep_together(a, b) == unfixed
      @model.fixed.retain(key => not unfixed.has(key))
    }
    :release(pick) => if not @model.groups.is_empty() {
      (first, last) = @model.groups.remove(Int(pick) % @model.groups.size)
      expect @map.release(first, last)
    }
    :fix_boundary(key) => @fix_boundary(key)
    :unfix_boundary(key) => {
      expect @map.unfix_boundary(key) == @model.fixed.has(key)
      @model.fixed.retain(other => other != key)
    }
    :limit_weight(a, b) => {
      @model.limits.weight = Bounds { lower: min(a, b), upper: max(a, b) }
      @map.set_limits(@model.limits)
    }
    :limit_traffic(a, b, is_on) => {
      bounds = Bounds { lower: min(a, b), upper: max(a, b) }
      @model.limits.traffic = if is_on { bounds } else { none }
      @map.set_limits(@model.limits)
    }
    :add_worker(worker) => @add_worker(worker, edit placed)
    :remove_worker(worker) => @remove_worker(worker, edit placed)
    :move_shard(key, worker) => @move_shard(key, worker, edit placed)
    :balance(max_moves, measure) => {
      var moves = 0
      while moves < max_moves and @model.make_move(edit placed, measure) { moves += 1 }
      expect @map.balance(max_moves, measure) == moves
    }
    :collect_handovers => {
      expect @map.collect_handovers()
          .map(it => (place(it.range.start), place(it.range.end), it.from, some(it.to)))
        == @model.handovers(before)
      @model.collected = before
    }
  }

  expect @map.shards().map(shard => shard.range) == @model.reshape(before)
  for shard in @map.shards() { expect shard.worker == @model.heir(shard.range, placed) }

  // Shards change only when they have to, and an old id never gets another range or worker.
  expect (@map.version() == version) == (@model.is_content_with(before) and placed == before)
  for shard in @map.shards() {
    expect version < shard.id <= @map.version()
      or before.any(
        earlier => earlier.id == shard.id
          and earlier.range == shard.range
          and earlier.worker == shard.worker
      )
  }

  @check()
}

fn World.check(self) {
  shards = @map.shards()
  expect shards[0].range.start == :bottom and shards[shards.size - 1].range.end == :top
  for at, shard in shards {
    expect place(shard.range.start) < place(shard.range.end)
    expect at == 0 or shards[at - 1].range.end == shard.range.start
    expect shard.load == @model.load_of(shard.range)
    expect shards.count(other => other.id == shard.id) == 1
    expect if shard.worker is some(worker) {
      @model.workers.has(worker)
    } else {
      @model.workers.is_empty()
    }
  }

  expect @model.is_content_with(shards)
  expect @map.workers() == @model.worker_loads(shards)
  expect @map.groups()
    == @model.groups.sorted().map(((first, last)) => KeyRange.inclusive(first, last))
  expect @map.fixed_boundaries() == @model.fixed
  expect @map.size() == @model.values.count(value => value is not none)
  expect @map.weight() == @model.loads.sum(load => load.weight)
  for key, value in @model.values {
    expect @map.peek(key) == value and holds(@map.shard_of(key).range, key)
  }

  for caller in @callers {
    if caller.generation == @map.generation() and caller.version == @map.version() {
      expect @is_listed_by(caller)
    }
  }
}

test "the map agrees with the model" (steps: List<Step>) {
  var world = World.new()
  for step in steps { world.step(step) }
}

// Generated lists are short, and mostly the owner's steps. These steps are mostly requests.
fn World.take_random_steps(edit self, count: Int, edit rng: random.Rng) {
  for _ in 0..count {
    key = rng.below(key_count)
    other = rng.below(key_count)
    caller = rng.below(caller_count)
    habit: Habit = match rng.below(6) {
      0 => :loses
      1 => :delays
      2 => :is_overtaken
      else => :applies
    }

    @step(match rng.below(40) {
      0..=2 => :end_period
      3 => :keep_together(key, min(key + other / 3, key_count - 1))
      4 => :release(u8(other))
      5 => :limit_weight(key, other)
      6 => :limit_traffic(key, other, caller > 0)
      7..=9 => :deliver(caller)
      10..=12 => :request(caller, habit, key, :scan(Scan {
        start: Side.all[rng.below(4)],
        end: Side.all[rng.below(4)],
        end_key: other,
        max_entries: 1 + rng.below(4),
      }))
      13..=19 => :request(caller, habit, key, :get)
      20..=27 => :request(caller, habit, key, :remove)
      else => :request(caller, habit, key, :put(other * other / 12))
    })
  }
}

test "the map agrees with the model through long runs" {
  var rng = random.new(each(0..20)), world = World.new()
  world.take_random_steps(400, edit rng)
  expect world.map.version() > 20
}

test "the map agrees with the model while the owner moves shards between workers" {
  var rng = random.new(each(0..20)), world = World.new()
  for _ in 0..150 {
    world.take_random_steps(rng.below(6), edit rng)
    worker = 1 + rng.below(worker_count)
    world.step(match rng.below(10) {
      0..=1 => :add_worker(worker)
      2..=3 => :collect_handovers
      4 => :remove_worker(worker)
      5 => :balance(rng.below(13), Measure.all[rng.below(2)])
      else => :move_shard(rng.below(key_count), worker)
    })

    if rng.below(100) == 0 { world.rebuild() }
  }
}

test "the map agrees with the model while the owner fixes boundaries among groups and workers" {
  var rng = random.new(each(0..20)), world = World.new()
  for _ in 0..150 {
    world.take_random_steps(rng.below(4), edit rng)
    (key, worker) = (rng.below(key_count), 1 + rng.below(worker_count))
    world.step(match rng.below(16) {
      0 => :add_worker(worker)
      1 => :collect_handovers
      2..=4 => :move_shard(key, worker)
      5 => :keep_together(key, rng.below(key_count))
      6..=7 => :release(u8(key))
      8..=11 => :unfix_boundary(key)
      else => :fix_boundary(key)
    })

    if rng.below(100) == 0 { world.rebuild() }
  }
}

// Each key has a shard of its own, and the loads are small, so there are ties of every kind.
test "balancing and removal agree with the model, however the shards were placed" {
  var rng = random.new(each(0..20)), world = World.new()
  world.step(:limit_weight(0, 0))
  for _ in 0..10 {
    for worker in 1..=worker_count { world.step(:add_worker(worker)) }
    (heaviest, used) = (1 + rng.below(12), 1 + rng.below(worker_count))
    for key in 0..key_count {
      world.step(:request(0, :applies, key, :put(rng.below(heaviest + 1))))
      world.step(:move_shard(key, 1 + rng.below(used)))
    }

    world.step(:balance(rng.below(13), Measure.all[rng.below(2)]))
    world.step(:remove_worker(1 + rng.below(worker_count)))
  }
}

// The maps are short-lived, so one's ids and versions often match another's.
test "the map agrees with the model while its callers outlive one rebuild after another" {
  var rng = random.new(each(0..20)), world = World.new()
  for _ in 0..20 {
    world.take_random_steps(rng.below(30), edit rng)
    world.rebuild()
  }
}

test "every range is scanned as the model says, with pages of each size" {
  // There's a gap at key 4, a key that's fenced off, and a shard (7, 8) that can hold no key.
  var world = World.new()
  world.step(:limit_traffic(0, 0, false))
  for key, weight in [1, 1, 0, 1, 9, 3, 3, 12, 12, 1, 1, 1] {
    if key != 4 { world.step(:request(0, :applies, key, :put(weight))) }
  }

  expect world.map.shards()
    .any(shard => shard.range == KeyRange { start: :after(7), end: :before(8) })

  start = each(Side.all)
  end = each(Side.all)
  max_entries = each(1, 2, 3, key_count + 1)
  for key in 0..key_count {
    for end_key in 0..key_count {
      world.call(0, :applies, key, :scan(Scan { start, end, end_key, max_entries }))
    }
  }
}
