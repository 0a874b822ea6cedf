// A set of spans of keys, which says in logarithmic time how far they reach from any key.

// A first and a last key.
pub type Span<K: Key + Ordered + Copy + Owned> = (K, K)

// An AVL tree, in order of first key and then of last.
pub type Spans<K: Key + Ordered + Copy + Owned> = empty | node(Node<K>)

pub type Node<K: Key + Ordered + Copy + Owned> {
  span: Span<K>,
  reach: K,  // The highest last key in this node and those below it.
  height: Size = 1,
  lower: Spans<K> = :empty,
  upper: Spans<K> = :empty,
}

pub spec fn Spans.all(self) -> [Span<K>] {
  if self is :node(node) { node.lower.all() + [node.span] + node.upper.all() } else { [] }
}

spec fn Node.all(self) -> [Span<K>] { @lower.all() + [@span] + @upper.all() }

pub spec fn Spans.is_valid(self) -> Bool {
  :node(node) = self else return true
  node.lower.is_valid() and node.upper.is_valid() and node.is_in_order() and node.has_true_reach()
}

spec fn Node.is_in_order(self) -> Bool {
  (every span in @lower.all() { span < @span }) and every span in @upper.all() { @span < span }
}

spec fn Node.has_true_reach(self) -> Bool {
  (every span in @all() { span.1 <= @reach }) and any span in @all() { span.1 == @reach }
}

// Whether it's valid, except perhaps for its own reach.
spec fn Node.can_be_mended(self) -> Bool {
  @lower.is_valid() and @upper.is_valid() and @is_in_order()
}

internal fn Spans.add(edit self, span: Span<K>) {
  proved require @is_valid()
  claim @is_valid()
  claim every other: Span<K> {
    @all().has(other) == ((old self).all().has(other) or other == span)
  }

  decreases @all().size

  :node(node) = edit self else {
    self = :node(Node { span, reach: span.1 })
    return
  }

  if span == node.span { return }
  if span < node.span { node.lower.add(span) } else { node.upper.add(span) }
  node.mend()
}

// Returns false if it had no such span.
internal fn Spans.remove(edit self, span: Span<K>) -> Bool {
  proved require @is_valid()
  claim @is_valid() and result == (old self).all().has(span)
  claim every other: Span<K> {
    @all().has(other) == ((old self).all().has(other) and other != span)
  }

  decreases @all().size

  :node(node) = edit self else return false
  if span != node.span {
    was_there = if span < node.span { node.lower.remove(span) } else { node.upper.remove(span) }
    node.mend()
    return was_there
  }

  if node.upper.pop_first() is some(next) {
    node.span = next
    node.mend()
  } else {
    self = replace(edit node.lower, :empty)
  }

  true
}

fn Spans.pop_first(edit self) -> Span<K>? {
  proved require @is_valid()
  claim @is_valid() and (result is none) == (old self is :empty)
  claim if result is some(first) {
    (old self).all() == [first] + @all() and every span in @all() { first < span }
  } else {
    self is :empty
  }

  decreases @all().size

  :node(node) = edit self else return none
  if node.lower.pop_first() is some(first) {
    node.mend()
    return first
  }

  own = copy node.span
  self = replace(edit node.upper, :empty)
  own
}

// Returns the furthest that a span reaches if it starts at or below this key, or else the key.
internal fn Spans.reach_from(self, key: K) -> K {
  proved require @is_valid()
  claim key <= result and every span in @all() {
    if span.0 <= key { span.1 <= result }
  }

  claim result == key or any span in @all() { span.0 <= key and span.1 == result }

  :node(node) = self else return key
  if key < node.span.0 { return node.lower.reach_from(key) }

  reach = max(node.span.1, node.upper.reach_from(key))
  if node.lower is :node(lower) { max(reach, lower.reach) } else { reach }
}

// Returns the lowest first key between these two, or else the limit.
internal fn Spans.next_start(self, key: K, limit: K) -> K {
  proved require @is_valid()
  claim result <= limit and every span in @all() {
    if key < span.0 { result <= span.0 }
  }

  claim result == limit or any span in @all() { key < span.0 and span.0 == result }

  :node(node) = self else return limit
  if node.span.0 <= key { return node.upper.next_start(key, limit) }
  min(node.span.0, node.lower.next_start(key, limit))
}

// Adds the spans to the list, in order.
pub fn Spans.list_in(self, edit list: List<Span<K>>) {
  :node(node) = self else return
  node.lower.list_in(edit list)
  list.push(node.span)
  node.upper.list_in(edit list)
}

fn Spans.height(self) -> Size {
  if self is :node(node) { node.height } else { 0 }
}

// How much higher its upper side is.
fn Node.lean(self) -> Int { @upper.height() - @lower.height() }

// Restores the balance and the reach, after one side has changed.
fn Node.mend(edit self) {
  proved require @can_be_mended()
  claim @can_be_mended() and @has_true_reach() and @all() == (old self).all()

  if @lean() > 1 {
    if edit @upper is :node(upper) and upper.lean() < 0 { upper.lift_lower() }
    @lift_upper()
  } else if @lean() < -1 {
    if edit @lower is :node(lower) and lower.lean() > 0 { lower.lift_upper() }
    @lift_lower()
  } else {
    @measure()
  }
}

// Rotates the node, so that its upper child takes its place.
fn Node.lift_upper(edit self) {
  proved require @can_be_mended()
  claim @can_be_mended() and @has_true_reach() and @all() == (old self).all()

  if replace(edit @upper, :empty) is :node(child) {
    var parent = replace(edit self, child)
    parent.upper = replace(edit @lower, :empty)
    parent.measure()
    @lower = :node(parent)
  }

  @measure()
}

fn Node.lift_lower(edit self) {
  proved require @can_be_mended()
  claim @can_be_mended() and @has_true_reach() and @all() == (old self).all()

  if replace(edit @lower, :empty) is :node(child) {
    var parent = replace(edit self, child)
    parent.lower = replace(edit @upper, :empty)
    parent.measure()
    @upper = :node(parent)
  }

  @measure()
}

// Works out the height and the reach from those of its children.
fn Node.measure(edit self) {
  proved require @lower.is_valid() and @upper.is_valid()
  claim @has_true_reach()

  @height = max(@lower.height(), @upper.height())
  @height += 1
  @reach = @span.1
  if @lower is :node(lower) and @reach < lower.reach { @reach = lower.reach }
  if @upper is :node(upper) and @reach < upper.reach { @reach = upper.reach }
}
