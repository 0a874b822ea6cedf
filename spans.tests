import random

fn Spans.is_balanced(self) -> Bool {
  :node(node) = self else return true
  node.lean().abs() <= 1
    and node.height == 1 + max(node.lower.height(), node.upper.height())
    and node.lower.is_balanced()
    and node.upper.is_balanced()
}

test "the tree stays balanced, and answers as a plain list does" {
  var rng = random.new(each(0..10)), spans = Spans<Int>.empty, model = List<Span<Int>>()
  for turn in 0..400 {
    first = rng.below(30)
    span = (first, first + rng.below(5))
    if rng.below(400) > turn {
      spans.add(span)
      model.push_unique(span)
    } else {
      expect spans.remove(span) == model.has(span)
      model.retain(other => other != span)
    }

    var listed = List<Span<Int>>()
    spans.list_in(edit listed)
    expect listed == model.sorted() and spans.is_balanced()

    key = rng.below(30)
    expect spans.reach_from(key) == ([key] + model.filter(it => it.0 <= key).map(it => it.1)).max()
    expect spans.next_start(key, 20)
      == ([20] + model.filter(it => key < it.0).map(it => it.0)).min()
  }
}
