#!/bin/sh
# Releases a program that imports the package, with several types of keys and values. That mustn't
# depend on proving the package's claims again, since the search may not succeed for those types.
set -eu

package=$PWD
program=$(mktemp -d)
trap 'rm -rf "$program"' EXIT
cd "$program"
stet new . tool empty
stet add "$package" local/shardmap
rm -f src/*.tests

cat > src/main.stet <<'STET'
import local/shardmap { Bounds, Directory, KeyRange, Limits, ShardMap }

data Account { region: Text, number: u32 }

Account is Ordered

// Makes each kind of call, and returns how many entries are left.
fn use<K: Key + Ordered + Copy + Owned, V: Copy + Owned>(one: K, other: K, value: V) -> Int {
  limits = Limits { weight: Bounds { lower: 30, upper: 100 } }
  generation = Env.args()[0].to_int() else panic("the generation isn't a number")
  var map = ShardMap<K, V>.new(limits, generation)
  map.fix_boundary(one)
  map.fix_boundary(other)
  map.keep_together(one, other)
  if map.fixed_boundaries().size != 1 or not map.unfix_boundary(one) { panic("a boundary is astray") }
  map.add_worker(Env.args()[1].to_int() else panic("the worker isn't a number"))
  map.add_worker(2)
  var directory = map.directory()
  _ = directory.send(one, route => map.put(route, one, value, weight: 140))
  _ = directory.send(other, route => map.get(route, other))
  _ = directory.send(other, route => map.remove(route, other))
  _ = map.release(one, other)
  map.set_limits(limits)
  map.end_period()
  map.move_shard(one, 2)
  map.balance(10, :weight)
  map.remove_worker(2)
  if map.workers().size != 1 or map.collect_handovers().size != 1 { panic("a shard is astray") }
  range = KeyRange<K>.inclusive(one, other)
  directory.send_scan(range, route => map.scan(route, range, 100)).entries.size
}

fn main() {
  east = Account { region: "east", number: 1 }
  west = Account { region: "west", number: 1 }
  counts = [
    use<Int, Int>(1, 2, 3),
    use<u64, ()>(1, 2, ()),
    use<Text, Text>("a", "b", "c"),
    use<List<u8>, Text>([1], [2], "c"),
    use<(Text, Int), F64>(("a", 1), ("a", 2), 1.5),
    use<Account, Map<Text, Int>>(east, west, Map()),
  ]

  Console.print("{counts.sum()}")
}
STET

stet release > release.log 2>&1 || { cat release.log; exit 1; }
if grep '^Proved' release.log; then
  echo "the importer had to prove claims: is there a proved require on a pub function?"
  exit 1
fi

test "$(out/main 1 1)" = 6

for arguments in '0 1' '-1 1' '1 0' '1 -1'; do
  if out/main $arguments 2> panic.log || ! grep -q 'Where' panic.log; then
    echo "a generation and a worker of $arguments weren't rejected"
    cat panic.log
    exit 1
  fi
done
