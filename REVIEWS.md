# Reviews

## 2027-01-08, at 72771f6

I found one bug, which is about speed. I saw no wrong answer, lost entry or panic on valid input.

From a program that imports the package, I tried:
- README.md's three examples, which print what it says.
- 900,000 random calls of every kind, on odd Text keys, with up to 250 shards, huge weights, messages as
  JSON, late corrections, and scans that ran while the shards changed.
- The smallest and largest keys, the largest worker, generation and total weight, optional values, forged
  routes and invalid arguments.
- Timing loads, groups, fixed boundaries and balancing, with one order or weight changed at a time.

### Bug: puts just above many light entries take quadratic time

Each case has Int keys, one directory that uses `send`, and no groups, workers or limit on traffic.

| Input | Took | To compare |
|-|-|-|
| A queue, with weight limits of 50 and 200. For each 250 keys in turn from 0 to 2,000,000, put them with weight 1, and then put them again with weight 0, as done. | 132 s | Under 1 s if the keys that are done are removed instead |
| With the same limits, put keys 0 to 999,999 with weight 0. Then put each with weight 1, in descending order. | 65 s | 0.15 s in ascending order |
| Weights in bytes, with limits of 16,000,000 and 64,000,000. Put keys 0 to 999,999 with weight 16. Then put each with weight 300,000, in descending order. | 77 s | 0.19 s in ascending order |

I stopped the first case at 4,000,000 keys, and the second at 3,000,000, after 400 s each. Their
comparisons took 0.35 s and 0.73 s.

Each should take seconds at most. They're plain puts, and none of the cases in the table reaches 10,000
shards, so NOTES.md's exception for 100,000 doesn't apply. README.md does say that a split by weight reads
the entries below the midpoint, but not that this can add up to minutes.

### For the owner to decide

README.md or NOTES.md allows each of these, but they could hurt a user.

1. **Groups can undo a whole division unnoticed.** In README.md's example of fixed boundaries, also call
   `map.keep_together(key, key + 15)` before putting every 16th key. All seven boundaries are unfixed, and
   worker 1 ends up with all 50,000 keys. The only sign is `keep_together`'s result, which can be ignored
   without a warning. Should the call fail, as NOTES.md asks, or should its result have to be used?
2. **A worker can serve a write that no handover tells of.** Collect, move a shard from worker 1 to 2, put
   a key there, and move it back. There are no handovers, though worker 2 took the write. Likewise, add
   worker 1, load it, add worker 2 and balance, without collecting in between. The handovers are all from
   none, so README.md's loop ships nothing from worker 1. Should README.md tell owners to collect before
   they serve writes to a shard that has changed worker?
3. **A restored copy of a map can lock its callers out.** With weight limits of 0 and 10, copy an empty map.
   Put 10 and 20 in the original, at weight 6, and take its directory. A put of 5 to the copy with that
   directory fails with `StillRefused` after 100 tries. This is the known limit on two maps of one
   generation, but a copy can't be given a new one. Should it be possible?
4. **Entries of weight 0 count for nothing when a merge picks a worker.** A shard of 1,000 of them on
   worker 2 merged with an empty one on worker 1, and all 1,000 had to be shipped. Should that tie go to the
   worker with more entries?
5. **Balancing by traffic does nothing if traffic was never limited.** It answers 0, just as it does when
   the workers are even. Should it fail?

## 2027-01-08, a second review, at 47d08a2

The code is the same as above, so I looked elsewhere. I found two more bugs, both about the speed of
groups. I saw no wrong answer, lost entry or panic.

From a program that imports the package, I tried:
- 800,000 random calls, on keys of Int, u64, i128, Bool, bytes, lists of Text, tuples and records. I
  checked the worker after each split, merge, removal and balancing against a model written from the
  ticket for workers, since those are only tested.
- In the same runs, scans and `each_in` over empty and reversed ranges, pages sent as JSON and as bytes,
  `size`, and a corrected directory's `shards`.
- The demo, weights that double 62 times, removing a worker from a divided empty map, and balancing from
  uneven starts. With 10,000 shards on 100 workers, that took 31 ms at most.
- Timing groups on a map that's already loaded, groups inside another, emptying a map, lowering its limits,
  a hot key that moves, and hundreds of callers.

Both bugs have Int keys, entries of weight 1 that were put in ascending order, and no workers or limit on
traffic.

### Bug: trimming a group from the top takes quadratic time if it has small groups inside

1. With weight limits of 50 and 200, put keys 0 to 199,999.
2. Declare each pair inseparable: (0, 1), (2, 3) and so on. Then declare (0, 199999).
3. Give up the top pair, by `keep_together(0, last - 2)` and then `release(0, last)`. Repeat that until
   the large group has four keys.

Steps 2 and 3 took **257 s**, and 58 s with half as many keys. Giving up the bottom pair each time instead
took 0.14 s, and the two directions should take about as long.

The groups are never nested more than three deep, and there are fewer than 4,000 shards, so neither of
NOTES.md's exceptions applies. README.md says that `release` reads the groups that only the released one
enclosed, which here is one pair for each call.

### Bug: growing a group over the entries of large shards takes minutes

1. With weight limits of 125,000 and 500,000, put keys 0 to 999,999.
2. Call `keep_together(0, key)` for each key, in ascending order.

Step 2 took **368 s**, and 80 s with half the keys and half the limits. It should take seconds at most, as
there are only a few shards, and nothing is released. The same calls took 0.02 s in descending order, and
0.4 s if each came just before its key's put, as in test/scaling.stet.

The groups needn't be nested. With 300,000 keys and limits of 12,500 and 50,000, a chain of
`keep_together(key - 1, key)` took 5.4 s, just as the calls above did. Unlike the first review's bug, this
one needs no light entries, and the slow calls aren't puts.

### For the owner to decide

README.md allows both of these, but they could hurt a user. They carry on the list above.

6. **A load can starve a slower caller whose key it never touches.** With weight limits of 50 and 200 and
   one worker, one caller puts keys 0, 1, 2 and so on. Another `send`s a put of 1,000,000,000, and 250 of
   the first one's puts arrive while each try is on its way. It fails with `StillRefused` after 100 tries,
   since the last shard has always split again, though every route named the right worker. Should such a
   request be served, or should README.md warn of this?
7. **Many callers make requests much slower while the map grows.** With the same limits and 3,000,000
   keys, put 1,000,000 more in ascending order, which ends with 40,000 shards. That took 0.5 s from one
   directory, and 39 s from 500 that took turns. README.md says that a correction passes over the list of
   shards, but its 2 µs for a request was measured with four callers. Should hundreds be fast too?
