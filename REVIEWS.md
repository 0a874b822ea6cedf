# Reviews

## 2027-01-08, at 72771f6

I found one bug, which is about speed. I saw no wrong answer, lost entry or panic on valid input.

From a program that imports the package, I tried:
- README.md's three examples, which print what it says.
- 900,000 random calls of every kind, on odd Text keys, with up to 250 shards, huge weights, messages as
  JSON, late corrections, and scans that ran while the shards changed.
- The smallest and largest keys, the largest worker, generation and total weight, optional values, forged
  routes and invalid arguments.
- Timing loads, groups, fixed boundaries and balancing, with one order or weight changed at a time.

### Bug: puts just above many light entries take quadratic time

Each case has Int keys, one directory that uses `send`, and no groups, workers or limit on traffic.

| Input | Took | To compare |
|-|-|-|
| A queue, with weight limits of 50 and 200. For each 250 keys in turn from 0 to 2,000,000, put them with weight 1, and then put them again with weight 0, as done. | 132 s | Under 1 s if the keys that are done are removed instead |
| With the same limits, put keys 0 to 999,999 with weight 0. Then put each with weight 1, in descending order. | 65 s | 0.15 s in ascending order |
| Weights in bytes, with limits of 16,000,000 and 64,000,000. Put keys 0 to 999,999 with weight 16. Then put each with weight 300,000, in descending order. | 77 s | 0.19 s in ascending order |

I stopped the first case at 4,000,000 keys, and the second at 3,000,000, after 400 s each. Their
comparisons took 0.35 s and 0.73 s.

Each should take seconds at most. They're plain puts, and none of the cases in the table reaches 10,000
shards, so NOTES.md's exception for 100,000 doesn't apply. README.md does say that a split by weight reads
the entries below the midpoint, but not that this can add up to minutes.

### For the owner to decide

README.md or NOTES.md allows each of these, but they could hurt a user.

1. **Groups can undo a whole division unnoticed.** In README.md's example of fixed boundaries, also call
   `map.keep_together(key, key + 15)` before putting every 16th key. All seven boundaries are unfixed, and
   worker 1 ends up with all 50,000 keys. The only sign is `keep_together`'s result, which can be ignored
   without a warning. Should the call fail, as NOTES.md asks, or should its result have to be used?
2. **A worker can serve a write that no handover tells of.** Collect, move a shard from worker 1 to 2, put
   a key there, and move it back. There are no handovers, though worker 2 took the write. Likewise, add
   worker 1, load it, add worker 2 and balance, without collecting in between. The handovers are all from
   none, so README.md's loop ships nothing from worker 1. Should README.md tell owners to collect before
   they serve writes to a shard that has changed worker?
3. **A restored copy of a map can lock its callers out.** With weight limits of 0 and 10, copy an empty map.
   Put 10 and 20 in the original, at weight 6, and take its directory. A put of 5 to the copy with that
   directory fails with `StillRefused` after 100 tries. This is the known limit on two maps of one
   generation, but a copy can't be given a new one. Should it be possible?
4. **Entries of weight 0 count for nothing when a merge picks a worker.** A shard of 1,000 of them on
   worker 2 merged with an empty one on worker 1, and all 1,000 had to be shipped. Should that tie go to the
   worker with more entries?
5. **Balancing by traffic does nothing if traffic was never limited.** It answers 0, just as it does when
   the workers are even. Should it fail?
