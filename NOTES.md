# Notes

## Open questions
- **Is a request from an outdated directory refused, or carried out?** SPEC.md only says that it
  returns the correction. It always does. It's also carried out if it reached the right shard
  anyway, since otherwise a split anywhere in the map would turn away every caller.
- **Do both neighbors have to be quiet to merge?** We take it that they do. So a small shard can
  stay between two larger ones, but a shard that has just split doesn't merge straight back.
- **What if keys that are already in different shards are declared inseparable?** The boundary is
  moved out of the way at once. We don't refuse the declaration.
- **What if one key, or one inseparable group, is over an upper limit by itself?** The write is
  accepted, and the key or group gets a shard of its own, which stays over the limit.
- **Is a scan that finds nothing traffic?** It isn't, though a get that finds nothing is. So a shard
  that callers keep polling with empty scans looks quiet, and merges instead of splitting. It could
  count against the key where the scan starts, but a scan from the very bottom has no such key.
- **Does a map have to handle 100,000 shards or more?** We take it that it needn't. Each split and each
  correction passes over all the shards, so filling such a map takes quadratic time. To change that, the
  shards would go in a tree with an index by id, and `shards()` could no longer lend a list.
- **Are groups ever nested thousands deep, with no end in common?** We take it that they aren't.
  Releasing those from the outside in takes quadratic time, which an interval tree would avoid.

## Rules that must always hold
1. Every possible key belongs to exactly one shard: there are no gaps and no overlaps.
2. Keys that I declared inseparable are always in the same shard.
3. A merge never makes a shard that qualifies for splitting.
4. However old my directory is, my write goes to the shard that owns the key, or changes nothing.
5. The reply to one request brings my directory fully up to date, whether it came from this map or an
   earlier generation, and whatever late corrections get in ahead of that reply.
6. Splitting and merging never lose, repeat or change an entry.
7. No shard stays over an upper limit if it could be split.
8. A shard splits as near to its midpoint of load as its keys and groups allow.
9. Quiet neighbors that fit together are merged. No others are, unless I declare a group across them.
10. A scan returns each entry of its range once, in key order.
11. A request whose route is from another generation changes nothing.
12. No correction, however late or repeated, sets my directory back.

## Other rules
- A shard that's over both upper limits is cut at its midpoint of weight first.
- A cut leaves as little as it can on its fuller side. Of cuts that tie, one that leaves the upper
  side at least as full comes first, and then the one that's nearest to the midpoint.
- If a shard could merge with either neighbor, it takes the one with the lower keys.
- A request that's refused, or that fails, isn't counted as traffic. A get or a removal that finds
  nothing is.
- Shard ids and versions only grow, but they skip numbers.
- A correction of the version that a directory already has isn't older, so `apply` returns true.
- A scan counts as one request for each entry that it returns.
- Turning the limit on traffic off doesn't forget the requests so far. They count again if it's turned
  back on in the same period.
- The map doesn't know that nothing lies between two keys. So if 1 and 2 each get a shard of their own,
  there's an empty shard (1, 2) between them.
