# Notes

## Open questions
- May `shards()` return a copy, in place of a borrowed slice? The slice needs the shards in one list, and a
  call that changes their number shifts those above it. That leaves a gap in rule 23, for jobs in which
  nearly every put splits or merges. Putting each of a million keys at weight 300 and then 1, with limits
  of 50 and 200, takes 6 s in ascending order and 27 s in descending, so a few million would take minutes.
  A tree would mend that, but each call of `shards()` would then read every shard. For now it's a slice.

## Rules that must always hold
1. Every possible key belongs to exactly one shard: there are no gaps and no overlaps.
2. Keys that I declared inseparable are always in the same shard.
3. A merge never makes a shard that qualifies for splitting.
4. However old my directory is, my write goes to the shard that owns the key, or changes nothing.
5. The reply to one request brings my directory fully up to date, whether it came from this map or an
   earlier generation, and whatever late corrections get in ahead of that reply.
6. Splitting and merging never lose, repeat or change an entry.
7. No shard stays over an upper limit if it could be split.
8. A shard splits as near to its midpoint of load as its keys and groups allow.
9. Quiet neighbors that fit together are merged, unless the boundary between them is fixed. No others
   are, unless I declare a group across them.
10. A scan returns each entry of its range once, in key order.
11. A request whose route is from another generation changes nothing.
12. No correction, however late or repeated, sets my directory back.
13. Once there are workers, every shard is on exactly one current worker.
14. However old my directory is, a request is served only if its route names the worker that holds the
    key now.
15. Applying each collection of handovers in turn tells me the true worker of every key.
16. Within a generation, a shard's id always means one range on one worker.
17. A shard that a split or a merge makes goes to a worker that held part of its range.
18. Never collecting the handovers doesn't make memory grow.
19. A shard begins at every key that the map lists as a fixed boundary.
20. Fixing and unfixing never lose, repeat or change an entry.
21. A group outranks a fixed boundary, whichever came first. Fixing one that would separate a group fails.
    Declaring a group across fixed boundaries succeeds, unfixes them, and answers with their keys.
22. If I collect and ship after each call that changes the version, no write is left on the wrong worker.
23. The order in which I put keys, or grow or trim a group, never turns a job of seconds into one of
    minutes, unless there are 100,000 shards or more, or groups are nested thousands deep.

## Other rules
- A request from an outdated directory of the map's generation is carried out if it reached the right
  shard anyway. It returns the correction either way.
- Both neighbors have to be quiet to merge. So a small shard can stay between two larger ones.
- If keys in different shards are declared inseparable, the boundary is moved out of the way at once.
- A write is accepted even if it puts one key, or one inseparable group, over an upper limit by itself.
  The key or group gets a shard of its own, which stays over the limit.
- A map of 100,000 shards or more needn't be fast. Nor need groups that are nested thousands deep.
  Having hundreds of callers is ordinary use.
- A shard that's over both upper limits is cut at its midpoint of weight first.
- A cut leaves as little as it can on its fuller side. Of cuts that tie, one that leaves the upper
  side at least as full comes first, and then the one that's nearest to the midpoint.
- If a shard could merge with either neighbor, it takes the one with the lower keys.
- A request that's refused, or that fails, isn't counted as traffic. A get or a removal that finds
  nothing is.
- Shard ids and versions only grow, but they skip numbers, and start again in each generation.
- A correction of the version that a directory already has isn't older, so `apply` returns true.
- A scan counts as one request for each entry that it returns, so an empty scan isn't traffic.
- Turning the limit on traffic off doesn't forget the requests so far. They count again if it's turned
  back on in the same period.
- The map doesn't know that nothing lies between two keys. So if 1 and 2 each get a shard of their own,
  there's an empty shard (1, 2) between them.
- A worker that held only an empty part of a new shard's range, even (1, 2), still held part of it. So
  it can win the shard on a tie at a weight of 0.
- A request is judged by the worker that holds its key when it arrives. If it causes a merge that takes
  the key to another worker, it's still served, and its correction names the new one.
- Balancing a map that has no workers makes no moves, and doesn't fail.
- One balancing may move a shard more than once. Each move counts, and gives it a new id.
- A boundary can be fixed at a group's first key, since that separates nothing.
- Releasing a group doesn't bring back the fixed boundaries that it unfixed.
- A shard (1, ..) doesn't begin at 2. So fixing 2 cuts it, and leaves an empty (1, 2) unless that merges.
- The answer of `keep_together` may be ignored, so that importers keep working.
- A copy of a map keeps its generation. To restore a map, rebuild it with a higher one.
- A merge picks its worker by weight, and not by the number of entries.
- Balancing by traffic, where none was counted, makes no moves and doesn't fail.
- A request that names a shard that's gone is refused, even if it names the right worker. So a slow caller
  can run out of tries while its shard keeps splitting.
