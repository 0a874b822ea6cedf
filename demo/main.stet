// A photo store, keyed by album and number, whose shards follow its size and its visitors.

import shardmap { Bounds, Directory, KeyRange, Limits, ShardMap }

type Photos = ShardMap<Text, Text>

fn show(title: Str, photos: Photos) {
  Console.print("{title} (version {photos.version()})")
  for shard in photos.shards() {
    name = "  shard {shard.id}".pad_end(12)
    range = "{shard.range}".pad_end(24)
    Console.print("{name}{range}weight {shard.load.weight}, traffic {shard.load.traffic}")
  }
}

fn main() {
  limits = Limits {
    weight: Bounds { lower: 40, upper: 100 },  // In megabytes.
    traffic: Bounds { lower: 5, upper: 20 },   // In requests per period.
  }

  // No caller outlives this program, so there's no earlier generation to stay above.
  var photos = Photos.new(limits, generation: 1)
  var uploader = Directory<Text>.new(), visitor = photos.directory()

  photos.keep_together("paris/0", "paris/9")
  for album in ["alps", "paris", "rome"] {
    for number in 1..=6 {
      key = "{album}/{number}"
      _ = uploader.send(
        key,
        route => photos.put(route, key, "photo {number} of {album}", weight: 20),
      )
    }
  }

  show("After the uploads. Paris is too heavy, but inseparable", photos)

  // `send` does this for you. By hand, it shows what an outdated caller is told.
  if photos.get(visitor.route("rome/2"), "rome/2") is :refused(correction) {
    visitor.apply(correction)
    Console.print(
      "A visitor at version {correction.since} is told of {correction.shards.size} shards"
    )
  }

  photos.end_period()
  for _ in 0..30 {
    _ = visitor.send("rome/2", route => photos.get(route, "rome/2"))
  }

  show("One photo is popular", photos)

  _ = photos.release("paris/0", "paris/9")
  for number in 1..=6 {
    for key in ["alps/{number}", "paris/{number}"] {
      _ = uploader.send(key, route => photos.remove(route, key))
    }
  }

  photos.end_period()
  photos.end_period()
  show("Two albums are deleted, and the visitors have left", photos)

  var rest = some(KeyRange<Text>.all()), names = List<Text>()
  while rest is some(range) {
    page = visitor.send_scan(range, route => photos.scan(route, range, 4))
    for entry in page.entries { names.push(entry.key) }
    rest = page.rest
  }

  Console.print("Still stored: {names.join(" ")}")
}
