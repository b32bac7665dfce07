import random

// Each number has up to three bits set, so that paths part at every level and keys often tie.
fn scattered(edit rng: random.Rng, bits: Int) -> Int {
  var number = 0
  for _ in 0..rng.below(4) { number |= 1 << rng.below(bits) }
  number
}

fn Node.depth(self) -> Int {
  fork = @fork else return 0
  1 + max(fork.low.depth(), fork.high.depth())
}

fn count_forks(first: Fork?) -> Int {
  fork = first else return 0
  1 + count_forks(fork.low.fork) + count_forks(fork.high.fork)
}

test "the index agrees with a Map, and keeps no more forks than it has needed at once" (seed: u32) {
  var rng = random.new(u64(seed)), zones = Zones.new(), entries = Map<Key, Ends>(), most = 0
  bits = [2, 8, 52][rng.below(3)]
  for _ in 0..200 {
    ends = [scattered(edit rng, bits), 0, scattered(edit rng, bits), 1 << rng.below(53)]
    var key = Key { first: scattered(edit rng, bits), serial: scattered(edit rng, 63) }
    if rng.below(2) == 0 and rng.choice(entries.keys()) is some(known) { key = known }
    if not entries.has(key) {
      zones.add(key, ends)
      entries[key] = ends
    } else if rng.below(3) == 0 {
      zones.update(key, ends)
      entries[key] = ends
    } else {
      zones.remove(key)
      _ = entries.swap_remove(key)
    }

    page = scattered(edit rng, bits)
    for zone in Zone.all {
      lowest =
        entries.filter((_, each) => page < each[Int(zone)]).map((each, _) => each.first).min()
      expect zones.next(zone, page)?.key.first == lowest
      if zones.next(zone, page) is some(found) {
        expect page < found.end and found.end == entries[found.key][Int(zone)]
      }
    }

    most = max(most, entries.size)
    expect count_forks(zones.root.fork) + count_forks(zones.spare) == most - 1
  }
}

test "keys that come in order make a shallow tree, whether they're on one page or many" {
  var zones = Zones.new()
  stride = each(0, 1, 1 << 40)
  for serial in 0..1024 { zones.add(Key { first: stride * serial, serial }, [1; 4]) }
  expect zones.root.depth() == 10
}
