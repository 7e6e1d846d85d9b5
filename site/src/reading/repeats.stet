// Finds what's in a history twice because two of its parts overlap.

// `part` numbers the table or the email that a line is in. Lines with the same likeness are alike.
pub data Sighting<K> { part: Int, likeness: K }

// Returns whether each line is a repeat.
pub fn find<K: Key + Copy>(lines: [Sighting<K>]) -> List<Bool> {
  var in_part = Map<(Int, K), Int>(), most = Map<K, Int>()
  for line in lines {
    times = (in_part.get((line.part, line.likeness)) else 0) + 1
    in_part[(line.part, line.likeness)] = times
    most[line.likeness] = max(times, most.get(line.likeness) else 0)
  }

  var seen = Map<K, Int>(), are_repeats = List<Bool>()
  for line in lines {
    before = seen.get(line.likeness) else 0
    are_repeats.push(before >= (most.get(line.likeness) else panic("every line was counted")))
    seen[line.likeness] = before + 1
  }

  are_repeats
}
