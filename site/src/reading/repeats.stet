// Finds what's in a history twice because two of its parts overlap.

// `part` numbers the table or the email that a line is in. Lines with the same likeness are alike.
pub data Sighting<K> { part: Int, likeness: K }

spec fn times<K: Key + Copy>(likeness: K, lines: [Sighting<K>]) -> Int {
  lines.count(it => it.likeness == likeness)
}

spec fn times_in<K: Key + Copy>(part: Int, likeness: K, lines: [Sighting<K>]) -> Int {
  lines.count(it => it.part == part and it.likeness == likeness)
}

// Returns whether each line is a repeat.
pub fn find<K: Key + Copy>(lines: [Sighting<K>]) -> List<Bool> {
  // A line is a repeat just if as many like it have come before it as any one part has.
  claim result.size == lines.size
  claim every at, line in lines {
    result[at] == every part: Int {
      times_in(part, line.likeness, lines) <= times(line.likeness, lines[..at])
    }
  }

  // Nothing that she bought is lost altogether.
  claim every at, line in lines {
    not result[at] or lines[..at].any(it => it.likeness == line.likeness)
  }

  var in_part = Map<(Int, K), Int>(), most = Map<K, Int>()
  for at, line in lines {
    invariant every part: Int {
      every likeness: K {
        (in_part.get((part, likeness)) else 0) == times_in(part, likeness, lines[..at])
      }
    }

    invariant every part: Int {
      every likeness: K {
        (in_part.get((part, likeness)) else 0) <= (most.get(likeness) else 0)
      }
    }

    invariant every likeness, count in most {
      any part: Int { in_part.get((part, likeness)) == count }
    }

    count = (in_part.get((line.part, line.likeness)) else 0) + 1
    in_part[(line.part, line.likeness)] = count
    most[line.likeness] = max(count, most.get(line.likeness) else 0)
  }

  var seen = Map<K, Int>(), are_repeats = List<Bool>()
  for at, line in lines {
    invariant every likeness: K { (seen.get(likeness) else 0) == times(likeness, lines[..at]) }

    before = seen.get(line.likeness) else 0
    are_repeats.push(before >= (most.get(line.likeness) else panic("every line was counted")))
    seen[line.likeness] = before + 1
  }

  are_repeats
}
