// Finds the links that are listed twice, once from each end.
import ./routes { Link }

// All that pairing looks at in an entry. A float can't be a key, so this has its bits.
data Listing { from: Text, to: Text, chance_bits: u64 }

fn Listing.of(from: Str, to: Str, failure_probability: F64) -> Listing {
  // 0 and -0 are the same probability.
  Listing { from, to, chance_bits: (failure_probability + 0.0).bits() }
}

// The position of each pair's later entry. An entry is paired with the earliest one before it that
// isn't yet in a pair, runs the other way, and has the same probability. Those are all alike, so
// it's enough to count them.
pub fn later_entries(links: [Link]) -> Set<Size> {
  var later = Set<Size>(), unpaired = Map<Listing, Size>()
  for at, link in links {
    if link.from == link.to { continue }
    reversed = Listing.of(link.to, link.from, link.failure_probability)
    if edit unpaired.get(reversed) is some(count) and count > 0 {
      count -= 1
      later.add(at)
    } else {
      unpaired.get_or_insert(Listing.of(link.from, link.to, link.failure_probability), 0) += 1
    }
  }

  later
}
