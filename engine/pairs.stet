// Finds the links that are listed twice, once from each end.
part proofs/pairs

import ./routes { Link }

// All that pairing looks at in an entry. A float can't be a key, so this has its bits.
data Listing { from: Text, to: Text, chance_bits: u64 }

fn Listing.of(from: Str, to: Str, failure_probability: F64) -> Listing {
  // 0 and -0 are the same probability.
  Listing { from, to, chance_bits: (failure_probability + 0.0).bits() }
}

// The position of each pair's later entry. An entry is paired with the earliest one before it that
// isn't yet in a pair, runs the other way, and has the same probability. Those are all alike, so
// it's enough to count them.
pub fn later_entries(links: [Link]) -> Set<Size> {
  proved require every link in links { 0.0 <= link.failure_probability <= 1.0 }
  claim every at in result { at < links.size }

  // An entry finds a pair just when more of those before it run the other way than run its way.
  claim every at, link in links {
    result.has(at) == (surplus(links[..at], link.to, link.from, link.failure_probability) > 0)
  }

  // No link is lost.
  claim every at in result { has_stand_in(links, result, at) }

  var later = Set<Size>(), unpaired = Map<Listing, Size>()
  for at, link in links {
    invariant every done in later { done < at and has_stand_in(links, later, done) }
    invariant every done, each in links[..at] {
      later.has(done) == (surplus(links[..done], each.to, each.from, each.failure_probability) > 0)
    }

    invariant every listing: Listing {
      (unpaired.get(listing) else 0)
        == max(count_of(links[..at], listing) - count_of(links[..at], listing.reversed()), 0)
    }

    invariant every listing, count in unpaired {
      count <= at and any done in 0..at {
        not later.has(done)
          and Listing.of(links[done].from, links[done].to, links[done].failure_probability)
            == listing
      }
    }

    proof listings_count_alike(links[..at], link.from, link.to, link.failure_probability)
    proof listings_count_alike(links[..at], link.to, link.from, link.failure_probability)
    if link.from == link.to { continue }
    reversed = Listing.of(link.to, link.from, link.failure_probability)
    if edit unpaired.get(reversed) is some(count) and count > 0 {
      prove every each in links {
        runs(each, link.to, link.from, link.failure_probability)
          == (Listing.of(each.from, each.to, each.failure_probability) == reversed)
      } by {
        same_bits_are_equal(each.failure_probability, link.failure_probability)
      }

      count -= 1
      later.add(at)
    } else {
      unpaired.get_or_insert(Listing.of(link.from, link.to, link.failure_probability), 0) += 1
    }
  }

  later
}

// How many more of the entries with this probability run this way than the other way.
spec fn surplus(links: [Link], from: Str, to: Str, chance: F64) -> Int {
  links.count(link => runs(link, from, to, chance))
    - links.count(link => runs(link, to, from, chance))
}

spec fn runs(link: Link, from: Str, to: Str, chance: F64) -> Bool {
  link.from == from and link.to == to and link.failure_probability == chance
}

// Whether an earlier entry that still counts runs the other way, with the same probability.
spec fn has_stand_in(links: [Link], later: Set<Size>, at: Size) -> Bool {
  at < links.size and any earlier in 0..at {
    not later.has(earlier)
      and runs(links[earlier], links[at].to, links[at].from, links[at].failure_probability)
  }
}
