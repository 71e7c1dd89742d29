// Lemmas about pairing.
part of pairs

spec fn Listing.reversed(self) -> Listing { Listing { ..self, from: @to, to: @from } }

spec fn count_of(links: [Link], listing: Listing) -> Int {
  links.count(link => Listing.of(link.from, link.to, link.failure_probability) == listing)
}

// Comparing listings is the same as comparing ends and probabilities.
proof fn listings_count_alike(links: [Link], from: Str, to: Str, chance: F64) {
  require 0.0 <= chance <= 1.0, every link in links { 0.0 <= link.failure_probability <= 1.0 }
  claim count_of(links, Listing.of(from, to, chance))
    == links.count(link => runs(link, from, to, chance))

  prove every link in links {
    (Listing.of(link.from, link.to, link.failure_probability) == Listing.of(from, to, chance))
      == runs(link, from, to, chance)
  }
}

proof fn same_bits_are_equal(a: F64, b: F64) {
  require 0.0 <= a <= 1.0, 0.0 <= b <= 1.0
  claim ((a + 0.0).bits() == (b + 0.0).bits()) == (a == b)
}
