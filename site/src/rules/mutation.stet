// The changes that the page offers to make to a pattern.
import ./pattern { Pattern, Swap, keeps_locks }
import ./tune { melody }

pub data Mutation { swap: Swap, outcome: Pattern }

// Every swap that can be heard. Two throws at one key may trade landings and play the same tune.
pub fn mutations(pattern: Pattern) -> List<Mutation> {
  claim every offer in result {
    pattern.can_swap(offer.swap) and offer.outcome == pattern.swapped(offer.swap)
  }

  claim every offer in result { keeps_locks(pattern.throws, offer.outcome.throws) }
  claim every offer in result { melody(offer.outcome) != melody(pattern) }

  var offers = List<Mutation>()
  for swap in pattern.swaps() {
    outcome = pattern.swapped(swap)
    if melody(outcome) != melody(pattern) { offers.push(Mutation { swap, outcome }) }
  }

  offers
}

pub fn Mutation.changes(self, slot: Int) -> Bool {
  slot == @swap.slot or slot == @outcome.partner(@swap)
}
