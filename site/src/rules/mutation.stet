// The changes that the page offers to make to a pattern.
import random
import ./pattern { Pattern, Swap, keeps_locks }
import ./tune { is_same_loop, sound_alike }

pub data Mutation { swap: Swap, outcome: Pattern }

spec fn is_audible(pattern: Pattern, swap: Swap) -> Bool {
  pattern.can_swap(swap) and not sound_alike(pattern, pattern.swapped(swap))
}

// Every swap that can be heard. Two throws may trade landings and play the same loop, either as it
// was or begun at another point.
pub fn mutations(pattern: Pattern) -> List<Mutation> {
  claim every offer in result {
    pattern.can_swap(offer.swap) and offer.outcome == pattern.swapped(offer.swap)
  }

  claim every offer in result { keeps_locks(pattern.throws, offer.outcome.throws) }
  claim every offer in result { not sound_alike(pattern, offer.outcome) }
  claim every swap: Swap {
    if is_audible(pattern, swap) {
      any offer in result { offer.swap == swap }
    }
  }

  var found = List<Mutation>()
  swaps = pattern.swaps()
  for done, swap in swaps {
    invariant every earlier in swaps[..done] {
      if is_audible(pattern, earlier) {
        any offer in found { offer.swap == earlier }
      }
    }

    outcome = pattern.swapped(swap)
    if not is_same_loop(pattern, outcome) { found.push(Mutation { swap, outcome }) }
  }

  found
}

// What the page offers: the mutations of the throw in `slot`, or all of them. They're mixed up, so
// that the first few aren't all at the start of the loop.
pub fn offers(pattern: Pattern, slot: Int?) -> List<Mutation> {
  claim every offer in result { keeps_locks(pattern.throws, offer.outcome.throws) }
  claim every offer in result { not sound_alike(pattern, offer.outcome) }
  claim is_permutation(
    result,
    mutations(pattern).filter(offer => slot.map(it => offer.changes(it)) else true),
  )

  var found = mutations(pattern)
  if slot is some(chosen) { found.retain(offer => offer.changes(chosen)) }
  var rng = random.new(pattern.numbers().to_int() else panic("a pattern is at most 16 digits"))
  rng.shuffle(edit found)
  found
}

pub fn Mutation.changes(self, slot: Int) -> Bool {
  slot == @swap.slot or slot == @outcome.partner(@swap)
}
