// The mutations on offer, a few at a time.
import icons { Icon }
import ../rules/mutation { Mutation, offers }
import ../state/studio
import ./sketch { Sketch }

const offers_per_page = 4

pub view Mutations() {
  live all = offers(studio.pattern, studio.selected)
  live pages = @all.size.ceil_div(offers_per_page)
  var turns = 0
  live first = @turns % max(@pages, 1) * offers_per_page
  live shown = @all[@first..min(@first + offers_per_page, @all.size)]

  <section class="mutations" aria-label="Mutations" tabindex="-1">
    <header class="row">
      <h2>
        if studio.selected is some(slot) { "Mutate beat {slot + 1}" } else { "Mutate" }
      </h2>
      <span class="muted count">"{@all.size} possible"</span>
      <button class="ghost small end" disabled={@pages < 2} on.click={@turns += 1}>
        <Icon name={icons.shuffle}/>"Show others"
      </button>
    </header>
    for place, offer in @shown key place { <Offer offer={offer}/> }
    if @all.is_empty() { <p class="muted nothing">{why_none()}</p> }
  </section>
}

fn why_none() -> Str {
  if studio.selected is some(slot) {
    if studio.pattern.throws[slot].is_locked {
      return "This throw is locked, so no mutation touches it."
    }

    return "This throw has no landing to trade that would change the tune."
  }

  if studio.has_locks {
    return "No trade can change the tune around these locks. Try unlocking a throw."
  }

  "No trade can change this tune. Try a higher throw, or regrow."
}

view Offer(offer: Mutation) {
  live partner = offer.outcome.partner(offer.swap)
  live beats = "{offer.swap.slot + 1} and {@partner + 1}"

  <button
    class="plain offer"
    aria-label="Beats {@beats} trade landings: {offer.outcome.numbers()}"
    on.click={studio.mutate(offer.swap)}
  >
    <span>
      <span class="numbers">
        for slot, throw in offer.outcome.throws key slot {
          <span class.changed={offer.changes(slot)}>"{throw.beats}"</span>
        }
      </span>
      <small class="muted">"Beats {@beats} trade landings"</small>
    </span>
    <Sketch pattern={offer.outcome} marked={[offer.swap.slot, @partner]}/>
  </button>
}
