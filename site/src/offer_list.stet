// The nearest dates that would work for a customer.
import ../../share/dates { Stay }
import ../../src/availability { Offer, OfferKind }

pub view Offers(offers: [Offer], may_pick: Bool, on.pick: Stay) {
  <div class="offers">
    if offers.is_empty() {
      <p class="muted">
        "No other dates would work until a car comes back, or is given a date when it will."
      </p>
    } else {
      <p class="muted">"Nearest dates that would work"</p>
    }
    for offer in offers {
      if may_pick {
        <button
          type="button"
          class="offer"
          aria-label="{heading(offer.kind)}: {offer.stay.label()}"
          on.click={await on.pick(offer.stay)}
        >
          <OfferText offer={offer}/>
        </button>
      } else {
        <div class="offer"><OfferText offer={offer}/></div>
      }
    }
  </div>
}

view OfferText(offer: Offer) {
  <small>{heading(offer.kind)}</small>
  <span>{offer.stay.label()}</span>
}

table heading(kind: OfferKind) -> Str {
  :earlier => "Earlier"
  :later   => "Later"
  :shorter => "Part of the stay"
}
