// Which cards the Calls screen has. An adviser may be on the phone to anyone who is still to be
// told that there's no car, so that card stays if a car turns up, though the server no longer lists
// it.
import time { Date }
import ../../src/call_list { Call, CallList, StandbyCall }

// If a car has turned up, `call` is as the card last showed it.
pub data Card { call: Call, has_turned_up: Bool = false }

// The cards to show for the server's list, given those that were on the screen.
pub fn following(shown: [Card], list: CallList) -> List<Card> {
  with_a_car = Set.of(list.with_a_car)
  kept = shown
    .filter(card => with_a_car.has(card.call.topic.booking) and card.would_stay(list.today))
    .map(card => Card { call: card.call, has_turned_up: true })
  numbers = Set.of(kept.map(card => card.call.entry.number))
  listed = list.calls.filter(call => not numbers.has(call.entry.number)).map(call => Card { call })
  (kept + listed).sorted_by(card => (card.call.entry.stay.first, card.call.entry.number))
}

// If its days without a car have merely passed, no car has turned up.
fn Card.would_stay(self, today: Date) -> Bool {
  @has_turned_up or (not @call.is_told and @call.entry.short_days.any(day => day >= today))
}

pub type AnyCard = reservation(Card) | standby(StandbyCall)

pub fn AnyCard.id(self) -> Text {
  match self {
    :reservation(card) => "reservation {card.call.entry.number}"
    :standby(call) => "standby {call.entry.id}"
  }
}

// The cards under "Told" or "To call", by their pickup day.
pub fn under_heading(is_told: Bool, cards: [Card], standbys: [StandbyCall]) -> List<AnyCard> {
  var found = cards.filter(card => card.call.is_told == is_told).map(AnyCard.reservation)
  if not is_told { found += standbys.map(AnyCard.standby) }
  found.sorted_by(item => match item {
    :reservation(card) => card.call.entry.stay.first
    :standby(call) => call.entry.stay.first
  })
}
