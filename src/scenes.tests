// What the scenes share. Each begins on Monday, March 1, 2027.
import calls { Seen }
import time { Date }
import extra/data_table { Query }
import server/scenarios { TestClient }
import ../share/dates { Stay }
import ./account { signed_in }
import ./car { Details, Status }
import ./entry { Version }
import ./fleet { Loaner }
import ./impact { Gain }
import ./lending
import ./lookup { Record }
import ./reservation { Customer, Phone }
import ./reserving { Contact }
import ./standby_entry { StandbyVersion }
import ./standby_lookup { StandbyRecord }
import ./standing_by
import ./trading

// Returns the manager, who has listed the cars L1, L2 and so on.
pub fn manager_of(car_count: Int) -> TestClient {
  manager = signed_in("admin")
  for n in 1..=car_count {
    manager.send(Server.fleet.add(Details { tag: "L{n}", model: "Camry" }))
  }

  manager
}

pub fn loaner(user: TestClient, tag: Str) -> Loaner {
  user.send(Server.fleet.list()).first_where(it => it.details.tag == tag) else panic("no such tag")
}

pub fn set_car_status(manager: TestClient, tag: Str, status: Status) {
  _ = manager.send(Server.fleet.set_status(Seen.of(loaner(manager, tag)), status))
}

pub fn contact(name: Str, phone: Phone = "555-0100") -> Contact {
  Contact { customer: Customer { name }, phone }
}

pub fn record(user: TestClient, number: Int) -> Record { user.send(Server.lookup.one(number)) }

// The reservation as a page that's up to date would have it.
pub fn seen(user: TestClient, number: Int) -> Seen<Version> {
  Seen.of(record(user, number).entry.version)
}

pub fn reserve(user: TestClient, name: Str, stay: Stay) -> Int {
  user.send(Server.reserving.reserve(contact(name), stay))
}

pub fn move(user: TestClient, number: Int, stay: Stay, stands_by: Bool = false) {
  user.send(Server.reserving.move(seen(user, number), stay, stands_by: stands_by))
}

pub fn trade(user: TestClient, number: Int, other: Int) {
  user.send(Server.trading.trade(seen(user, number), seen(user, other)))
}

pub fn cancel(user: TestClient, number: Int) {
  user.send(Server.reserving.cancel(seen(user, number)))
}

pub fn hand_over(user: TestClient, number: Int, tag: Str, last: Date) {
  user.send(Server.lending.hand_over(seen(user, number), loaner(user, tag).id, last))
}

// Reserves a car from today, and hands it over.
pub fn lend(user: TestClient, name: Str, tag: Str, stay: Stay) -> Int {
  number = reserve(user, name, stay)
  hand_over(user, number, tag, stay.last)
  number
}

pub fn delay(user: TestClient, number: Int, last: Date) -> List<Text> {
  user.send(Server.lending.delay(seen(user, number), last, "Waiting on parts"))
}

pub fn record_return(user: TestClient, number: Int) -> List<Gain> {
  user.send(Server.lending.record_return(seen(user, number)))
}

pub fn undo_return(user: TestClient, number: Int) -> List<Text> {
  user.send(Server.lending.undo_return(seen(user, number)))
}

pub fn stand_by(user: TestClient, name: Str, stay: Stay) -> Int {
  user.send(Server.standing_by.add(contact(name), stay))
}

pub fn stand_by_for(user: TestClient, number: Int, stay: Stay) -> Int {
  user.send(Server.standing_by.add_for(seen(user, number), stay))
}

pub fn standby(user: TestClient, id: Int) -> StandbyRecord {
  user.send(Server.standby_lookup.one(id))
}

// Who is on standby, each with the days of the month that they lack.
pub fn standbys(user: TestClient) -> List<(Text, List<Int>)> {
  user.send(Server.standby_lookup.search(Query {})).rows
    .map(it => (Text(it.customer.name), it.lacking.map(date => Int(date.day))))
}

pub fn seen_standby(user: TestClient, id: Int) -> Seen<StandbyVersion> {
  Seen.of(standby(user, id).entry.version)
}

pub fn book(user: TestClient, id: Int) -> Int {
  user.send(Server.standing_by.book(seen_standby(user, id)))
}

pub fn withdraw(user: TestClient, id: Int) {
  user.send(Server.standing_by.withdraw(seen_standby(user, id)))
}
