// What the scenes share. Each begins on Monday, March 1, 2027.
import calls { Seen }
import test_tabs { BrowserTab, css }
import time { Date }
import extra/data_table { Query }
import server/scenarios {
  anonymous, as_user, becomes_true, checkpoint, Checkpoint, last_as_reply, TestClient, wait,
}
import ../share/dates { march, stay, Stay }
import ./account
import ./car { Details, Status }
import ./customers
import ./entry { Version }
import ./fleet { Loaner }
import ./impact { Gain }
import ./lending
import ./lookup { Record }
import ./people
import ./reservation { Customer, Phone }
import ./reserving { Contact }
import ./reset
import ./roles { Role }
import ./standby_entry { StandbyVersion }
import ./standby_lookup { StandbyRecord }
import ./standing_by
import ./trading

// ## The team

// The settings in `play` add a manager, who is `signed_in("admin")`.
pub fn signed_in(name: Str) -> TestClient {
  signing_in = Server.account.sign_in("{name}@example.com", "a-password")
  as_user(name).with_login(anonymous().post_call(signing_in))
}

pub fn sign_in_by_form(tab: BrowserTab, name: Str, password: Str) {
  tab.type("Email", "{name}@example.com")
  tab.type("Password", password)
  tab.click("Sign in")
}

// Returns the code in the newest mail to them, which starts with that or with a link that ends in
// it.
pub fn mailed_code(name: Str, since: Checkpoint) -> Text {
  to_them: Text = "MAIL {name.lower_ascii()}@example.com"
  expect becomes_true(20s, () => not since.outgoing_calls(to_them).is_empty())
  line = copy last_as_reply(since.outgoing_calls(to_them)).body.lines()[0]
  Text(line.cut('#').1 else line)
}

// Returns someone whom the first manager has invited, and their account's id.
pub fn invited(name: Str, role: Role = :adviser) -> (TestClient, Text) {
  (admin, since) = (signed_in("admin"), checkpoint())
  admin.send(Server.people.invite(name, "{name.lower_ascii()}@example.com", role))
  anonymous().send(Server.reset.set_password(mailed_code(name, since), "a-password"))
  (signed_in(name), id_of(admin, name))
}

pub fn id_of(staff: TestClient, name: Str) -> Text {
  everyone = staff.send(Server.people.list())
  copy (everyone.first_where(it => it.email == "{name.lower_ascii()}@example.com")
    else panic("not listed")).id
}

// ## What they do

// Returns the manager, who has listed the cars L1, L2 and so on.
pub fn manager_of(car_count: Int) -> TestClient {
  manager = signed_in("admin")
  for n in 1..=car_count {
    manager.send(Server.fleet.add(Details { tag: "L{n}", model: "Camry" }))
  }

  manager
}

pub fn loaner(user: TestClient, tag: Str) -> Loaner {
  user.send(Server.fleet.list()).first_where(it => it.details.tag == tag) else panic("no such tag")
}

pub fn set_car_status(manager: TestClient, tag: Str, status: Status) {
  _ = manager.send(Server.fleet.set_status(Seen.of(loaner(manager, tag)), status))
}

pub fn contact(name: Str, phone: Phone = "555-0100") -> Contact {
  Contact { customer: Customer { name }, phone }
}

pub fn record(user: TestClient, number: Int) -> Record { user.send(Server.lookup.one(number)) }

// The reservation as a page that's up to date would have it.
pub fn seen(user: TestClient, number: Int) -> Seen<Version> {
  Seen.of(record(user, number).entry.version)
}

pub fn reserve(user: TestClient, name: Str, stay: Stay) -> Int {
  user.send(Server.reserving.reserve(contact(name), stay))
}

pub fn move(user: TestClient, number: Int, stay: Stay, stands_by: Bool = false) {
  user.send(Server.reserving.move(seen(user, number), stay, stands_by: stands_by))
}

pub fn trade(user: TestClient, number: Int, other: Int) {
  user.send(Server.trading.trade(seen(user, number), seen(user, other)))
}

pub fn cancel(user: TestClient, number: Int) {
  user.send(Server.reserving.cancel(seen(user, number)))
}

pub fn hand_over(user: TestClient, number: Int, tag: Str, last: Date) {
  user.send(Server.lending.hand_over(seen(user, number), loaner(user, tag).id, last))
}

// Reserves a car from today, and hands it over.
pub fn lend(user: TestClient, name: Str, tag: Str, stay: Stay) -> Int {
  number = reserve(user, name, stay)
  hand_over(user, number, tag, stay.last)
  number
}

pub fn delay(user: TestClient, number: Int, last: Date) -> List<Text> {
  user.send(Server.lending.delay(seen(user, number), last, "Waiting on parts"))
}

pub fn record_return(user: TestClient, number: Int) -> List<Gain> {
  user.send(Server.lending.record_return(seen(user, number)))
}

pub fn undo_return(user: TestClient, number: Int) -> List<Text> {
  user.send(Server.lending.undo_return(seen(user, number)))
}

pub fn stand_by(user: TestClient, name: Str, stay: Stay) -> Int {
  user.send(Server.standing_by.add(contact(name), stay))
}

pub fn stand_by_for(user: TestClient, number: Int, stay: Stay) -> Int {
  user.send(Server.standing_by.add_for(seen(user, number), stay))
}

pub fn standby(user: TestClient, id: Int) -> StandbyRecord {
  user.send(Server.standby_lookup.one(id))
}

// Who is on standby, each with the days of the month that they lack.
pub fn standbys(user: TestClient) -> List<(Text, List<Int>)> {
  user.send(Server.standby_lookup.search(Query {})).rows
    .map(it => (Text(it.customer.name), it.lacking.map(date => Int(date.day))))
}

pub fn seen_standby(user: TestClient, id: Int) -> Seen<StandbyVersion> {
  Seen.of(standby(user, id).entry.version)
}

pub fn book(user: TestClient, id: Int) -> Int {
  user.send(Server.standing_by.book(seen_standby(user, id)))
}

pub fn withdraw(user: TestClient, id: Int) {
  user.send(Server.standing_by.withdraw(seen_standby(user, id)))
}

// ## On the Calls screen

// The names and the news under one heading, "to-call" or "told", once the screen has caught up.
pub fn cards(tab: BrowserTab, section: Str) -> List<Text> {
  wait(5s)
  tab.texts(css("#{section} :is(h3, .trouble, .days-back)"))
}

pub fn log_call(tab: BrowserTab, name: Str, outcome: Str = "I told them") {
  tab.click("Log call to {name}")
  tab.click(outcome)
  tab.click("Save")
}

// ## Where scenes begin

// Meg is the manager, and Ann and Bo are advisers.
pub data Team { meg: TestClient, ann: TestClient, bo: TestClient }

pub fn team_with(car_count: Int) -> Team {
  Team { meg: manager_of(car_count), ann: invited("Ann").0, bo: invited("Bo").0 }
}

// Their reservations' numbers, in the next three scenes.
pub const priya = 1001
pub const grace = 1002

// Bo's customer Priya keeps the only car until March 6, so Ann's customer Grace has none.
pub fn late_repair() -> Team {
  Team { meg, ann, bo } = team_with(1)
  expect lend(bo, "Priya", "L1", stay(1, 1)) == priya and reserve(ann, "Grace", stay(2, 6)) == grace
  expect delay(bo, priya, march(6)) == ["Grace"]
  Team { meg, ann, bo }
}

// Bo's customer Priya has the only car, until March 6.
pub fn full_week() -> Team {
  Team { meg, ann, bo } = team_with(1)
  expect lend(bo, "Priya", "L1", stay(1, 6)) == priya
  Team { meg, ann, bo }
}

// Ann has also reserved it for Kim on March 8–9, as 1002, and made standby 1 for her on March 3–5.
pub fn kim_on_standby() -> Team {
  team = full_week()
  details = Contact { customer: Customer { name: "Kim", vehicle: "Sienna" }, phone: "555-0100" }
  expect team.ann.send(Server.reserving.reserve(details, stay(8, 9))) == 1002
  expect stand_by_for(team.ann, 1002, stay(3, 5)) == 1
  team
}

// Their reservations' numbers, in `kim_and_hal`.
pub const kim = 1001
pub const hal = 1002

// There's one car. Ann has reserved it for Kim on March 3–5, and for Hal on March 8–9.
pub fn kim_and_hal() -> Team {
  Team { meg, ann, bo } = team_with(1)
  expect reserve(ann, "Kim", stay(3, 5)) == kim and reserve(ann, "Hal", stay(8, 9)) == hal
  Team { meg, ann, bo }
}

// Kim's dates, and then Hal's.
pub fn stays(user: TestClient) -> (Stay, Stay) {
  (record(user, kim).entry.stay, record(user, hal).entry.stay)
}

pub fn give_hal_to_bo(meg: TestClient) {
  meg.send(Server.customers.reassign(seen(meg, hal), id_of(meg, "Bo")))
}
