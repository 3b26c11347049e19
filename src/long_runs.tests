// Takes long runs of random steps on both the server and a paper book. They have to accept the same
// steps, name the same customers, and show the same board and call lists after each.
import calls { Seen }
import random
import sim
import time { Date }
import extra/data_table { Query }
import server/scenarios { move_clock, TestClient }
import ../share/dates { Stay }
import ./availability
import ./board
import ./call_list { Booking, CallList, Topic }
import ./customers
import ./fleet
import ./impact { Gain }
import ./lending
import ./main { play }
import ./paper_book { Act, Change, PaperBook, Person, Step }
import ./people
import ./reservation { News }
import ./scenes { id_of, invited, loaner, manager_of, seen, seen_standby, signed_in }
import ./standby_lookup
import ./standing_by

with scenarios

const car_count = 2

test "the server agrees with a paper book" (seed: sim.Seed) {
  set_time_limit(2m)
  play(() => compare(seed, (dice, book) => draw_step(edit dice, book)))
}

test "they also agree when cars come and go during calls" (seed: sim.Seed) {
  set_time_limit(2m)
  play(() => compare(seed, (dice, book) => draw_step_around_calls(edit dice, book)))
}

test "they also agree on the standbys" (seed: sim.Seed) {
  set_time_limit(4m)
  play(() => compare(seed, (dice, book) => draw_step_around_standbys(edit dice, book)))
}

test "they also agree on trades" (seed: sim.Seed) {
  set_time_limit(4m)
  play(() => compare(seed, (dice, book) => draw_step_around_trades(edit dice, book)))
}

test "they also agree on whom a late car leaves short" (seed: sim.Seed) {
  set_time_limit(4m)
  play(() => compare(seed, (dice, book) => draw_step_around_late_cars(edit dice, book)))
}

fn compare(seed: sim.Seed, draw: fn(edit random.Rng, PaperBook) -> Step) {
  meg = manager_of(car_count)
  var team = [invited("ann"), invited("bo"), (meg, id_of(meg, "admin"))]
  var book = PaperBook { cars: List.filled(car_count, :in_service) }, dice = random.new(seed)
  var open_forms = Map<Int, Topic>()
  for _ in 0..60 {
    (who, step) = (Person.all[dice.below(3)], draw(edit dice, book))
    (user, expected) = (copy team[Int(who)].0, book.after(who, step))
    if expected is some(next) and not book.slips.is_empty() {
      check_warning(user, book, step, next)
    }

    named = take_step(user, team, edit open_forms, book, step) catch refusal {
      expect expected is none
      expect if book.disabled.has(who) {
        refusal.kind is :signed_out
      } else {
        refusal.kind is :invalid | :forbidden
      }

      continue
    }

    expect expected is not none
    next = expected else never
    losers = next.losers_since(book.counted_from(step))
    if step is :change(_, :record_return) {
      gains = book.losers_since(next)
        .map(place => Gain { name: next.lines[place].name, lacking: next.short_days()[place] })
      expect named == :gains(gains)
    } else if step is not :next_day {
      expect named == :losers(losers.map(place => next.lines[place].name))
    }

    if step is :change(place, change) and change is not :begin_call {
      check_history(meg, next, place, losers)
    }

    if step is :set_disabled(person, false) { team[Int(person)].0 = signed_in(person.name) }
    book = next
    check_board(meg, book)
    if not book.slips.is_empty() { check_standbys(meg, book) }

    var own_calls = List<Topic>(), own_standbys = List<Int>()
    for person in Person.all {
      if book.disabled.has(person) { continue }
      own = team[Int(person)].0.send(Server.call_list.mine())
      check_calls(own, book, if person is :meg { book.disabled + [person] } else { [person] })
      own_calls += own.calls.map(it => it.topic)
      own_standbys += own.standbys.map(it => it.entry.id)
    }

    everyones = meg.send(Server.call_list.everyones())
    check_calls(everyones, book, Person.all)
    expect everyones.calls.all(call => own_calls.has(call.topic))  // Nobody is forgotten.
    expect book.ready_slips().all(at => own_standbys.has(id_at(at)))
  }
}

fn number_at(place: Int) -> Int { 1001 + place }

fn id_at(slip: Int) -> Int { 1 + slip }

fn booking_at(book: PaperBook, place: Int) -> Booking {
  Booking { number: number_at(place), move_count: book.lines[place].moves }
}

fn topic_at(book: PaperBook, place: Int, news: News) -> Topic {
  Topic { booking: booking_at(book, place), news }
}

// Dates stay within a few days, so that customers often compete.
fn draw_step(edit dice: random.Rng, book: PaperBook) -> Step {
  first = book.today.plus_days(dice.below(5)) else never
  (last, car) = (first.plus_days(dice.below(3)) else never, dice.below(car_count))
  match dice.below(21) {
    20 => :set_disabled(Person.all[dice.below(2)], book.disabled.is_empty())
    0 | 1 => :next_day
    2 => :set_status(car, :off_road(first))
    3 => :set_status(car, match dice.below(6) {
      0 => :retired
      1 => :off_road(none)
      else => :in_service
    })
    roll if roll < 8 or book.lines.is_empty() => :reserve(first, last)
    else => {
      place = book.lines.size - 1 - dice.below(min(book.lines.size, 6))
      changes: List<Change> = [
        :move(first, last),
        :cancel,
        :hand_over(car, first),
        :delay(last),
        :record_return,
        :undo_return,
        :call(dice.below(4) > 0),
        :reassign(Person.all[dice.below(3)]),
      ]

      // Most changes are refused at any one stage, so this leans toward those that aren't.
      allowed = changes.filter(change => book.after(:meg, :change(place, change)) is not none)
      choices = if dice.below(3) == 0 or allowed.is_empty() { changes } else { allowed }
      :change(place, choices[dice.below(choices.size)])
    }
  }
}

// Few of those steps are calls, so this leans toward them, and toward what changes their news.
fn draw_step_around_calls(edit dice: random.Rng, book: PaperBook) -> Step {
  first = book.today.plus_days(dice.below(3)) else never
  last = first.plus_days(dice.below(4)) else never
  if book.lines.count(line => line.last >= book.today and line.progress is :waiting) < 2 {
    return :reserve(first, last)
  }

  place = book.lines.size - 1 - dice.below(2)
  match dice.below(16) {
    0 => :next_day
    1 | 2 | 3 | 4 => :set_status(dice.below(car_count), :off_road(last))
    5 | 6 => :set_status(dice.below(car_count), :in_service)
    7 | 8 | 9 => :change(place, :begin_call)
    10 | 11 | 12 => :change(place, :call(dice.below(4) > 0))
    else => draw_step(edit dice, book)
  }
}

// This keeps the book full, and leans toward standbys and toward what frees a car for them.
fn draw_step_around_standbys(edit dice: random.Rng, book: PaperBook) -> Step {
  first = book.today.plus_days(dice.below(5)) else never
  last = first.plus_days(dice.below(3)) else never
  roll = dice.below(20)
  if roll < 5 or book.lines.is_empty() {
    return if book.after(:meg, :reserve(first, last)) is none {
      :stand_by(first, last)
    } else {
      :reserve(first, last)
    }
  }

  place = book.lines.size - 1 - dice.below(min(book.lines.size, 4))
  (ready, car) = (book.ready_slips(), dice.below(car_count))
  match roll {
    5 | 6 | 7 => :change(place, :stand_by(first, last))
    8 | 9 => :change(place, :move_and_stand_by(first, last))
    10 | 11 | 12 =>
      :set_status(car, if book.cars[car] is :in_service { :off_road(last) } else { :in_service })
    13 | 14 | 15 | 16 if not book.slips.is_empty() => {
      at = if ready.is_empty() or roll == 13 {
        dice.below(book.slips.size)
      } else {
        ready[dice.below(ready.size)]
      }

      slip = book.slips[at]
      if slip.line is some(own) and slip.ending is none and dice.below(3) == 0 {
        return :change(own, :move(slip.first, slip.last))
      }

      acts: [Act] = [
        :book,
        :book,
        :book_and_stand_by,
        :withdraw,
        :no_answer,
        :give_to(Person.all[dice.below(3)]),
      ]
      :act(at, acts[dice.below(acts.size)])
    }
    else => draw_step(edit dice, book)
  }
}

// This leans toward trades, and toward the shortages and standbys that they have to allow for.
fn draw_step_around_trades(edit dice: random.Rng, book: PaperBook) -> Step {
  if book.lines.size < 3 or dice.below(2) == 0 { return draw_step_around_standbys(edit dice, book) }
  place = book.lines.size - 1 - dice.below(min(book.lines.size, 6))
  other = book.lines.size - 1 - dice.below(min(book.lines.size, 6))
  if dice.below(5) > 0 or book.lines[other].first < book.today { return :trade(place, other) }
  :change(place, :stand_by(book.lines[other].first, book.lines[other].last))
}

// This keeps cars out and the days behind them full, and leans toward new dates and returns.
fn draw_step_around_late_cars(edit dice: random.Rng, book: PaperBook) -> Step {
  first = book.today.plus_days(dice.below(5)) else never
  (last, car) = (first.plus_days(dice.below(4)) else never, dice.below(car_count))
  loan = book.lines.find_where(line => line.progress == :out(car))
  waiting = book.lines.find_last_where(line => line.progress is :waiting)

  // A return that only partly mends a shortage is rare, so this takes each chance of one.
  for place in 0..book.lines.size {
    back = book.after(:meg, :change(place, :record_return)) else continue
    if book.losers_since(back).any(it => not back.short_days()[it].is_empty()) {
      return :change(place, :record_return)
    }
  }

  match (dice.below(12), loan, waiting) {
    (0 | 1, _, _) => :next_day
    (2 | 3 | 4, some(place), _) => :change(place, :delay(first))
    (5, some(place), _) => :change(place, :record_return)
    (2 | 3 | 4, none, some(place)) => :change(place, :hand_over(car, book.today))
    (5 | 6, none, _) => :set_status(
      car,
      if book.cars[car] is :in_service or dice.below(2) == 0 {
        :off_road(last)
      } else {
        :in_service
      },
    )
    (7, _, _) => draw_step(edit dice, book)
    else => :reserve(first, last)
  }
}

// Whom the server's reply names. Only a return names those who gain a day.
type Named = losers(List<Text>) | gains(List<Gain>)

fn take_step(
  user: TestClient,
  team: [(TestClient, Text)],
  edit open_forms: Map<Int, Topic>,
  book: PaperBook,
  step: Step,
) -> Named {
  match step {
    :reserve(first, last) => _ = scenes.reserve(user, book.new_name(), Stay { first, last })
    :stand_by(first, last) => _ = scenes.stand_by(user, book.new_name(), Stay { first, last })
    :trade(place, other) => scenes.trade(user, number_at(place), number_at(other))
    :act(at, act) => {
      (id, shown) = (id_at(at), seen_standby(user, id_at(at)))
      match act {
        :book | :book_and_stand_by =>
          _ = user.send(Server.standing_by.book(shown, stands_by: act is :book_and_stand_by))
        :withdraw => user.send(Server.standing_by.withdraw(shown))
        :no_answer => user.send(Server.standing_by.record_no_answer(id, ""))
        :give_to(adviser) =>
          user.send(Server.customers.reassign_standby(shown, team[Int(adviser)].1))
      }
    }
    :set_status(car, status) => return :losers(
      user.send(Server.fleet.set_status(Seen.of(loaner(user, "L{car + 1}")), status))
    )
    :set_disabled(person, is_disabled) =>
      _ = user.send(Server.people.set_disabled(team[Int(person)].1, is_disabled))
    :next_day => move_clock(24h)
    :change(place, change) => {
      number = number_at(place)
      match change {
        :move(first, last) => scenes.move(user, number, Stay { first, last })
        :move_and_stand_by(first, last) =>
          scenes.move(user, number, Stay { first, last }, stands_by: true)
        :stand_by(first, last) => _ = scenes.stand_by_for(user, number, Stay { first, last })
        :cancel => scenes.cancel(user, number)
        :hand_over(car, last) => scenes.hand_over(user, number, "L{car + 1}", last)
        :delay(last) => return :losers(delay_as_previewed(user, number, last))
        :record_return => return :gains(scenes.record_return(user, number))
        :undo_return => return :losers(scenes.undo_return(user, number))
        :begin_call => open_forms[number] = topic_shown(user, number)
        :call(was_reached) => {
          topic = open_forms.get(number) else topic_at(book, place, book.news(place) else :overdue)
          user.send(Server.call_list.record(Seen.of(topic), was_reached, ""))
          _ = open_forms.swap_remove(number)
        }
        :reassign(adviser) =>
          user.send(Server.customers.reassign(seen(user, number), team[Int(adviser)].1))
      }
    }
  }

  :losers([])
}

// Opening a form asks nothing of the server, so this refuses it if the user has no such card.
fn topic_shown(user: TestClient, number: Int) -> Topic {
  shown = user.send(Server.call_list.everyones()).calls catch _ {
    user.send(Server.call_list.mine()).calls
  }

  shown.first_where(it => it.entry.number == number)?.topic else fail calls.invalid("No card.")
}

fn delay_as_previewed(user: TestClient, number: Int, last: Date) -> List<Text> {
  preview = some(user.send(Server.lending.cost_of_delay(number, last))) catch _ { none }
  named = scenes.delay(user, number, last)
  expect preview.map(entries => entries.map(it => Text(it.customer.name))) == named
  named
}

// Whichever change to a reservation leaves customers short, its line names them, and nobody else.
fn check_history(user: TestClient, book: PaperBook, place: Int, losers: [Int]) {
  line = copy scenes.record(user, number_at(place)).history[0].summary
  expect line.bytes.count(byte => byte == '(') == losers.size
  expect losers.all(loser => line.contains("{book.lines[loser].name} ({number_at(loser)})"))
}

fn check_board(user: TestClient, book: PaperBook) {
  (shown, short_days) = (user.send(Server.board.overview(0)), book.short_days())
  var open = List<(Int, Date, Date, List<Date>)>()
  for place, line in book.lines {
    if line.progress is :waiting | :out(_) {
      open.push((number_at(place), line.first, line.last, short_days[place]))
    }
  }

  expect shown.entries
      .map(it => (it.number, it.stay.first, it.stay.last, it.short_days))
      .sorted_by(it => it.0)
    == open
  expect shown.shortages.map(it => it.entry.number).sorted()
    == open.filter(it => not it.3.is_empty()).map(it => it.0)
  expect shown.days.all(day => day.cars == book.keys_on(day.date))
  for shortage in shown.shortages {
    for offer in shortage.offers {
      moving =
        Step.change(shortage.entry.number - number_at(0), :move(offer.stay.first, offer.stay.last))
      expect book.after(:meg, moving) is not none
    }
  }
}

fn check_calls(shown: CallList, book: PaperBook, advisers: [Person]) {
  var expected = List<(Topic, Bool)>(), with_a_car = List<Booking>()
  for place, line in book.lines {
    if not advisers.has(line.adviser) { continue }
    if book.news(place) is some(news) {
      expected.push((topic_at(book, place, news), book.has_heard(place, news)))
    }

    if line.progress is :waiting
        and line.last >= book.today
        and book.short_days()[place].is_empty() {
      with_a_car.push(booking_at(book, place))
    }
  }

  expect shown.calls.map(it => (it.topic, it.is_told)).sorted_by(it => it.0.booking.number)
    == expected
  expect shown.with_a_car.sorted_by(it => it.number) == with_a_car
  expect shown.standbys.map(it => it.entry.id)
    == book.ready_slips().filter(at => advisers.has(book.adviser_of(book.slips[at]))).map(id_at)
}

fn check_standbys(user: TestClient, book: PaperBook) {
  shown = user.send(Server.standby_lookup.search(Query { search: "customer", page_size: 100 })).rows
  expect shown.map(it => (Text(it.customer.name), it.stay.first, it.stay.last, it.ending))
    == book.slips.map(slip => (slip.name, slip.first, slip.last, slip.ending))
  expect shown.map(it => it.lacking) == book.lacking_days()

  // All the ready ones could be booked at once.
  var all_booked = copy book
  for at in book.ready_slips() { all_booked.write_in(at) }
  expect all_booked.losers_since(book).is_empty()
  expect book.ready_slips()
    .all(at => all_booked.short_days()[all_booked.slips[at].line else never].is_empty())
}

// A form names just the standbys that its step then costs, apart from one that gets its very dates.
fn check_warning(user: TestClient, book: PaperBook, step: Step, next: PaperBook) {
  (place, stay): (Int?, Stay) = match step {
    :reserve(first, last) => (none, Stay { first, last })
    :change(own, :move(first, last) | :move_and_stand_by(first, last)) =>
      (own, Stay { first, last })
    :change(own, :hand_over(_, last)) => (own, Stay { first: book.today, last })
    else => return
  }

  ends_standby = step is :change(_, :move_and_stand_by(_, _) | :hand_over(_, _))
  shown =
    user.send(Server.availability.check(place.map(number_at), stay, ends_standby: ends_standby))
  losers = book.ready_slips().filter(at => {
    slip = book.slips[at]
    is_met = place is not none
      and slip.line == place
      and (slip.first, slip.last) == (stay.first, stay.last)
    not is_met and not next.ready_slips().has(at)
  })

  expect shown.displaced.map(it => it.id) == losers.map(id_at)
}
