// The book as someone would keep it on paper, for tests to compare the server with. It's written
// from SPEC.md and NOTES.md, and has to stay apart from the server's code. It tries each change on
// a copy, and hands out each day's keys one by one.
import time { Date }
import ../share/dates { march }
import ../share/ending { Ending }
import ./car { Status }
import ./reservation { News }

pub type Person = ann | bo | meg  // Meg is the manager.

// A reservation, a standby or a car goes by its place in the book's list.
pub type Change =
  | move(first: Date, last: Date)
  | move_and_stand_by(first: Date, last: Date)
  | stand_by(first: Date, last: Date)
  | cancel
  | hand_over(car: Int, last: Date)
  | delay(last: Date)
  | record_return
  | undo_return
  | begin_call
  | call(was_reached: Bool)
  | reassign(Person)

pub type Act = book | book_and_stand_by | withdraw | no_answer | give_to(Person)

pub type Step =
  | reserve(first: Date, last: Date)
  | change(place: Int, Change)
  | trade(place: Int, other: Int)
  | stand_by(first: Date, last: Date)
  | act(slip: Int, Act)
  | set_status(car: Int, Status)
  | set_disabled(Person, Bool)
  | next_day

pub type Progress = waiting | out(car: Int) | back(car: Int, date: Date) | canceled

// A call that has begun, and hasn't yet been logged.
pub data Talk { news: News, moves: Int }

pub data Line {
  name: Text,
  adviser: Person,
  first: Date,
  last: Date,
  progress: Progress = :waiting,
  told: (News, Date)? = none,
  talk: Talk? = none,
  moves: Int = 0,
}

// A standby. One that's pinned to a line has that line's adviser, and not the one written here.
pub data Slip {
  name: Text,
  adviser: Person,
  line: Int?,
  first: Date,
  last: Date,
  ending: Ending? = none,
}

pub data PaperBook {
  today: Date = march(1),
  cars: List<Status>,
  lines: List<Line> = [],
  slips: List<Slip> = [],
  disabled: List<Person> = [],
}

fn PaperBook.is_on_lot(self, car: Int) -> Bool {
  @cars[car] is :in_service and @lines.all(line => line.progress != :out(car))
}

pub fn PaperBook.keys_on(self, day: Date) -> Int {
  var keys = 0
  for car, status in @cars {
    var due = @lines.first_where(line => line.progress == :out(car))?.last
    if status is :off_road(through) { due = through }
    if @is_on_lot(car) or (due is some(date) and date >= @today and day > date) { keys += 1 }
  }

  keys
}

// The coming days on which each line has no car.
pub fn PaperBook.short_days(self) -> List<List<Date>> {
  var short = List.filled(@lines.size, List<Date>())
  for day in @today.through(@lines.map(line => line.last).max() else @today) {
    var keys = @keys_on(day)
    for place, line in @lines {
      if line.progress is not :waiting or day < line.first or day > line.last { continue }
      if keys > 0 { keys -= 1 } else { short[place].push(day) }
    }
  }

  short
}

pub fn PaperBook.losers_since(self, earlier: PaperBook) -> List<Int> {
  before = earlier.short_days()
  var places = List<Int>()
  for place, days in @short_days() {
    if days.any(day => place >= before.size or not before[place].has(day)) { places.push(place) }
  }

  places
}

// The book that a step's cost is counted from. A new date for an overdue car is counted from the
// book as it would be had the car come back on time.
pub fn PaperBook.counted_from(self, step: Step) -> PaperBook {
  var book = copy self
  match step {
    :change(place, :delay(_)) => if @lines[place].progress is :out(car)
        and @lines[place].last < @today {
      book.lines[place].progress = :back(car, @lines[place].last)
    }
    :set_status(car, :off_road(_)) => if @cars[car] is :off_road(some(due)) and due < @today {
      book.cars[car] = :in_service
    }
    else => {}
  }

  book
}

pub fn PaperBook.news(self, place: Int) -> News? {
  (line, short) = (@lines[place], @short_days()[place])
  if line.progress is :out(_) and line.last < @today { return :overdue }
  if line.progress is not :waiting { return none }
  if not short.is_empty() { return :no_car(short) }
  if line.told is some((:no_car(_), _)) and line.last >= @today { return :has_car_again }
  if line.first < @today { :missed_pickup } else { none }
}

pub fn PaperBook.has_heard(self, place: Int, news: News) -> Bool {
  (heard, date) = @lines[place].told else return false
  match news {
    :no_car(days) => heard is :no_car(known) and known.filter(day => day >= @today) == days
    :has_car_again => false
    :overdue => date == @today and heard is :overdue
    :missed_pickup => date == @today and heard is :missed_pickup | :has_car_again
  }
}

// The book after this step, or none if the step has to be refused.
pub fn PaperBook.after(self, who: Person, step: Step) -> PaperBook? {
  if @disabled.has(who) and step is not :next_day { return none }
  var next = copy self
  match step {
    :reserve(first, last) => next.lines.push(Line { name: @new_name(), adviser: who, first, last })
    :change(place, :move_and_stand_by(first, last)) => {
      moved = try @after(who, :change(place, :move(first, last)))
      return moved.after(who, :change(place, :stand_by(@lines[place].first, @lines[place].last)))
    }
    :change(place, change) => {
      next.lines[place] = try @changed_line(who, place, change)
      for edit slip in next.slips {
        if slip.line == place and slip.ending is none { slip.ending = slip.ending_at(change) }
      }

      if change is :stand_by(first, last) {
        present = @slips.first_where(slip => slip.line == place and slip.ending is none)
        if present?.first == first and present?.last == last { return none }
        if first < @today or @after(who, :change(place, :move(first, last))) is not none {
          return none
        }

        next.slips.push(Slip { name: @lines[place].name, adviser: who, line: place, first, last })
      }
    }
    :stand_by(first, last) => {
      if @after(who, :reserve(first, last)) is not none { return none }
      next.slips.push(Slip { name: @new_name(), adviser: who, line: none, first, last })
    }
    :trade(place, other) => return @after_trade(who, place, other)
    :act(at, act) => return @after_act(who, at, act)
    :set_status(car, status) => {
      if who != :meg or @lines.any(line => line.progress == :out(car)) { return none }
      next.cars[car] = status
    }
    :set_disabled(person, is_disabled) => {
      if who != :meg or person == :meg { return none }
      next.disabled.retain(other => other != person)
      if is_disabled { next.disabled.push(person) }
    }
    :next_day => {
      next.today = @today.plus_days(1) else never
      for edit slip in next.slips {
        if slip.first == @today and slip.ending is none { slip.ending = :lapsed }
      }
    }
  }

  if step is :change(place, :move(_, _)) and not next.short_days()[place].is_empty() { return none }
  takes_days = step is :reserve(_, _) | :change(_, :move(_, _) | :hand_over(_, _))
  if takes_days and not next.losers_since(self).is_empty() { none } else { next }
}

// Both lines are rewritten as moves before any keys are counted.
fn PaperBook.after_trade(self, who: Person, place: Int, other: Int) -> PaperBook? {
  var next = copy self
  for (taker, giver) in [(place, other), (other, place)] {
    if @lines[giver].first < @today { return none }
    moving = Change.move(@lines[giver].first, @lines[giver].last)
    next.lines[taker] = try @changed_line(who, taker, moving)
    for edit slip in next.slips {
      if slip.line == taker and slip.ending is none { slip.ending = slip.ending_at(moving) }
    }
  }

  have_cars = [place, other].all(it => next.short_days()[it].is_empty())
  if have_cars and next.losers_since(self).is_empty() { next } else { none }
}

fn PaperBook.changed_line(self, who: Person, place: Int, change: Change) -> Line? {
  line = @lines[place]
  is_for_anyone = change is :record_return | :undo_return
  if not (is_for_anyone or who == line.adviser or who == :meg) { return none }
  match (change, line.progress) {
    (:move(first, last), :waiting) if (first, last) != (line.first, line.last) => Line {
      ..line,
      first,
      last,
      told: none,
      moves: line.moves + 1,
    }
    (:stand_by(first, last), :waiting) if (first, last) != (line.first, line.last) => line
    (:cancel, :waiting) => Line { ..line, progress: :canceled }
    (:hand_over(car, last), :waiting) if @is_on_lot(car) => Line {
      ..line,
      first: @today,
      last,
      progress: :out(car),
    }
    (:delay(last), :out(_)) if last != line.last => Line { ..line, last }
    (:record_return, :out(car)) => Line { ..line, progress: :back(car, @today) }
    (:undo_return, :back(car, date)) if date == @today and @is_on_lot(car) => Line {
      ..line,
      progress: :out(car),
    }
    (:begin_call, _) => Line { ..line, talk: Talk { news: try @news(place), moves: line.moves } }
    (:call(was_reached), _) => {
      given = try @news_to_log(place)
      Line { ..line, told: if was_reached { (given, @today) } else { line.told }, talk: none }
    }
    (:reassign(adviser), _) if who == :meg and not @disabled.has(adviser) => Line {
      ..line,
      adviser,
    }
    else => none
  }
}

// The news that a call would be logged with now, or none if it has to be refused.
fn PaperBook.news_to_log(self, place: Int) -> News? {
  line = @lines[place]
  Talk { news: given, moves } = line.talk else return @news(place)
  if moves != line.moves { return none }
  if given == @news(place) { return given }
  hides_a_shortage = given is :missed_pickup and line.told is some((:no_car(_), _))
  if line.progress is :waiting and not hides_a_shortage { given } else { none }
}

// ## Standbys

pub fn PaperBook.new_name(self) -> Text { "Customer {@lines.size}-{@slips.size}" }

pub fn PaperBook.adviser_of(self, slip: Slip) -> Person {
  if slip.line is some(place) { @lines[place].adviser } else { slip.adviser }
}

// The days that each slip lacks. A ready one is given the keys that are left over, oldest first.
pub fn PaperBook.lacking_days(self) -> List<List<Date>> {
  short = @short_days()
  var lacking = List<List<Date>>(), set_aside = List<Date>()
  for slip in @slips {
    var needed = if slip.ending is none { slip.first.through(slip.last) } else { [] }
    if slip.line is some(place) {
      needed.retain(day => not @lines[place].wants(day) or short[place].has(day))
    }

    missing = needed.filter(day => {
      @lines.count(line => line.wants(day)) + set_aside.count(it => it == day) >= @keys_on(day)
    })

    if missing.is_empty() { set_aside += needed }
    lacking.push(missing)
  }

  lacking
}

pub fn PaperBook.ready_slips(self) -> List<Int> {
  var ready = List<Int>()
  for at, days in @lacking_days() {
    if days.is_empty() and @slips[at].ending is none { ready.push(at) }
  }

  ready
}

// Writes a slip's dates in the book, without asking whether they'd work.
pub fn PaperBook.write_in(edit self, at: Int) {
  Slip { name, adviser, line, first, last, .. } = copy @slips[at]
  if line is some(place) {
    @lines[place] = Line {
      ..@lines[place],
      first,
      last,
      told: none,
      moves: @lines[place].moves + 1,
    }
  } else {
    @slips[at].line = @lines.size
    @lines.push(Line { name, adviser, first, last })
  }

  @slips[at].ending = :booked
}

fn PaperBook.after_act(self, who: Person, at: Int, act: Act) -> PaperBook? {
  slip = @slips[at]
  if who != :meg and who != @adviser_of(slip) { return none }
  if slip.ending is not none and act is not :give_to(_) { return none }
  var next = copy self
  match act {
    :book | :book_and_stand_by => {
      if not @ready_slips().has(at) { return none }
      next.write_in(at)
      if act is :book_and_stand_by and slip.line is some(place) {
        return next.after(who, :change(place, :stand_by(@lines[place].first, @lines[place].last)))
      }
    }
    :withdraw => next.slips[at].ending = :withdrawn
    :no_answer => {}
    :give_to(adviser) => {
      if who != :meg or slip.line is not none or @disabled.has(adviser) { return none }
      next.slips[at].adviser = adviser
    }
  }

  next
}

fn Line.wants(self, day: Date) -> Bool { @progress is :waiting and @first <= day <= @last }

fn Slip.ending_at(self, change: Change) -> Ending? {
  match change {
    :cancel => :canceled
    :hand_over(_, _) => :handed_over
    :stand_by(_, _) => :replaced
    :move(first, last) if (first, last) == (@first, @last) => :moved
    else => none
  }
}
