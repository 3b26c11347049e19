// The book as someone would keep it on paper, for tests to compare the server with. It's written
// from SPEC.md and NOTES.md, and has to stay apart from the server's code. It tries each change on
// a copy, and hands out each day's keys one by one.
import time { Date }
import ../share/dates { march }
import ./car { Status }
import ./reservation { News }

pub type Person = ann | bo | meg  // Meg is the manager.

// A reservation or a car goes by its place in the book's list.
pub type Change =
  | move(first: Date, last: Date)
  | cancel
  | hand_over(car: Int, last: Date)
  | delay(last: Date)
  | record_return
  | undo_return
  | begin_call
  | call(was_reached: Bool)
  | reassign(Person)

pub type Step =
  | reserve(first: Date, last: Date)
  | change(place: Int, Change)
  | set_status(car: Int, Status)
  | set_disabled(Person, Bool)
  | next_day

pub type Progress = waiting | out(car: Int) | back(car: Int, date: Date) | canceled

// A call that has begun, and hasn't yet been logged.
pub data Talk { news: News, moves: Int }

pub data Line {
  adviser: Person,
  first: Date,
  last: Date,
  progress: Progress = :waiting,
  told: (News, Date)? = none,
  talk: Talk? = none,
  moves: Int = 0,
}

pub data PaperBook {
  today: Date = march(1),
  cars: List<Status>,
  lines: List<Line> = [],
  disabled: List<Person> = [],
}

fn PaperBook.is_on_lot(self, car: Int) -> Bool {
  @cars[car] is :in_service and @lines.all(line => line.progress != :out(car))
}

pub fn PaperBook.keys_on(self, day: Date) -> Int {
  var keys = 0
  for car, status in @cars {
    var due = @lines.first_where(line => line.progress == :out(car))?.last
    if status is :off_road(through) { due = through }
    if @is_on_lot(car) or (due is some(date) and date >= @today and day > date) { keys += 1 }
  }

  keys
}

// The coming days on which each line has no car.
pub fn PaperBook.short_days(self) -> List<List<Date>> {
  var short = List.filled(@lines.size, List<Date>())
  for day in @today.through(@lines.map(line => line.last).max() else @today) {
    var keys = @keys_on(day)
    for place, line in @lines {
      if line.progress is not :waiting or day < line.first or day > line.last { continue }
      if keys > 0 { keys -= 1 } else { short[place].push(day) }
    }
  }

  short
}

pub fn PaperBook.losers_since(self, earlier: PaperBook) -> List<Int> {
  before = earlier.short_days()
  var places = List<Int>()
  for place, days in @short_days() {
    if days.any(day => place >= before.size or not before[place].has(day)) { places.push(place) }
  }

  places
}

pub fn PaperBook.news(self, place: Int) -> News? {
  (line, short) = (@lines[place], @short_days()[place])
  if line.progress is :out(_) and line.last < @today { return :overdue }
  if line.progress is not :waiting { return none }
  if not short.is_empty() { return :no_car(short) }
  if line.told is some((:no_car(_), _)) and line.last >= @today { return :has_car_again }
  if line.first < @today { :missed_pickup } else { none }
}

pub fn PaperBook.has_heard(self, place: Int, news: News) -> Bool {
  (heard, date) = @lines[place].told else return false
  match news {
    :no_car(days) => heard is :no_car(known) and known.filter(day => day >= @today) == days
    :has_car_again => false
    :overdue => date == @today and heard is :overdue
    :missed_pickup => date == @today and heard is :missed_pickup | :has_car_again
  }
}

// The book after this step, or none if the step has to be refused.
pub fn PaperBook.after(self, who: Person, step: Step) -> PaperBook? {
  if @disabled.has(who) and step is not :next_day { return none }
  var next = copy self
  match step {
    :reserve(first, last) => next.lines.push(Line { adviser: who, first, last })
    :change(place, change) => next.lines[place] = try @changed_line(who, place, change)
    :set_status(car, status) => {
      if who != :meg or @lines.any(line => line.progress == :out(car)) { return none }
      next.cars[car] = status
    }
    :set_disabled(person, is_disabled) => {
      if who != :meg or person == :meg { return none }
      next.disabled.retain(other => other != person)
      if is_disabled { next.disabled.push(person) }
    }
    :next_day => next.today = @today.plus_days(1) else never
  }

  if step is :change(place, :move(_, _)) and not next.short_days()[place].is_empty() { return none }
  takes_days = step is :reserve(_, _) | :change(_, :move(_, _) | :hand_over(_, _))
  if takes_days and not next.losers_since(self).is_empty() { none } else { next }
}

fn PaperBook.changed_line(self, who: Person, place: Int, change: Change) -> Line? {
  line = @lines[place]
  is_for_anyone = change is :record_return | :undo_return
  if not (is_for_anyone or who == line.adviser or who == :meg) { return none }
  match (change, line.progress) {
    (:move(first, last), :waiting) if (first, last) != (line.first, line.last) => Line {
      ..line,
      first,
      last,
      told: none,
      moves: line.moves + 1,
    }
    (:cancel, :waiting) => Line { ..line, progress: :canceled }
    (:hand_over(car, last), :waiting) if @is_on_lot(car) => Line {
      ..line,
      first: @today,
      last,
      progress: :out(car),
    }
    (:delay(last), :out(_)) if last != line.last => Line { ..line, last }
    (:record_return, :out(car)) => Line { ..line, progress: :back(car, @today) }
    (:undo_return, :back(car, date)) if date == @today and @is_on_lot(car) => Line {
      ..line,
      progress: :out(car),
    }
    (:begin_call, _) => Line { ..line, talk: Talk { news: try @news(place), moves: line.moves } }
    (:call(was_reached), _) => {
      given = try @news_to_log(place)
      Line { ..line, told: if was_reached { (given, @today) } else { line.told }, talk: none }
    }
    (:reassign(adviser), _) if who == :meg and not @disabled.has(adviser) => Line {
      ..line,
      adviser,
    }
    else => none
  }
}

// The news that a call would be logged with now, or none if it has to be refused.
fn PaperBook.news_to_log(self, place: Int) -> News? {
  line = @lines[place]
  Talk { news: given, moves } = line.talk else return @news(place)
  if moves != line.moves { return none }
  if given == @news(place) { return given }
  hides_a_shortage = given is :missed_pickup and line.told is some((:no_car(_), _))
  if line.progress is :waiting and not hides_a_shortage { given } else { none }
}
