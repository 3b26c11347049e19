// Two weeks of the book, drawn as a bar for each car that's away and each reservation.
import time { Date }
import ../../share/dates
import ../../src/board { Board, DayCount }
import ../../src/entry { Entry }
import ../../src/fleet { Loaner }
import ./entry_parts { CustomerLink }

table Mark | label: Str {
  out      | "Out"
  overdue  | "Overdue"
  off_road | "Off the road"
  covered  | "Reserved"
  short    | "No car"
}

// `column` counts from the first day that's shown.
data Bar { key column: Int, length: Int, mark: Mark }

pub view Timeline(book: Board, loaners: [Loaner], only_own: Bool) {
  live shown = book.entries.filter(it => it.is_own or not only_own)
  live out = @shown.filter(it => it.standing.is_out()).sorted_by(it => it.stay.last)

  <div class="timeline" role="group" aria-label="The days ahead" tabindex="0">
    <DayHeads days={book.days} today={book.today}/>
    for entry in @out { <EntryLane entry={entry} days={book.days}/> }
    for loaner in loaners if not only_own {
      <Lane days={book.days} bars={bars_of(book.days, day => car_mark(loaner, day, book.today))}>
        <span class="tag">{loaner.details.tag}</span>
        <small>{loaner.details.model}</small>
      </Lane>
    }
    for entry in @shown if entry.standing.is_waiting() {
      <EntryLane entry={entry} days={book.days}/>
    }
  </div>
}

view DayHeads(days: [DayCount], today: Date) {
  <div class="lane heads">
    <div class="who"><small>"Reserved / cars to lend"</small></div>
    for day in days {
      <div
        class="day"
        class.today={day.date == today}
        class.closed={not day.is_open}
        class.lacking={day.reserved > day.cars}
      >
        <small>
          if day.date == today { "Today" } else { {dates.weekday(day.date).label} }
        </small>
        <b>{dates.month_and_day(day.date)}</b>
        <span class="balance" class.spare={day.reserved < day.cars}>
          {balance(day.cars - day.reserved)}
        </span>
        <small class="ratio">"{day.reserved} / {day.cars}"</small>
      </div>
    }
  </div>
}

view EntryLane(entry: Entry, days: [DayCount]) {
  <Lane days={days} bars={bars_of(days, day => entry_mark(entry, day))}>
    if entry.car_tag is some(tag) { <span class="tag">{tag}</span> }
    <CustomerLink entry={entry}/>
    <small class="wide-only">{entry.adviser}</small>
  </Lane>
}

view Lane(days: [DayCount], bars: [Bar], children: view()) {
  if bars.is_empty() { return }
  <div class="lane">
    <div class="who">children()</div>
    for bar in bars {
      stay = dates.Stay {
        first: days[bar.column].date,
        last: days[bar.column + bar.length - 1].date,
      }
      <div
        class="bar"
        role="img"
        aria-label="{bar.mark.label}: {stay.label()}"
        data-tip={stay.label()}
        data-mark={bar.mark.name}
        style.grid-column="{bar.column + 2} / span {bar.length}"
      >
        {bar.mark.label}
      </div>
    }
  </div>
}

fn balance(spare: Int) -> Text {
  if spare < 0 { "{-spare} short" } else if spare == 0 { "Full" } else { "{spare} free" }
}

// `day` is today or later.
fn entry_mark(entry: Entry, day: Date) -> Mark? {
  // A car that's out is drawn on each day that the recount leaves it out of.
  claim if entry.standing.is_out() {
    (result is not none) == (entry.standing is :overdue or day <= entry.stay.last)
  }

  // A customer is never drawn with a car on a day when they have none.
  claim if entry.standing.is_waiting() and entry.short_days.has(day) { result != :covered }

  if entry.standing is :overdue { return :overdue }
  if day > entry.stay.last { return none }
  if entry.standing is :out { return :out }  // After a change of zone, it may have left "tomorrow".
  if day < entry.stay.first { none } else if entry.short_days.has(day) { :short } else { :covered }
}

fn car_mark(loaner: Loaner, day: Date, today: Date) -> Mark? {
  :off_road(through) = loaner.status else return none
  if through is some(last) and today <= last and last < day { none } else { :off_road }
}

// Joins neighboring days that have the same mark.
fn bars_of(days: [DayCount], mark_on: fn(Date) -> Mark?) -> List<Bar> {
  var bars = List<Bar>()
  for column, day in days {
    mark = mark_on(day.date) else continue
    if bars.last() is some(bar) and bar.mark == mark and bar.column + bar.length == column {
      bars[bars.size - 1].length += 1
    } else {
      bars.push(Bar { column, length: 1, mark })
    }
  }

  bars
}
