// The service desk's day: the cars to hand over, and those to take back.
import locale
import time { Date }
import ../../src/board
import ../../src/entry { Entry }
import ./entry_actions { EntryActions }
import ./entry_parts { CustomerLink, StandingBadge }
import ./layout { Shell }

view TodayScreen() at "/today" in Shell {
  live book = await Server.board.overview(0)
  live today = @book.today
  live leaving = @book.entries.filter(
    it => it.standing.is_waiting() and it.stay.first <= @today and @today <= it.stay.last
  )
  live out = @book.entries.filter(it => it.standing.is_out()).sorted_by(it => it.stay.last)

  <title>"Today"</title>
  <hgroup><h1>"Today"</h1><p>{locale.date(@today, :full)}</p></hgroup>
  <section id="leaving">
    <h2>"Going out"</h2>
    <Entries entries={@leaving} today={@today} empty="Nobody is waiting to pick up a car today."/>
  </section>
  <section id="due">
    <h2>"Due back"</h2>
    <Entries
      entries={@out.filter(it => it.stay.last <= @today)}
      today={@today}
      empty="No car is due back today."
    />
  </section>
  <section id="due-later">
    <h2>"Out until later"</h2>
    <Entries
      entries={@out.filter(it => it.stay.last > @today)}
      today={@today}
      empty="No other car is out."
    />
  </section>
}

view Entries(entries: [Entry], today: Date, empty: Str) {
  if entries.is_empty() {
    <p class="muted">{empty}</p>
    return
  }
  <ul class="list desk">
    for entry in entries {
      <li>
        <div>
          <p class="row tight">
            if entry.car_tag is some(tag) { <span class="tag">{tag}</span> }
            <CustomerLink entry={entry}/>
            if entry.standing is not :reserved | :out { <StandingBadge standing={entry.standing}/> }
          </p>
          <small>"{entry.stay.label()} · {entry.adviser}"</small>
        </div>
        <EntryActions entry={entry} today={today}/>
      </li>
    }
  </ul>
}
