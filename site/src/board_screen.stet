// The first screen: who will be left without a car, and the days ahead.
import icons { Icon }
import locale
import ../../share/dates
import ../../src/account
import ../../src/board { Board }
import ../../src/fleet { Loaner }
import ./entry_parts { CaseHeading }
import ./layout { Shell }
import ./move_forms { MoveOffers }
import ./timeline { Timeline }
import ./wording

view BoardScreen(edit week: Int = 0, edit mine: Bool = false) at "/" in Shell {
  live me = await Server.account.me()
  live book = await Server.board.overview(@week)
  live loaners = await Server.fleet.list()

  <title>"Board"</title>
  <hgroup><h1>"Board"</h1><p>{locale.date(@book.today, :full)}</p></hgroup>
  if @me.is_manager and not @book.has_zone {
    <p class="alert warning">
      <span>
        <a href="/settings">"Choose your time zone"</a>
        ", so that the book's days change when yours do."
      </span>
    </p>
  }
  if @loaners.is_empty() {
    <div class="empty">
      <Icon name={icons.key_round}/>
      <p>"There are no loaners in the book yet."</p>
      if @me.is_manager {
        <a class="button" href="/fleet">"List your loaners"</a>
      } else {
        <p>"Ask your service manager to list them."</p>
      }
    </div>
  } else {
    for loaner in @loaners if loaner.status is :off_road(some(last)) and last < @book.today {
      <p class="alert warning">
        "{loaner.details.tag} should be back on the road by now. It isn't counted until a manager puts it back in service."
      </p>
    }
    <Totals book={@book} loaners={@loaners}/>
    <Shortages book={@book}/>
    <section>
      <header>
        <h2>"The days ahead"</h2>
        <div class="row">
          <label>
            <input type="checkbox" role="switch" checked={edit @mine}/>"Only my customers"
          </label>
          <WeekButtons week={edit @week}/>
        </div>
      </header>
      <Timeline book={@book} loaners={@loaners} only_own={@mine}/>
    </section>
  }
}

view Totals(book: Board, loaners: [Loaner]) {
  live overdue = book.entries.count(it => it.standing is :overdue)

  <dl class="stats">
    <div>
      <dt>"On the lot"</dt>
      <dd>"{loaners.count(it => it.status is :in_service and it.loan is none)}"</dd>
    </div>
    <div><dt>"Out"</dt><dd>"{loaners.count(it => it.loan is not none)}"</dd></div>
    <div><dt>"Of those, overdue"</dt><dd class.warning={@overdue > 0}>"{@overdue}"</dd></div>
    <div>
      <dt>"Without a car"</dt>
      <dd class.danger={book.shortages.size > 0}>"{book.shortages.size}"</dd>
    </div>
  </dl>
}

view Shortages(book: Board) {
  live overdue = book.entries.filter(it => it.standing is :overdue)

  if book.shortages.is_empty() {
    <p class="alert success">
      <Icon name={icons.circle_check}/>"Every coming reservation has a car."
    </p>
    return
  }
  <section>
    <h2>"Left without a car"</h2>
    <ul class="cases">
      for shortage in book.shortages key shortage.entry.number {
        <li class="case stack tight" data-standing="no_car">
          <CaseHeading entry={shortage.entry}/>
          <p class="trouble">"No car on {wording.days(shortage.entry.short_days)}"</p>
          <MoveOffers entry={shortage.entry} offers={shortage.offers} today={book.today}/>
        </li>
      }
    </ul>
    if not @overdue.is_empty() {
      <p class="muted">
        "An overdue car counts as out on every coming day. A return date from {locale.list(@overdue.map(it => it.customer.name), :disjunction)} may clear some of these."
      </p>
    }
  </section>
}

view WeekButtons(edit week: Int) {
  <button class="icon small" aria-label="Previous week" disabled={@week <= 0} on.click={@week -= 1}>
    <Icon name={icons.chevron_left}/>
  </button>
  <button class="small" disabled={@week == 0} on.click={@week = 0}>"This week"</button>
  <button
    class="icon small"
    aria-label="Next week"
    disabled={@week >= dates.max_days_ahead / 7}
    on.click={@week += 1}
  >
    <Icon name={icons.chevron_right}/>
  </button>
}
