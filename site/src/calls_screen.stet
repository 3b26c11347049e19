// The customers to call, with what to tell each of them.
import calls { Seen }
import icons { Icon }
import time { Date }
import ../../share/dates { Stay }
import ../../src/account
import ../../src/call_list { Call, CallList }
import ../../src/standby_entry { StandbyEntry }
import ./call_cards { Card }
import ./entry_actions { EntryActions }
import ./entry_parts { CaseHeading, LatestLine, PhoneLine }
import ./layout { Field, FormButtons, FormDialog, Shell }
import ./move_forms { MoveOffers }
import ./standby_calls { NoAnswerDialog, StandbyCard }
import ./wording

view MyCalls() at "/calls" in Shell {
  live me = await Server.account.me()
  live list = await Server.call_list.mine()

  <title>"Your calls"</title>
  <header>
    <hgroup>
      <h1>"Your calls"</h1>
      <p>
        "Your own customers, "
        if @me.is_manager { "and those of anyone who is disabled, " }
        "by their pickup day."
      </p>
    </hgroup>
    if @me.is_manager {
      <a class="button" href="/calls/everyone">"Everyone's calls"</a>
    }
  </header>
  <Calls list={@list}/>
}

view EveryonesCalls() at "/calls/everyone" in Shell {
  live list = await Server.call_list.everyones()

  <title>"Everyone's calls"</title>
  <header>
    <hgroup>
      <h1>"Everyone's calls"</h1><p>"Every adviser's customers, by their pickup day."</p>
    </hgroup>
    <a class="button" href="/calls">"Your calls"</a>
  </header>
  <Calls list={@list}/>
}

// A call's form is drawn here, and not in its card, which may move or go while the form is open.
view Calls(list: CallList) {
  var shown = List<Card>()
  var logging: Logging? = none
  var unanswered: StandbyEntry? = none
  live cards = call_cards.following(@shown, list)

  task remember {
    restart on list

    @shown = @cards
  }

  fn dismiss(number: Int) {
    @shown = @cards.filter(card => not (card.has_turned_up and card.call.entry.number == number))
  }

  if @cards.all(card => card.call.is_told) and list.standbys.is_empty() {
    <div class="empty"><Icon name={icons.phone_off}/><p>"There's nobody to call."</p></div>
  }
  for is_told in [false, true] {
    cards_here = call_cards.under_heading(is_told, @cards, list.standbys)
    if cards_here.is_empty() { continue }
    <section id={if is_told { "told" } else { "to-call" }}>
      <h2>
        if is_told { "Told, but not settled" } else { "To call" }
      </h2>
      <ul class="cases">
        for item in cards_here key item.id() {
          match item {
            :reservation(card) => <CallCard
              card={card}
              today={list.today}
              on.log={@logging = Logging { call: card.call, today: list.today }}
              on.dismiss={dismiss(card.call.entry.number)}
            />
            :standby(call) => <StandbyCard
              call={call}
              today={list.today}
              on.log={@unanswered = call.entry}
            />
          }
        }
      </ul>
    </section>
  }
  if @logging is some(open) {
    <LogDialog
      key={open.call.entry.number}
      logging={open}
      on.save={dismiss(open.call.entry.number)}
      on.close={@logging = none}
    />
  }
  if @unanswered is some(entry) {
    <NoAnswerDialog key={entry.id} entry={entry} on.close={@unanswered = none}/>
  }
}

view CallCard(card: Card, today: Date, on.log, on.dismiss) {
  live entry = card.call.entry

  <li
    class="case call"
    data-standing={if card.has_turned_up { "reserved" } else { @entry.standing.name }}
  >
    <CaseHeading entry={@entry}/>
    <PhoneLine phone={card.call.phone} vehicle={@entry.customer.vehicle}/>
    if card.has_turned_up {
      <p class="trouble">"A car has turned up for {coming_days(@entry.stay, today)}"</p>
      <p>"If you've just told them that there's none, log that call. Otherwise dismiss this."</p>
    } else {
      <Briefing call={card.call} today={today}/>
    }
    <div class="row">
      <button aria-label="Log call to {@entry.customer.name}" on.click={on.log()}>
        <Icon name={icons.phone_call}/>"Log call"
      </button>
      if card.has_turned_up {
        <button aria-label="Dismiss {@entry.customer.name}" on.click={on.dismiss()}>
          "Dismiss"
        </button>
      } else {
        <EntryActions entry={@entry} today={today}/>
      }
    </div>
  </li>
}

view Briefing(call: Call, today: Date) {
  live entry = call.entry

  <p class="trouble">{news_of(call, today)}</p>
  if @entry.standing is :no_car and not call.days_back.is_empty() {
    verb = if call.days_back.size == 1 { "has" } else { "have" }
    <p class="days-back">"{wording.days(call.days_back)} {verb} come back"</p>
  }
  if @entry.standing is :no_car | :not_picked_up {
    <MoveOffers entry={@entry} offers={call.offers} today={today}/>
  }
  if @entry.standing is :overdue {
    <p>
      "Ask when it will be back, and record that as a delay. Until then, nobody else can count on it."
    </p>
  }
  <LatestLine line={call.latest}/>
}

fn news_of(call: Call, today: Date) -> Text {
  if call.topic.news is not :has_car_again { return wording.trouble(call.entry, today) else "" }
  days = coming_days(call.entry.stay, today)
  if call.days_back.is_empty() { return "They have a car for {days}" }
  "Good news: they have a car for {days} after all"
}

fn coming_days(stay: Stay, today: Date) -> Text {
  wording.days(max(today, stay.first).through(stay.last))
}

// A call as it was when its form opened.
data Logging { call: Call, today: Date }

view LogDialog(logging: Logging, on.save, on.close) {
  <FormDialog title="Your call to {logging.call.entry.customer.name}" on.close={on.close()}>
    <form
      on.submit={
        // allow(unchecked-edit): No refresh changes this, since it was copied as the form opened.
        await Server.call_list.record(Seen.of(logging.call.topic), form)
        await on.save()
        on.close()
      }
    >
      <p>"What it was about: " <strong>{news_of(logging.call, logging.today)}</strong></p>
      <fieldset>
        <legend>"How did it go?"</legend>
        <label><input type="radio" name="was_reached" value="true" required/>"I told them"</label>
        <label><input type="radio" name="was_reached" value="false"/>"I didn't reach them"</label>
      </fieldset>
      <Field label="Note for the team" name="note" placeholder="Optional"/>
      <FormButtons submit="Save" on.close={on.close()}/>
    </form>
  </FormDialog>
}
