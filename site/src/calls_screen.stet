// The customers to call, with what to tell each of them.
import calls
import icons { Icon }
import locale
import time { Date }
import ../../src/account
import ../../src/call_list { Call }
import ../../src/department
import ./entry_actions { EntryActions }
import ./entry_parts { CaseHeading, MoveOffers, PhoneLink }
import ./layout { Field, FormButtons, FormDialog, Shell }
import ./wording

view MyCalls() at "/calls" in Shell {
  live me = await Server.account.me()
  live today = await Server.department.today()
  live list = await Server.call_list.mine()

  <title>"Your calls"</title>
  <header>
    <hgroup><h1>"Your calls"</h1><p>"Your own customers, by their pickup day."</p></hgroup>
    if @me.is_manager {
      <a class="button" href="/calls/everyone">"Everyone's calls"</a>
    }
  </header>
  <CallList list={@list} today={@today}/>
}

view EveryonesCalls() at "/calls/everyone" in Shell {
  live today = await Server.department.today()
  live list = await Server.call_list.everyones()

  <title>"Everyone's calls"</title>
  <header>
    <hgroup>
      <h1>"Everyone's calls"</h1><p>"Every adviser's customers, by their pickup day."</p>
    </hgroup>
    <a class="button" href="/calls">"Your calls"</a>
  </header>
  <CallList list={@list} today={@today}/>
}

view CallList(list: [Call], today: Date) {
  if list.all(call => call.is_told) {
    <div class="empty"><Icon name={icons.phone_off}/><p>"There's nobody to call."</p></div>
  } else {
    <Calls title="To call" list={list.filter(call => not call.is_told)} today={today} id="to-call"/>
  }
  if list.any(call => call.is_told) {
    <Calls
      title="Told, but not settled"
      list={list.filter(call => call.is_told)}
      today={today}
      id="told"
    />
  }
}

view Calls(title: Str, list: [Call], today: Date, ...section) {
  <section ...>
    <h2>{title}</h2>
    <ul class="cases">
      for call in list key call.entry.number { <CallCard call={call} today={today}/> }
    </ul>
  </section>
}

view CallCard(call: Call, today: Date) {
  live entry = call.entry

  <li class="case call" data-standing={@entry.standing.name}>
    <CaseHeading entry={@entry}/>
    <p class="row tight">
      <Icon name={icons.phone}/>
      <PhoneLink phone={call.phone}/>
      <span class="muted">{@entry.customer.vehicle}</span>
    </p>
    <p class="trouble">{news_of(call, today)}</p>
    if @entry.standing is :no_car and not call.days_back.is_empty() {
      verb = if call.days_back.size == 1 { "has" } else { "have" }
      <p class="days-back">"{wording.days(call.days_back)} {verb} come back"</p>
    }
    if @entry.standing is :no_car | :not_picked_up {
      <MoveOffers entry={@entry} offers={call.offers}/>
    }
    if @entry.standing is :overdue {
      <p>
        "Ask when it will be back, and record that as a delay. Until then, nobody else can count on it."
      </p>
    }
    <small class="muted latest">
      "{locale.date_time(call.latest.at)}: {call.latest.summary} "
      if not call.latest.note.is_blank() { <q>{call.latest.note}</q> }
    </small>
    <div class="row">
      <RecordCall call={call}/>
      <EntryActions entry={@entry} today={today}/>
    </div>
  </li>
}

fn news_of(call: Call, today: Date) -> Text {
  if call.topic.news is not :has_car_again { return wording.trouble(call.entry, today) else "" }
  days = wording.days(max(today, call.entry.stay.first).through(call.entry.stay.last))
  if call.days_back.is_empty() { return "They have a car for {days}" }
  "Good news: they have a car for {days} after all"
}

view RecordCall(call: Call) {
  live name = call.entry.customer.name
  live decision = calls.deciding_on(call.topic)
  var is_open = false

  <button aria-label="Log call to {@name}" on.click={@is_open = true}>
    <Icon name={icons.phone_call}/>"Log call"
  </button>
  if @is_open {
    <FormDialog title="Your call to {@name}" on.close={@is_open = false}>
      <form
        on.submit={
          await Server.call_list.record(@decision.seen, form)
          @is_open = false
        }
      >
        <fieldset>
          <legend>"How did it go?"</legend>
          <label><input type="radio" name="was_reached" value="true" required/>"I told them"</label>
          <label><input type="radio" name="was_reached" value="false"/>"I didn't reach them"</label>
        </fieldset>
        <Field label="Note for the team" name="note" placeholder="Optional"/>
        <FormButtons submit="Save" on.close={@is_open = false}/>
      </form>
    </FormDialog>
  }
}
