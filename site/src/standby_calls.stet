// The card for a standby that's ready, and its form for a call that wasn't answered.
import icons { Icon }
import time { Date }
import ../../src/call_list { StandbyCall }
import ../../src/standby_entry { StandbyEntry }
import ../../src/standing_by
import ./entry_parts { LatestLine, PhoneLine }
import ./layout { Field, FormButtons, FormDialog }
import ./standby_actions { StandbyActions }

pub view StandbyCard(call: StandbyCall, today: Date, on.log) {
  live entry = call.entry

  <li class="case call" data-standing="reserved">
    <div class="case-heading">
      <h3><a class="customer" href="/standbys/{@entry.id}">{@entry.customer.name}</a></h3>
      <small class="muted">"On standby · {@entry.adviser}"</small>
    </div>
    <PhoneLine phone={call.phone} vehicle={@entry.customer.vehicle}/>
    <p class="trouble">"A loaner is free for {@entry.stay.label()}"</p>
    if @entry.reservation is some(own) {
      <p>"They're reserved for {own.stay.label()}, and booking would move them."</p>
    }
    <LatestLine line={call.latest}/>
    <div class="row">
      <button aria-label="Log unanswered call to {@entry.customer.name}" on.click={on.log()}>
        <Icon name={icons.phone_missed}/>"Log unanswered call"
      </button>
      <StandbyActions entry={@entry} today={today}/>
    </div>
  </li>
}

pub view NoAnswerDialog(entry: StandbyEntry, on.close) {
  <FormDialog title="Your call to {entry.customer.name}" on.close={on.close()}>
    <form
      on.submit={
        await Server.standing_by.record_no_answer(entry.id, form)
        on.close()
      }
    >
      <p>"You didn't reach them about their standby for {entry.stay.label()}."</p>
      <Field label="Note for the team" name="note" placeholder="Optional"/>
      <FormButtons submit="Save" on.close={on.close()}/>
    </form>
  </FormDialog>
}
