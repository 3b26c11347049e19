// The two forms that move a customer: to dates that are typed, and to some that are offered.
import calls { Seen }
import time { Date }
import widgets/toasts
import ../../share/dates { Stay }
import ../../src/availability { Offer }
import ../../src/entry { Entry, Version }
import ../../src/reserving
import ../../src/standing_by
import ./layout { FormButtons, FormDialog }
import ./offer_list { Offers }
import ./standby_fields { StandbyButton, WithStandbyBox }
import ./stay_fields { StayFields, Typed, Verdict }

pub view MoveDialog(entry: Entry, today: Date, seen: Seen<Version>, on.close) {
  var typed = Typed(entry.stay)

  fn send(stay: Stay, stands_by: Bool = false, is_standby: Bool = false) {
    if is_standby {
      _ = await Server.standing_by.add_for(seen, stay)
      toasts.show("They're on standby, and keep their dates meanwhile.", kind: :success)
    } else {
      await Server.reserving.move(seen, stay, stands_by: stands_by)
      toasts.show("The reservation is moved.", kind: :success)
    }

    await on.close()
  }

  <FormDialog title="New dates for {entry.customer.name}" on.close={on.close()}>
    // allow(unchecked-edit): `seen` refuses this if the reservation has changed.
    <form on.submit={await send(form)}>
      <WithStandbyBox entry={entry} today={today}>
        view new_dates(ends_standby) {
          <StayFields number={entry.number} typed={edit @typed} ends_standby={ends_standby}/>
        }
      </WithStandbyBox>
      <FormButtons submit="Move it" on.close={on.close()}>
        if @typed != Typed(entry.stay) { <StandbyButton number={entry.number} typed={@typed}/> }
      </FormButtons>
    </form>
  </FormDialog>
}

// The nearest dates that would work. They're buttons for someone who may move the reservation.
pub view MoveOffers(entry: Entry, offers: [Offer], today: Date) {
  live decision = calls.deciding_on(entry.version)
  var picked: Stay? = none

  fn move_to(stay: Stay, stands_by: Bool = false) {
    name = copy entry.customer.name
    await Server.reserving.move(@decision.seen, stay, stands_by: stands_by)
    toasts.show("{name} is moved to {stay.label()}.", kind: :success)
    @picked = none
  }

  <Offers offers={offers} may_pick={entry.may_change} on.pick={@picked = value}/>
  if @picked is some(stay) {
    <FormDialog title="Move {entry.customer.name} to {stay.label()}?" on.close={@picked = none}>
      // allow(unchecked-edit): The decision refuses this if the reservation has changed.
      <form on.submit={await move_to(stay, form)}>
        <p>"This gives up {entry.stay.label()}, so agree it with them first."</p>
        <WithStandbyBox entry={entry} today={today}>
          view new_dates(ends_standby) {
            <div class="verdict stack tight" role="status">
              <Verdict
                number={entry.number}
                stay={stay}
                ends_standby={ends_standby}
                has_offers={false}
              />
            </div>
          }
        </WithStandbyBox>
        <FormButtons submit="Move it" close="Not yet" on.close={@picked = none}/>
      </form>
    </FormDialog>
  }
}
