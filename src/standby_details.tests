// Correcting the details of a customer who is on standby, and giving them to another adviser.
import calls { Edit }
import test_tabs { css }
import server/scenarios
import ../share/dates { stay }
import ./call_list
import ./customers
import ./main { play }
import ./people
import ./people { id_of }
import ./scenes { contact, record, record_return, seen_standby, stand_by, standby, standbys }
import ./standing_by { full_week, priya, Team }

with scenarios, test_tabs

test "a standby is corrected and given away as a reservation is, and with it if it has one" {
  set_time_limit(2m)
  kind = each("new customer", "reservation", "booked")
  play(() => {
    Team { meg, ann, bo } = full_week()
    id = if kind == "reservation" {
      scenes.stand_by_for(ann, scenes.reserve(ann, "Grace", stay(8, 9)), stay(3, 5))
    } else {
      stand_by(ann, "Grace", stay(3, 5))
    }

    _ = (stand_by(ann, "Hal", stay(5, 5)), record_return(bo, priya))
    if kind == "booked" { _ = scenes.book(ann, id) }
    tab = ann.open_tab("/standbys/{id}")
    tab.click("Edit details")
    tab.type("Name", "Gwen")
    tab.type("Phone", "555-0199")
    tab.click("Save")
    expect not tab.is_visible("Change adviser")

    office = meg.open_tab("/standbys/{id}")
    office.click("Change adviser")
    office.type("New adviser", "Bo")
    office.click("Save")
    expect standby(bo, id).entry.customer.name == "Gwen" and standby(bo, id).phone == "555-0199"
    expect standby(ann, id).phone is none and not standby(ann, id).entry.may_change
    expect bo.send(Server.call_list.mine()).standbys.size == Int(kind != "booked")
    expect ann.send(Server.call_list.mine()).standbys.is_empty()

    lines = if kind == "new customer" {
      standby(ann, id).history
    } else {
      record(ann, 1002).history
    }

    expect lines[..2].map(it => it.summary)
      == ["Made Bo the adviser", "Changed the name from “Grace” to “Gwen”, and the phone number"]
  })
}

test "a colleague can't correct a standby or take it, and it only goes to someone who can sign in" {
  play(() => {
    Team { meg, ann, bo } = full_week()
    (grace, bo_id) = (stand_by(ann, "Grace", stay(3, 5)), id_of(meg, "Bo"))
    change = Edit.of(contact("Grace"), contact("Gwen"))
    expect bo.send(Server.customers.correct_standby(grace, change)) fails e and e.kind is :forbidden
    giving = Server.customers.reassign_standby(seen_standby(bo, grace), bo_id)
    for adviser in [ann, bo] { expect adviser.send(giving) fails e and e.kind is :forbidden }

    _ = meg.send(Server.people.set_disabled(bo_id, true))
    expect meg.send(giving) fails e and e.message == "Choose someone who can sign in."
    _ = (record_return(ann, priya), scenes.book(ann, grace))
    expect ann.send(Server.customers.correct_standby(grace, change)) fails e
      and e.message.contains("the details of reservation 1002")
  })
}
