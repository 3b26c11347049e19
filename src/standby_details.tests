// The details of a customer who is on standby: showing them, correcting them, and giving the
// customer to another adviser.
import calls { Edit }
import test_tabs { css }
import server/scenarios
import ../share/dates { stay }
import ./call_list
import ./customers
import ./main { play }
import ./people
import ./scenes {
  contact, full_week, id_of, kim_on_standby, priya, record, record_return, seen_standby, stand_by,
  standby, standbys, Team,
}

with scenarios, test_tabs

test "a reservation and its standby show the same customer, and each user their own buttons" {
  play(() => {
    Team { meg, ann, bo } = kim_on_standby()
    pages: List<(Str, List<Text>, List<Text>)> = [
      (
        "/reservations/1002",
        ["Pickup", "Due back", "On standby for"],
        ["Mon, Mar 8, 2027", "Tue, Mar 9, 2027", "Wed, Mar 3 – Fri, Mar 5"],
      ),
      (
        "/standbys/1",
        ["Pickup", "Return", "Reservation"],
        ["Wed, Mar 3, 2027", "Fri, Mar 5, 2027", "#1002 · Mon, Mar 8 – Tue, Mar 9"],
      ),
    ]

    for (address, labels, facts) in pages {
      tab = bo.open_tab(address)
      expect tab.texts(css(".facts dt")) == labels + ["Adviser", "Their vehicle"]
      expect tab.texts(css(".facts dd")) == facts + ["Ann", "Sienna"]
      expect tab.count(css("section button")) == 0

      for (user, is_manager) in [(ann, false), (meg, true)] {
        own = user.open_tab(address)
        expect own.texts(css(".facts dt")) == labels + ["Adviser", "Their vehicle", "Phone"]
        expect own.texts(css(".facts dd")) == facts + ["Ann", "Sienna", "555-0100"]
        expect own.is_visible("Edit details") and own.is_visible("Change adviser") == is_manager
      }
    }
  })
}

test "a reservation and a standby refuse the same phone, and get the same line for a correction" {
  play(() => {
    Team { ann, .. } = kim_on_standby()
    hal = stand_by(ann, "Hal", stay(2, 2))
    tab = ann.open_tab(each<Text>("/reservations/1002", "/standbys/{hal}"))
    earlier = tab.texts(css(".history p"))
    tab.click("Edit details")
    tab.type("Phone", "555-01")
    tab.click("Save")
    expect tab.is_visible("Enter a phone number of 7 digits or more, in up to 40 characters.")

    tab.type("Phone", "555-0142")
    tab.type("Repair order", "RO 7")
    tab.click("Save")
    lines = tab.texts(css(".history p"))
    expect lines[0] == "Changed the repair order from nothing to “RO 7”, and the phone number"
    expect lines[1..] == earlier and tab.is_visible("555-0142")
  })
}

test "a standby is corrected and given away as a reservation is, and with it if it has one" {
  set_time_limit(2m)
  kind = each("new customer", "reservation", "booked")
  play(() => {
    Team { meg, ann, bo } = full_week()
    id = if kind == "reservation" {
      scenes.stand_by_for(ann, scenes.reserve(ann, "Grace", stay(8, 9)), stay(3, 5))
    } else {
      stand_by(ann, "Grace", stay(3, 5))
    }

    _ = (stand_by(ann, "Hal", stay(5, 5)), record_return(bo, priya))
    if kind == "booked" { _ = scenes.book(ann, id) }
    tab = ann.open_tab("/standbys/{id}")
    tab.click("Edit details")
    tab.type("Name", "Gwen")
    tab.type("Phone", "555-0199")
    tab.click("Save")
    expect not tab.is_visible("Change adviser")

    office = meg.open_tab("/standbys/{id}")
    office.click("Change adviser")
    office.type("New adviser", "Bo")
    office.click("Save")
    expect standby(bo, id).entry.customer.name == "Gwen" and standby(bo, id).phone == "555-0199"
    expect standby(ann, id).phone is none and not standby(ann, id).entry.may_change
    expect bo.send(Server.call_list.mine()).standbys.size == Int(kind != "booked")
    expect ann.send(Server.call_list.mine()).standbys.is_empty()

    lines = if kind == "new customer" {
      standby(ann, id).history
    } else {
      record(ann, 1002).history
    }

    expect lines[..2].map(it => it.summary)
      == ["Made Bo the adviser", "Changed the name from “Grace” to “Gwen”, and the phone number"]
  })
}

test "a colleague can't correct a standby or take it, and it only goes to someone who can sign in" {
  play(() => {
    Team { meg, ann, bo } = full_week()
    (grace, bo_id) = (stand_by(ann, "Grace", stay(3, 5)), id_of(meg, "Bo"))
    change = Edit.of(contact("Grace"), contact("Gwen"))
    expect bo.send(Server.customers.correct_standby(grace, change)) fails e and e.kind is :forbidden
    giving = Server.customers.reassign_standby(seen_standby(bo, grace), bo_id)
    for adviser in [ann, bo] { expect adviser.send(giving) fails e and e.kind is :forbidden }

    _ = meg.send(Server.people.set_disabled(bo_id, true))
    expect meg.send(giving) fails e and e.message == "Choose someone who can sign in."
    _ = (record_return(ann, priya), scenes.book(ann, grace))
    expect ann.send(Server.customers.correct_standby(grace, change)) fails e
      and e.message.contains("the details of reservation 1002")
  })
}
