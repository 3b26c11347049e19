import test_tabs { css }
import server/scenarios
import ../share/dates { stay }
import ./customers
import ./main { play }
import ./people
import ./reservation { Customer }
import ./scenes { contact, invited, manager_of, record, reserve, seen }

with scenarios

test "an adviser corrects their customer's details, and a colleague can't" with test_tabs {
  play(() => {
    (_, (ann, _), (bo, _)) = (manager_of(1), invited("ann"), invited("bo"))
    kim = reserve(ann, "Kim", stay(3, 4))
    change = Edit.of(contact("Kim"), contact("Nobody"))
    expect bo.send(Server.customers.correct(kim, change)) fails e and e.kind is :forbidden

    tab = ann.open_tab("/reservations/{kim}")
    expect not tab.is_visible("Change adviser")
    tab.click("Edit details")
    tab.type("Name", "Kim Park")
    tab.type("Phone", "555-0199")
    tab.click("Save")
    expect tab.texts(css("h1")) == ["Kim Park"] and tab.is_visible("555-0199")
  })
}

test "a correction's line has the old and new of just what changed, and never a phone number" {
  was = Contact {
    customer: Customer { name: "Kim", vehicle: "Sienna", repair_order: each("RO 1", "") },
    phone: "555-0100",
  }

  now = Contact {
    customer: Customer {
      name: each("Kim", "Lee"),
      vehicle: each("Sienna", "Tundra", ""),
      repair_order: each("RO 1", "RO 2"),
    },
    phone: each("555-0100", "555-0199"),
  }

  play(() => {
    meg = manager_of(1)
    kim = meg.send(Server.reserving.reserve(was, stay(3, 4)))
    _ = meg.send(Server.customers.correct(kim, Edit.of(was, now)))
    line = copy record(meg, kim).history[0].summary
    fields: List<(Text, Text, Text)> = [
      ("name", was.customer.name, now.customer.name),
      ("vehicle", was.customer.vehicle, now.customer.vehicle),
      ("repair order", was.customer.repair_order, now.customer.repair_order),
    ]

    for (field, before, after) in fields {
      expect line.contains(field) == (before != after)
      expect before == after or (line.contains(before) and line.contains(after))
    }

    expect line.contains("phone number") == (was.phone != now.phone) and not line.contains("555")
  })
}

test "a manager gives a customer to another adviser, with their phone number" with test_tabs {
  play(() => {
    (meg, (ann, _), (bo, bo_id)) = (manager_of(1), invited("ann"), invited("bo"))
    kim = reserve(ann, "Kim", stay(3, 4))
    for adviser in [copy ann, copy bo] {
      expect adviser.send(Server.customers.reassign(seen(adviser, kim), bo_id)) fails e
        and e.kind is :forbidden
    }

    tab = meg.open_tab("/reservations/{kim}")
    tab.click("Change adviser")
    tab.type("New adviser", "bo")
    tab.click("Save")
    expect record(bo, kim).phone == "555-0100" and record(ann, kim).phone is none
    expect scenes.move(ann, kim, stay(8, 9)) fails e and e.kind is :forbidden
    scenes.move(bo, kim, stay(8, 9))
  })
}

test "a customer can't be given to someone who has left, or hasn't yet joined" {
  play(() => {
    (meg, (_, leaver_id)) = (manager_of(1), invited("ann"))
    _ = meg.send(Server.people.set_disabled(leaver_id, true))
    meg.send(Server.people.invite("bo", "bo@example.com", :adviser))
    invitee = meg.send(Server.people.list()).first_where(it => it.is_invited) else never
    kim = reserve(meg, "Kim", stay(3, 4))
    ids: List<Text> = [leaver_id, invitee.id, "nobody"]
    for id in ids {
      expect meg.send(Server.customers.reassign(seen(meg, kim), id)) fails e
        and e.message == "Choose someone who can sign in."
    }
  })
}

test "a phone link doesn't dial an extension as part of the number" with test_tabs {
  play(() => {
    meg = manager_of(1)
    kim = meg.send(Server.reserving.reserve(contact("Kim", "555-0100 x123"), stay(3, 4)))
    tab = meg.open_tab("/reservations/{kim}")
    expect tab.attribute(css("a.phone"), "href") == "tel:5550100"
  })
}

test "a phone that isn't plainly one number is shown as typed, with no link" with test_tabs {
  play(() => {
    meg = manager_of(1)
    for day, phone in [
      "555-0100 (9am-5pm)",
      "312-555-0100 8am-5pm",
      "312-555-0100 (2nd shift)",
      "(312) 555-0100 (312) 555-0199",
      "555-0100 555-0199",
      "555-0100 / 555-0199",
      "555-0100 #123",
      "Cell 2 555-0100",
      "Cell 2 312-555-0100",
      "1/312/555/0100",
      "06/12/34/56/78",
      "1-800-555-CARS",
    ] {
      kim = meg.send(Server.reserving.reserve(contact("Kim", phone), stay(day + 1, day + 1)))
      tab = meg.open_tab("/reservations/{kim}")
      expect tab.is_visible(phone) and tab.count(css("a.phone")) == 0
      tab.close()
    }
  })
}
