import test_tabs { css }
import server/scenarios
import ../share/dates { stay }
import ./customers
import ./main { play }
import ./people
import ./people { invited }
import ./scenes { contact, manager_of, record, reserve, seen }

with scenarios

test "an adviser corrects their customer's details, and a colleague can't" with test_tabs {
  play(() => {
    (_, (ann, _), (bo, _)) = (manager_of(1), invited("ann"), invited("bo"))
    kim = reserve(ann, "Kim", stay(3, 4))
    change = Edit.of(contact("Kim"), contact("Nobody"))
    expect bo.send(Server.customers.correct(kim, change)) fails e and e.kind is :forbidden

    tab = ann.open_tab("/reservations/{kim}")
    expect not tab.is_visible("Change adviser")
    tab.click("Edit details")
    tab.type("Name", "Kim Park")
    tab.type("Phone", "555-0199")
    tab.click("Save")
    expect tab.texts(css("h1")) == ["Kim Park"] and tab.is_visible("555-0199")
  })
}

test "a manager gives a customer to another adviser, with their phone number" with test_tabs {
  play(() => {
    (meg, (ann, _), (bo, bo_id)) = (manager_of(1), invited("ann"), invited("bo"))
    kim = reserve(ann, "Kim", stay(3, 4))
    for adviser in [copy ann, copy bo] {
      expect adviser.send(Server.customers.reassign(seen(adviser, kim), bo_id)) fails e
        and e.kind is :forbidden
    }

    tab = meg.open_tab("/reservations/{kim}")
    tab.click("Change adviser")
    tab.type("New adviser", "bo")
    tab.click("Save")
    expect record(bo, kim).phone == "555-0100" and record(ann, kim).phone is none
    expect scenes.move(ann, kim, stay(8, 9)) fails e and e.kind is :forbidden
    scenes.move(bo, kim, stay(8, 9))
  })
}

test "a customer can't be given to someone who has left, or hasn't yet joined" {
  play(() => {
    (meg, (_, leaver_id)) = (manager_of(1), invited("ann"))
    meg.send(Server.people.set_disabled(leaver_id, true))
    meg.send(Server.people.invite("bo", "bo@example.com", :adviser))
    invitee = meg.send(Server.people.list()).first_where(it => it.is_invited) else never
    kim = reserve(meg, "Kim", stay(3, 4))
    ids: List<Text> = [leaver_id, invitee.id, "nobody"]
    for id in ids {
      expect meg.send(Server.customers.reassign(seen(meg, kim), id)) fails e
        and e.message == "Choose someone who can sign in."
    }
  })
}

test "a phone link doesn't dial an extension as part of the number" with test_tabs {
  play(() => {
    meg = manager_of(1)
    kim = meg.send(Server.reserving.reserve(contact("Kim", "555-0100 #123"), stay(3, 4)))
    tab = meg.open_tab("/reservations/{kim}")
    expect tab.attribute(css("a.phone"), "href") == "tel:5550100"
  })
}
