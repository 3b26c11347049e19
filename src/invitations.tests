// What becomes of a manager's invitations once they've been disabled or demoted.
import test_tabs { css }
import server/scenarios { TestClient, anonymous, checkpoint, kill, start }
import ./account { mailed_code, signed_in }
import ./main { play }
import ./people
import ./people { id_of, invited }
import ./reset
import ./roles { Role }

with scenarios

// Returns the code in their link.
fn invite(manager: TestClient, name: Str, role: Role = :adviser) -> Text {
  since = checkpoint()
  manager.send(Server.people.invite(name, "{name.lower_ascii()}@example.com", role))
  mailed_code(name, since)
}

// Uses a link, and returns whether it worked.
fn joins(code: Str) -> Bool {
  anonymous().send(Server.reset.set_password(code, "a-password")) catch refusal {
    expect refusal.code == "bad-link"
    return false
  }

  true
}

test "disabling a manager ends their open invitations, for good" with test_tabs {
  play(() => {
    (meg, (bo, _)) = (signed_in("admin"), invited("Bo"))
    tab = meg.open_tab("/people")
    tab.click("Change Bo")
    tab.click("Make a manager")
    (sam, tia) = (invite(bo, "Sam", :manager), invite(bo, "Tia"))
    expect joins(invite(bo, "Uma"))
    val = invite(meg, "Val")

    tab.click("Change Bo")
    tab.click("Disable")
    expect not joins(sam) and not joins(tia)
    expect tab.is_visible("Sam's and Tia's invitations have ended.")
    expect tab.texts(css("tbody tr > :first-child")) == ["Bo", "Service manager", "Uma", "Val"]
    expect signed_in("uma").send(Server.account.me()).name == "Uma" and joins(val)

    tab.click("Change Bo")
    tab.click("Enable")
    expect not joins(sam) and joins(invite(meg, "Tia"))
  })
}

test "demoting one ends those that they sent last, even after a restart" with test_tabs {
  play(() => {
    (meg, (bo, _)) = (signed_in("admin"), invited("Bo", :manager))
    (sam, _, tia) = (invite(bo, "Sam"), invite(bo, "Tia"), invite(meg, "Tia"))
    kill()
    start([])
    tab = meg.open_tab("/people")
    tab.click("Change Bo")
    tab.click("Make an adviser")
    expect not joins(sam) and joins(tia)
    expect tab.is_visible("Sam's invitation has ended.")
  })
}
