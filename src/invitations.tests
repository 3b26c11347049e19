// What becomes of a manager's invitations once they've been disabled or demoted.
import random
import sim
import tasks
import test_tabs { css }
import server/scenarios { TestClient, anonymous, checkpoint, kill, run_command, start }
import ./account
import ./main { play }
import ./people
import ./reset
import ./roles { Role }
import ./scenes { id_of, invited, mailed_code, signed_in }

with scenarios

// Returns the code in their link.
fn invite(manager: TestClient, name: Str, role: Role = :adviser) -> Text {
  since = checkpoint()
  manager.send(Server.people.invite(name, "{name.lower_ascii()}@example.com", role))
  mailed_code(name, since)
}

// Uses a link, and returns whether it worked.
fn joins(code: Str) -> Bool {
  anonymous().send(Server.reset.set_password(code, "a-password")) catch refusal {
    expect refusal.code == "bad-link"
    return false
  }

  true
}

test "disabling a manager ends their open invitations, for good" with test_tabs {
  play(() => {
    (meg, (bo, _)) = (signed_in("admin"), invited("Bo"))
    tab = meg.open_tab("/people")
    tab.click("Change Bo")
    tab.click("Make a manager")
    (sam, tia) = (invite(bo, "Sam", :manager), invite(bo, "Tia"))
    expect joins(invite(bo, "Uma"))
    val = invite(meg, "Val")

    tab.click("Change Bo")
    tab.click("Disable")
    expect not joins(sam) and not joins(tia)
    expect tab.is_visible("Sam's and Tia's invitations have ended.")
    expect tab.texts(css("tbody tr > :first-child")) == ["Bo", "Service manager", "Uma", "Val"]
    expect signed_in("uma").send(Server.account.me()).name == "Uma" and joins(val)

    tab.click("Change Bo")
    tab.click("Enable")
    expect not joins(sam) and joins(invite(meg, "Tia"))
  })
}

test "demoting one ends those that they sent last, even after a restart" with test_tabs {
  play(() => {
    (meg, (bo, _)) = (signed_in("admin"), invited("Bo", :manager))
    (sam, _, tia) = (invite(bo, "Sam"), invite(bo, "Tia"), invite(meg, "Tia"))
    kill()
    start([])
    tab = meg.open_tab("/people")
    tab.click("Change Bo")
    tab.click("Make an adviser")
    expect not joins(sam) and joins(tia)
    expect tab.is_visible("Sam's invitation has ended.")
  })
}

test "an older book's invitations end when any manager is removed, but not an adviser" {
  play(() => {
    (meg, (bo, bo_id), (_, ann_id)) = (signed_in("admin"), invited("Bo", :manager), invited("Ann"))
    (sam, tia, _) = (invite(meg, "Sam", :manager), invite(bo, "Tia"), invite(bo, "Uma"))
    kill()
    expect run_command("", program: "forget_inviters").exit_code == 0
    start([])
    uma = invite(meg, "Uma")
    for harmless in [
      Server.people.set_role(ann_id, :adviser),
      Server.people.set_disabled(ann_id, true),
      Server.people.set_role(bo_id, :manager),
      Server.people.set_disabled(bo_id, false),
    ] {
      expect meg.send(harmless).is_empty()
    }

    removal = each(Server.people.set_disabled(bo_id, true), Server.people.set_role(bo_id, :adviser))
    expect meg.send(removal) == ["Sam", "Tia"]
    expect not joins(sam) and not joins(tia) and joins(uma)
  })
}

test "an invitation that races its sender's removal never outlasts it" (_seed: sim.Seed) {
  play(() => {
    (meg, (bo, bo_id)) = (signed_in("admin"), invited("Bo", :manager))
    requests = [
      bo.new_call(Server.people.invite("Sam", "sam@example.com", :manager)),
      if Sim.below(2) == 0 {
        meg.new_call(Server.people.set_disabled(bo_id, true))
      } else {
        meg.new_call(Server.people.set_role(bo_id, :adviser))
      },
    ]

    replies = simulate(only: [], () => tasks.map_index(requests.size, i => requests[i].send()))
    expect replies[1].status() == 200
    expect meg.send(Server.people.list()).map(it => it.name) == ["Service manager", "Bo"]
  })
}

// ## A plain list of the team

data Teammate {
  name: Text,
  role: Role,
  is_disabled: Bool = false,
  sender: Text? = none,  // Who last invited them, until they join.
  link: Text? = none,    // The one code by which they can join.
}

type TeamStep = invite(Role) | use_link | withdraw | set_role(Role) | set_disabled(Bool) | restart

test "whatever the managers do, a link only works while its sender has stayed one" (
  seed: sim.Seed,
) {
  set_time_limit(4m)
  play(() => {
    var dice = random.new(seed), links = List<(Text, Text)>()
    _ = invited("bo", :manager)
    var team: List<Teammate> = [
      Teammate { name: "admin", role: :manager },
      Teammate { name: "bo", role: :manager },
    ]
    for _ in 0..30 {
      managers = team.filter(it => it.role is :manager and not it.is_disabled and it.sender is none)
      actor = copy managers[dice.below(managers.size)].name
      (name, step) = draw_team_step(edit dice, team, managers.size)
      if name == actor { continue }
      user = signed_in(actor)
      take_team_step(user, actor, name, step, edit team, edit links)
      expect user.send(Server.people.list())
          .map(it => (it.email, it.role, it.is_disabled, it.is_invited))
          .sorted_by(it => it.0)
        == team
          .map(
            it => (Text("{it.name}@example.com"), it.role, it.is_disabled, it.sender is not none)
          )
          .sorted_by(it => it.0)
    }

    for (_, code) in links { expect joins(code) == team.any(it => it.link == code) }
  })
}

// This leans toward invitations that stay open, and toward restoring a second manager to send them.
fn draw_team_step(edit dice: random.Rng, team: [Teammate], manager_count: Int) -> (Text, TeamStep) {
  name: Text = ["admin", "bo", "sam", "tia", "uma"][dice.below(5)]
  role: Role = if dice.below(2) == 0 { :manager } else { :adviser }
  person = team.first_where(it => it.name == name) else return (name, :invite(role))
  if person.sender is none and manager_count == 1 {
    return (name, if person.is_disabled { :set_disabled(false) } else { :set_role(:manager) })
  }

  step: TeamStep = match dice.below(10) {
    0 | 1 | 2 if person.sender is not none and not person.is_disabled => :invite(role)
    3 if person.sender is not none => :use_link
    4 if person.sender is not none => :withdraw
    5 => :restart
    roll if roll % 2 == 0 => :set_role(role)
    else => :set_disabled(dice.below(3) > 0)
  }

  (name, step)
}

// Takes the step on the server and in `team`. `links` has every code that was sent, and to whom.
fn take_team_step(
  user: TestClient,
  actor: Str,
  name: Str,
  step: TeamStep,
  edit team: List<Teammate>,
  edit links: List<(Text, Text)>,
) {
  var person = copy (team.first_where(it => it.name == name) else Teammate { name, role: :adviser })
  var ended = List<Text>()
  team.retain(it => it.name != name)
  match step {
    :invite(role) => {
      code = invite(user, name, role)
      links.push((name, code))
      person = Teammate { name, role, sender: actor, link: code }
    }
    :use_link => {
      for (to, code) in links {
        if to == name { expect joins(code) == (person.link == code) }
      }

      if person.link is not none { person = Teammate { name, role: person.role } }
    }
    :withdraw => return user.send(Server.people.withdraw(id_of(user, name)))
    :set_role(role) => {
      ended = user.send(Server.people.set_role(id_of(user, name), role))
      person.role = role
    }
    :set_disabled(is_disabled) => {
      ended = user.send(Server.people.set_disabled(id_of(user, name), is_disabled))
      person.is_disabled = is_disabled
      if is_disabled { person.link = none }
    }
    :restart => {
      kill()
      start([])
    }
  }

  is_removed = person.is_disabled or person.role is :adviser
  expect ended.sorted()
    == team.filter(it => is_removed and it.sender == name).map(it => it.name).sorted()
  if is_removed { team.retain(it => it.sender != name) }
  team.push(person)
}
