// What the scenes share. Each begins on Monday, March 1, 2027.
import calls { Seen }
import server/scenarios { TestClient }
import ./account { signed_in }
import ./car { Details, Status }
import ./fleet { Loaner }

// Returns the manager, who has listed the cars L1, L2 and so on.
pub fn manager_of(car_count: Int) -> TestClient {
  manager = signed_in("admin")
  for n in 1..=car_count {
    manager.send(Server.fleet.add(Details { tag: "L{n}", model: "Camry" }))
  }

  manager
}

pub fn loaner(user: TestClient, tag: Str) -> Loaner {
  user.send(Server.fleet.list()).first_where(it => it.details.tag == tag) else panic("no such tag")
}

pub fn set_car_status(manager: TestClient, tag: Str, status: Status) {
  _ = manager.send(Server.fleet.set_status(Seen.of(loaner(manager, tag)), status))
}
