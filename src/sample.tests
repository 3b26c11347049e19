// A department in the middle of a bad week. It also suits screenshots, with `stet eval`.
import server/scenarios { TestClient, wait }
import ../share/dates { march, stay, Stay }
import ./car { Details }
import ./fleet
import ./reservation { Customer }
import ./reserving { Contact }
import ./scenes { invited }

const models: [Str] = [
  "2026 Camry, silver",
  "2026 RAV4, blue",
  "2025 Corolla, white",
  "2026 Prius, gray",
  "2025 Highlander, black",
  "2026 Camry, red",
]

// Returns the manager and two advisers. By then it's Wednesday.
pub fn busy_week() -> (TestClient, TestClient, TestClient) {
  (meg, (dana, _), (luis, _)) = (scenes.manager_of(0), invited("Dana"), invited("Luis"))
  for i, model in models {
    meg.send(Server.fleet.add(Details { tag: "L{i + 1}", model, plate: "8KLM20{i}" }))
  }

  scenes.hand_over(dana, reserve_in_full(dana, "Harold Finch", stay(1, 2)), "L1", march(2))
  scenes.hand_over(dana, reserve_in_full(dana, "Mei Tanaka", stay(1, 3)), "L2", march(3))
  priya = reserve_in_full(luis, "Priya Raman", stay(1, 2))
  scenes.hand_over(luis, priya, "L3", march(2))
  _ = reserve_in_full(luis, "Tom Okafor", stay(3, 5))
  _ = reserve_in_full(dana, "Grace Whitfield", stay(3, 8))
  _ = reserve_in_full(luis, "Sam Delgado", stay(4, 6))
  _ = reserve_in_full(dana, "Alexandra Montgomery-Reyes", stay(4, 5))
  _ = reserve_in_full(luis, "Ben Adler", stay(5, 9))
  _ = reserve_in_full(dana, "Ruth Kowalski", stay(9, 12))
  _ = reserve_in_full(luis, "Omar Haddad", stay(11, 16))
  scenes.set_car_status(meg, "L6", :off_road(march(6)))
  _ = scenes.delay(luis, priya, march(8))
  wait(48h)
  (meg, dana, luis)
}

// Unlike `scenes.reserve`, this fills in every detail.
fn reserve_in_full(adviser: TestClient, name: Str, days: Stay) -> Int {
  customer = Customer { name, vehicle: "2019 Sienna", repair_order: "RO 482{name.size}" }
  adviser.send(
    Server.reserving.reserve(
      Contact { customer, phone: "(312) 555-01{name.size.zero_pad(2)}" },
      days,
    )
  )
}
