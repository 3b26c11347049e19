import server/scenarios { TestClient }
import ../share/dates { march, stay }
import ./board
import ./main { play }
import ./people { invited }
import ./scenes { lend, manager_of, stand_by, standby, standbys }

with scenarios

pub const priya = 1001

pub data Team { meg: TestClient, ann: TestClient, bo: TestClient }

// Bo's customer Priya has the only car, until March 6.
pub fn full_week() -> Team {
  (meg, (ann, _), (bo, _)) = (manager_of(1), invited("Ann"), invited("Bo"))
  expect lend(bo, "Priya", "L1", stay(1, 6)) == priya
  Team { meg, ann, bo }
}

test "a standby holds no car, and is ready once one is spare" {
  play(() => {
    Team { ann, bo, .. } = full_week()
    before = ann.send(Server.board.overview(0))
    grace = stand_by(ann, "Grace", stay(3, 5))
    expect ann.send(Server.board.overview(0)) == before
    expect standbys(bo) == [("Grace", [3, 4, 5])]
    _ = scenes.record_return(bo, priya)
    expect standbys(bo) == [("Grace", [])]
    expect standby(ann, grace).phone == "555-0100" and standby(bo, grace).phone is none
    expect standby(bo, grace).history.map(it => "{it.author}: {it.summary}")
      == ["Ann: Put on standby for Wed, Mar 3 – Fri, Mar 5"]
  })
}

test "a standby is refused for dates that work, have passed or are years away" {
  play(() => {
    Team { ann, .. } = full_week()
    refusals: List<(Stay, Str)> = [
      (
        stay(8, 9),
        "A loaner is free for Mon, Mar 8 – Tue, Mar 9, so there's no need for a standby.",
      ),
      (Stay { first: march(1).plus_days(-1) else never, last: march(2) }, "has already passed"),
      (Stay { first: march(2), last: march(2).plus_days(365) else never }, "more than a year away"),
    ]
    for (days, refusal) in refusals {
      expect stand_by(ann, "Grace", days) fails e and e.message.contains(refusal)
    }

    expect standbys(ann).is_empty()
  })
}
