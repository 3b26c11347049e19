// The dealership's loaners. Everyone may list them, and only a manager may change them.
import server/backend { User }
import ./car { Details }
import ./state { State }

pub data Loaner { key id: Text, details: Details }

export query list(_user: User, db: State) -> List<Loaner> {
  db.cars.all().map(row => Loaner { id: row.key(), details: row.value().details })
}
