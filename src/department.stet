// The service department's settings.
import calls { Edit }
import time { Date }
import tzdata
import server/backend { Now, Staff, Tx, User }
import ./calendar { Calendar }
import ./standing_by
import ./state { State }

pub data Settings { zone: Text?, open_days: calendar.OpenDays }

fn Settings.new(saved: Calendar) -> Settings {
  Settings { zone: saved.zone, open_days: saved.open_days }
}

export query today(_user: User, db: State, now: Now) -> Date { db.calendar.date_at(now) }

export query settings(_: Staff, db: State) -> Settings { Settings(db.calendar) }

export query zones(_: Staff) -> List<Text> { tzdata.names() }

export mutation change_settings(
  _: Staff,
  edit db: State,
  edit tx: Tx,
  change: Edit<Settings>,
) -> Settings {
  chosen = change.over(Settings(db.calendar))
  if tzdata.load(chosen.zone else "") is none {
    fail calls.invalid("Choose a time zone from the list.", field: "zone")
  }

  standing_by.save_lapses(edit db, db.calendar.date_at(tx.now))
  db.calendar = Calendar { zone: chosen.zone, open_days: chosen.open_days }
  chosen
}
