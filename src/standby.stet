// A standby, as it's saved. It's kept under its id, which is higher for a younger one.
import time { Date }
import server/store
import ../share/dates { Stay }
import ../share/ending { Ending }
import ./reservation { Customer }

// A customer, and whose they are.
pub data Party { adviser_id: Text, customer: Customer }

// A reservation's standby has no details of its own, so the two can't disagree.
pub type Holder = newcomer(Party) | reservation(number: Int)

pub data Standby { holder: Holder, stay: Stay, ending: Ending? = none }

pub fn Standby.reservation(self) -> Int? {
  if @holder is :reservation(number) { number } else { none }
}

// It lapses at midnight, when nothing is saved.
pub fn Standby.ending_by(self, today: Date) -> Ending? {
  if @ending is none and @stay.first < today { :lapsed } else { @ending }
}

// Both have only the standbys with no saved ending. `pickup` has them all, by their first day.
pub data StandbyIndexes { pickup: store.Index<Int>, reservation: store.Index<Int> }

pub StandbyIndexes is store.Indexes<Int, Standby> {
  fn add_keys(edit self, _id: Int, standby: Standby) {
    if standby.ending is not none { return }
    @pickup.add(standby.stay.first.day_number())
    if standby.holder is :reservation(number) { @reservation.add_unique(number) }
  }
}
