// What a customer has to be told, and whether an earlier call has told them.
import time { Date }
import ../share/dates { Stay }
import ./entry { Entry }
import ./reservation { News, Reservation, Told }

pub fn news_for(shown: Entry, told: Told?, today: Date) -> News? {
  // Nobody who has no car, or is overdue, is left off the list.
  claim if shown.standing is :no_car | :overdue { result is not none }

  match shown.standing {
    :no_car => :no_car(shown.short_days)
    :overdue => :overdue
    :reserved | :not_picked_up if expects_no_car(told, shown.stay, today) => :has_car_again
    :not_picked_up => :missed_pickup
    else => none
  }
}

// Whether this news fits the reservation. It comes from the browser, and may be old.
pub fn can_be_logged(news: News, saved: Reservation, today: Date) -> Bool {
  match news {
    :no_car(days) => not days.is_empty()
      and days == saved.stay.first.through(saved.stay.last).filter(day => days.has(day))
    :has_car_again => true
    :overdue => saved.stage is :out(_) and saved.stay.last < today

    // This says nothing of their days, so it mustn't replace a call that said they had no car.
    :missed_pickup => saved.stay.first < today and not expects_no_car(saved.told, saved.stay, today)
  }
}

fn expects_no_car(told: Told?, stay: Stay, today: Date) -> Bool {
  told?.news is some(:no_car(_)) and today <= stay.last
}

// Whether an earlier call has already given the customer this news.
pub fn covers(told: Told, news: News, today: Date) -> Bool {
  claim if told.news is :no_car(known) and news is :no_car(days) {
    result == every day: Date { days.has(day) == (known.has(day) and day >= today) }
  }

  match (told.news, news) {
    (:no_car(known), :no_car(days)) =>
      days.all(day => day >= today and known.has(day)) and days_back(told, news, today).is_empty()
    (:overdue, :overdue) | (:missed_pickup | :has_car_again, :missed_pickup) => told.date == today
    else => false
  }
}

pub fn days_back(told: Told?, news: News, today: Date) -> List<Date> {
  some(:no_car(known)) = told?.news else return []
  match news {
    :no_car(days) => known.filter(day => day >= today and not days.has(day))
    :has_car_again => known.filter(day => day >= today)
    :overdue | :missed_pickup => []
  }
}

pub table summary_of(news: News, has_days_back: Bool) -> Str {
  :no_car(_)     | _     => "Told them that there's no car"
  :has_car_again | true  => "Told them that there's a car after all"
  :has_car_again | false => "Told them that there's a car"
  :overdue       | _     => "Spoke to them about the overdue car"
  :missed_pickup | _     => "Spoke to them about the pickup that was due"
}
