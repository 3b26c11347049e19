// The pieces from which the screens draw a reservation.
import calls
import icons { Icon }
import locale
import time { Date }
import unicode
import widgets/toasts
import ../../share/dates { Stay }
import ../../share/standing { Standing }
import ../../src/availability { Offer }
import ../../src/entry { Entry }
import ../../src/history { HistoryLine }
import ../../src/reserving
import ./layout { FormButtons, FormDialog }
import ./stay_fields { GivenUpField, Offers, offers_standby, ReplacementNote, Verdict }

pub view StandingBadge(standing: Standing) {
  <span class="badge {standing.tone}">{standing.label}</span>
}

pub view CustomerLink(entry: Entry) {
  <a class="customer" href="/reservations/{entry.number}">{entry.customer.name}</a>
}

pub view CaseHeading(entry: Entry) {
  <div class="case-heading">
    <h3><CustomerLink entry={entry}/></h3>
    <small class="muted">"{entry.stay.label()} · {entry.adviser}"</small>
  </div>
}

// The nearest dates that would work. They're buttons for someone who may move the reservation.
pub view MoveOffers(entry: Entry, offers: [Offer], today: Date) {
  live decision = calls.deciding_on(entry.version)
  var picked: Stay? = none
  var is_ticked = false

  fn move_to(stay: Stay, stands_by: Bool = false) {
    name = copy entry.customer.name
    await Server.reserving.move(@decision.seen, stay, stands_by: stands_by)
    toasts.show("{name} is moved to {stay.label()}.", kind: :success)
    @picked = none
  }

  <Offers
    offers={offers}
    may_pick={entry.may_change}
    on.pick={(@picked, @is_ticked) = (value, false)}
  />
  if @picked is some(stay) {
    <FormDialog title="Move {entry.customer.name} to {stay.label()}?" on.close={@picked = none}>
      // allow(unchecked-edit): The decision refuses this if the reservation has changed.
      <form on.submit={await move_to(stay, form)}>
        <p>"This gives up {entry.stay.label()}, so agree it with them first."</p>
        <div class="verdict stack tight" role="status">
          <Verdict
            number={entry.number}
            stay={stay}
            ends_standby={@is_ticked and offers_standby(entry, today)}
            has_offers={false}
          />
        </div>
        <GivenUpField entry={entry} today={today} is_ticked={edit @is_ticked}/>
        <ReplacementNote entry={entry}/>
        <FormButtons submit="Move it" close="Not yet" on.close={@picked = none}/>
      </form>
    </FormDialog>
  }
}

pub view LatestLine(line: HistoryLine) {
  <small class="muted latest">
    "{locale.date_time(line.at)}: {line.summary} "
    if not line.note.is_blank() { <q>{line.note}</q> }
  </small>
}

pub view PhoneLine(phone: Str, vehicle: Str) {
  <p class="row tight">
    <Icon name={icons.phone}/>
    <PhoneLink phone={phone}/>
    <span class="muted">{vehicle}</span>
  </p>
}

pub view PhoneLink(phone: Str) {
  if link_for(phone) is some(link) { <a class="phone" href={link}>{phone}</a> } else { {phone} }
}

// A link that might ring a stranger is worse than none. So between any label and any extension,
// there has to be one whole number and nothing else.
fn link_for(phone: Str) -> Href? {
  (label, rest) = unicode.split_prefix_where(phone, char => not unicode.is_digit(char))
  (number, extension) = unicode.split_prefix_where(rest, char => char.is_digit() or is_gap(char))
  if not (extension.is_empty() or is_extension(extension)) { return none }

  // A number that has lost its plus may be a stranger's, so no unseen mark may hide that.
  (front, _) =
    unicode.split_suffix_where(label, char => is_gap(char) or unicode.is_default_ignorable(char))
  has_plus = front.ends_with("+")
  link = try Href.tel(if has_plus { "+{number}" } else { "{number}" })

  // These are counted in the link, which leaves out a "(0)" after a country code.
  digits = Text("{link}").bytes.filter(byte => byte.is_digit())
  is_whole = if has_plus {
    8 <= digits.size <= 15
  } else {
    digits.size is 7 | 10 or (digits.size == 11 and digits[0] is '0' | '1')
  }

  if is_whole { link } else { none }
}

// A space, a dot, a dash or a parenthesis. A pasted number may have typeset spaces and dashes.
fn is_gap(char: Char) -> Bool {
  char is ' ' | '\u{a0}' | '\u{2009}' | '\u{202f}' | '.' | '-' | '\u{2010}'..='\u{2013}' | '(' | ')'
}

fn is_extension(text: Str) -> Bool {
  ["x", "ext", "ext."].any(mark => {
    text.lower_ascii().strip_prefix(mark) is some(rest)
      and not rest.is_blank()
      and unicode.trim(rest).bytes.all(byte => byte.is_digit())
  })
}

expect link_for("cell (312) 555-0100 ext. 12") == Href.tel("3125550100")
