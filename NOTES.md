# Notes

SPEC.md and README.md give some of the rules, and these are the rest. No question about the spec is open.

## Rules that must always hold

Who may see and do what:

- A visitor sees only the sign-in form. Nobody gets an account unless a manager invites them, and nobody joins by an invitation whose sender has since been disabled or demoted.
- An adviser sees the fleet and the whole book, and reserves cars for their own customers.
- Only a customer's own adviser or a manager may move, cancel or correct a reservation, hand over its car, or record a delay or a call. A trade takes the adviser of both, or a manager. Any adviser may record a return, or undo one.
- Only a customer's own adviser and the managers see the customer's phone number, and the history never shows a number from the phone field.
- Those rules apply to a standby too, and to booking or withdrawing it. A reservation's standby has that reservation's adviser and details.
- Only a manager changes the fleet, the settings or the team, or gives a customer to another adviser.

The book:

- A car that's out counts as out until its return is recorded, however overdue it is.
- A delay names everyone whom it leaves without a car on a new day, and nobody else. If the car is overdue, that's each customer who has no car on some coming day with the new date, and would have one that day had it come back on time.
- A car is never out with two customers, or out while it's off the road or retired.
- No day promises more cars than there are, and nobody goes without while a car is spare.
- Shortages fall on the most recently made reservations first. A new reservation joins the back of the line, keeps its place when it's moved or renamed, and is never erased.
- A departure and a cancellation can't be undone, and nor can a return once its day is over.
- Reserving, moving, trading or handing over a car never takes a car from another customer.
- A trade moves both customers, or neither, and changes no day's count of cars or of reservations.
- The dates that are offered have a car on every day, and no nearer ones would.
- Every change to a reservation is in its history, and every change to a standby is in its own or its reservation's. A lapse is nobody's change, and has no line. No history is ever rewritten.

The calls:

- An adviser's call list has all of their own customers who need a call, and nobody else's. A manager's also has those of anyone who is disabled, who stays their adviser. A manager may see everyone's.
- Every customer who needs a call, and every ready standby, is in the own list of someone who can sign in.
- A waiting customer is under "To call" whenever their coming days without a car differ from what they were last told of that stay.

The standbys:

- A standby holds no car, and changes no day's count, shortage or offer.
- There are cars enough for all the ready standbys at once, with nobody losing a day.
- A standby never misses out because of a younger one that's still on standby.
- A standby is only booked while it's ready. Its dates never change, and once it has ended, that's for good.

## Other rules that a user would notice

Dates and cars:

- "Today" is the date in the dealership's time zone, which is UTC until a manager chooses one. Dates that are entered have to be from today to 365 days ahead, which catches a mistyped year.
- The pickup day and the return day both count, but a car is free as soon as its return is recorded.
- A car that's out or off the road is expected back after its date. Once that date has passed, it's away on every coming day, until it's recorded as back or given a new date.
- No two cars have the same tag, whatever its capitals. A car is retired, and never deleted.

Reserving and lending:

- A reservation is refused if any of its days has no car. One that's later short on a day keeps its others, until it's moved or canceled.
- A manager who makes a reservation is its adviser, until they give it to someone who can sign in.
- The offers are the nearest earlier and the nearest later stay of the same length, and the longest part of the customer's own days. Each begins and ends on a day when the department is open, which at first is Monday to Saturday. A closed day may be typed in.
- An offer holds no car. Two customers may be offered the same dates, and the first to be moved gets them. The form that confirms an offer closes if the offers go, as when a car turns up.
- A car may be handed over early, if one is spare on the extra days, but never for a day that's promised to someone else. The form lists the cars on the lot, and names the days that lack a car, from today to the date that's entered.
- A customer who misses their pickup keeps the rest of their days. Once those have passed they hold no car, but stay on the call list until they're moved or canceled. The book doesn't know whether there was a car on a past day, so it blames nobody, and only says that the pickup was due or has passed.
- A delay may be recorded at any time while the car is out. It's never refused for the shortage that it causes, and nor is taking a car off the road or undoing a return. The message of each names whom it leaves short, and a car that's late back from off the road counts as an overdue one does. A delay's form gives all the days that each would lack. The line of a delay or an undone return gives each one's number, and the name that they had then.
- A return's message names each customer who gains a day. Of one who still lacks others, it says which, and it then stays until it's dismissed.
- A return can be undone on the same day whenever the car is on the lot, even if it has been out again since.

Calls:

- A customer is on the call list if they have no car, are overdue, have missed their pickup, or were told that they had no car and now have one.
- A call about a shortage counts until the coming days without a car change, so a day that merely passes changes nothing. One about an overdue car or a missed pickup counts for that day.
- A card says which days have come back, or for which days the customer now has a car. It and the history say "after all" only if a coming day that they were told of has come back.
- While Calls is open, a "no car" card under "To call" stays if a car turns up, and says so, until its call is logged, it's dismissed, the adviser leaves the screen or the stay is over. The badge doesn't count it. One under "Told" becomes the good-news call, and goes back if the car is lost again before that call is logged.
- A call is logged with the news that its form opened with, which is then compared with the present news as any earlier call is. The form stays open, with its note, whatever becomes of its card. Logging is refused if the reservation has meanwhile been moved (even there and back), canceled or handed over, or the adviser may no longer change it. So is a call about a car that's no longer overdue, or about a missed pickup once the customer has been told that there's no car for the rest.

Phone numbers and the history:

- In README.md's rule for phone links, an extension is digits alone, and its mark may be in capitals. A no-break space counts as a space, and an en dash as a dash. An unseen mark among or after the digits makes it plain text.
- Every adviser can read a reservation's history, with the notes on its delays and calls. What's typed in a note or another field is shown as typed, even if it's a phone number.
- A correction's line gives the old and new name, vehicle and repair order, for whichever changed. Of the phone it says only that the number changed.

The team:

- Disabling or demoting a manager, even one who is only invited, ends each open invitation that they were the last to send, for either role, as withdrawing it does. The message says whose. Restoring the manager brings none back, and anyone who has joined stays. An older book's invitations have no recorded sender, and stay open until any manager is next disabled or demoted, or their week is up.
- Two of the team may share a name. The history shows the names that they have today.

Trades:

- Two reservations whose cars haven't left may trade dates. Each gets the other's pickup and return days, whatever their lengths.
- A trade counts as a move of each. So each keeps its number, place in line, adviser and details, and what the customer was told is forgotten. Each history's line has the new dates, and the other's number and the name that they had then.
- A trade is refused, with the reason, if either customer would have no car on one of their new days, even one that they already lacked, or if anyone else would lose a day. So it is if either pickup day has passed, if either is no longer waiting or has changed since the form showed it, or if the two have the same dates or are the same reservation.
- The form finds the other reservation by name or number, among those that the user may move, and shows the first 50 matches by pickup day. It neither offers a standby nor warns of one.

Standbys:

- A standby has a reservation's details and limits, and is refused for dates that would work. A reservation whose car hasn't left may have one, for dates other than its own. A new one for other dates replaces the old. One for the same dates is refused, so the customer keeps their place.
- Moving a customer who has no car offers a standby for the dates that they give up, unless the pickup day has passed. So does booking their standby. The box starts unticked, and goes if a car turns up. If a screen that's behind asks for a standby that's refused, so is the move.
- Taken oldest first, a standby is ready if on each of its days its reservation already has a car, or there's a spare one that no older ready standby needs. One that isn't ready holds up nobody. Days that a booking would give up aren't spare until then.
- A ready standby has its own card under "To call", in the same lists as its adviser's other calls, and counts in the badge. An unanswered call leaves the card there. Its form stays open if the card goes, and can be saved until the standby ends.
- The reserve, move and hand-over forms name each ready standby that would stop being ready, which is only a warning. That includes the customer's own, unless they'd get its very dates.
- Booking gives a new customer a reservation at the back of the line, with the standby's adviser. From then on the standby shows that reservation's adviser and details. A customer who has a reservation is moved, and keeps their place.
- A standby ends when it's booked or withdrawn, and lapses once its pickup day has passed, even if a change of time zone brings that day back. A reservation's also ends if that's canceled, handed over, or moved to those very dates, as by a trade.
- Everyone on the team sees the standbys, oldest first, each with "Ready" or the days that it lacks. A search on that screen also finds those that have ended, and says how.
