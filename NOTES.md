# Notes

## Open questions about the spec

- **Should an older book's open invitations end at once, if a manager was removed before it recorded senders?** Such a book can't say who sent them, or who was once a manager. They're left open until a manager is next disabled or demoted, or their week is up. So if you've removed one lately, withdraw any on Team that you don't know.

## Rules that must always hold

Who may see and do what:

- A visitor sees only the sign-in form. Nobody gets an account unless a manager invites them.
- Nobody joins by an invitation whose sender has since been disabled or demoted.
- An adviser sees the fleet and the whole book, and reserves cars for their own customers.
- Only a customer's own adviser or a manager may move, cancel or correct a reservation, hand over its car, or record a delay or a call. A trade takes the adviser of both, or a manager. Any adviser may record a return, or undo one.
- Only a customer's own adviser and the managers see the customer's phone number.
- The history never shows a number from the phone field.
- Those rules apply to a standby too, and to booking or withdrawing it. A reservation's standby has that reservation's adviser and details.
- An adviser's call list has all of their own customers who need a call, and nobody else's. A manager's also has those of anyone who is disabled, who stays their adviser. A manager may see everyone's.
- Only a manager changes the fleet, the settings or the team, or gives a customer to another adviser.

The book:

- A car that's out counts as out until its return is recorded, however overdue it is.
- Recording an overdue car's new date names everyone whom its lateness leaves without a car, and nobody else.
- A car is never out with two customers, or out while it's off the road or retired.
- No day promises more cars than there are, and nobody goes without while a car is spare.
- Shortages fall on the most recently made reservations first.
- A new reservation joins the back of the line, and none is ever erased.
- A departure and a cancellation can't be undone, and nor can a return once its day is over.
- Reserving, moving, trading or handing over a car never takes a car from another customer.
- A trade moves both customers, or neither, and changes no day's count of cars or of reservations.
- The dates that are offered have a car on every day, and no nearer ones would.
- Every change to a reservation is in its history, which is never rewritten.

The calls:

- A waiting customer is under "To call" whenever their coming days without a car differ from what they were last told of that stay.
- Every customer who needs a call is in the own list of someone who can sign in.

The standbys:

- A standby holds no car, and changes no day's count, shortage or offer.
- There are cars enough for all the ready standbys at once, with nobody losing a day.
- A standby never misses out because of a younger one that's still on standby.
- Every ready standby is in the own call list of someone who can sign in.
- A standby is only booked while it's ready. Its dates never change, and once it has ended, that's for good.
- Every change to a standby is in its history, or its reservation's. A lapse is nobody's change, and has no line.

## Other rules that a user would notice

- A reservation is refused if any of its days has no car. The form then offers a standby.
- The pickup day and the return day both count, but a car is free as soon as its return is recorded.
- An overdue car is out on every coming day, until its return or a new date is recorded. One that isn't yet overdue is expected back on its date.
- A moved or renamed reservation keeps its place in line, however old it is.
- A reservation that's short on one day keeps its others, until it's moved or canceled.
- A delay is never refused for the shortage that it causes, and nor is taking a car off the road. It may be recorded straight after a departure, with no manager.
- Dates that are entered have to be from today to 365 days ahead, which catches a mistyped year.
- "Today" is the date in the dealership's time zone, which is UTC until a manager chooses one.
- The offers are the nearest earlier and the nearest later stay of the same length, and the longest part of the customer's own days. Each begins and ends on a day when the department is open, which at first is Monday to Saturday. An adviser may still type in a closed day.
- An offer holds no car. Two customers may be offered the same dates, and the first to be moved gets them.
- The form that confirms an offer closes if the offers go, as when a car turns up.
- A car may be handed over early, if one is spare on the extra days. It isn't handed over for a day that's promised to someone else, even while it's on the lot.
- The hand-over form names the days that lack a car, from today to the date that's entered. It still lists the keys, since an earlier date may work.
- A manager who makes a reservation is its adviser, until they give it to someone who can sign in.
- A customer who misses their pickup keeps the rest of their days. Once those have passed they hold no car, but stay on the call list until they're moved or canceled.
- The book doesn't know whether there was a car on a past day, so it blames nobody for a missed pickup. The card says "Pickup was due on Wed, Mar 3", the standing is "Pickup passed", and a logged call reads "Spoke to them about the pickup that was due".
- A car that's off the road past its expected date counts as away until a manager puts it back.
- A return can be undone on the same day whenever the car is on the lot, even if it has been out again since.
- A customer is on the call list if they have no car, are overdue, have missed their pickup, or were told that they had no car and now have one.
- A call about a shortage counts while the coming days without a car are exactly the coming days that the customer was told of, so a day that merely passes changes nothing. The card says which days have come back.
- A customer who was told that they had no car, and now has one, is told for which days. The card and the history say "after all" only if a coming day that they were told of has come back.
- While Calls is open, a "no car" card under "To call" stays if a car turns up, and says so, until its call is logged, it's dismissed, the adviser leaves the screen or the stay is over. The badge doesn't count it. One under "Told" becomes the good-news call.
- An open "Log call" form stays open, with its note. The call is saved with the news that the form opened with, which is what the card last showed, and is then compared with the present news as any earlier call is.
- Logging is refused if the reservation has meanwhile been moved (even there and back), canceled or handed over, or the adviser may no longer change it. So is a call about a car that's no longer overdue, or about a missed pickup once the customer has been told that there's no car for the rest.
- If a car is lost again during the good-news call, and "Log call" is already open, the good news is saved and the customer comes up again. If it isn't open, the card goes back under "Told", and the good news can't be logged.
- A call about an overdue car or a missed pickup counts for that day.
- README.md says which phone numbers are links. An extension is digits alone, and its mark may be in capitals. A no-break space counts as a space, and an en dash as a dash. An unseen mark among or after the digits makes it plain text.
- Every adviser can read a reservation's history, with the notes on its delays and calls. What's typed in a note or another field is shown as typed, even if it's a phone number.
- A correction's line gives the old and new name, vehicle and repair order, for whichever changed. Of the phone it says only that the number changed.
- A delay's form, message and line name each customer whom it leaves short on a new day. If the car is overdue, they name each who has no car on some coming day with the new date, and would have one that day had it come back on time. The form gives all the days that each would lack.
- The message for a new date of a car that's off the road, and past its expected date, names customers as for an overdue car.
- The line of a delay, or of an undone return, gives each customer whom it left short with their reservation's number and the name that they had then.
- A return's message names each customer who gains a day. Of one who still lacks others, it says which, and it then stays until it's dismissed.
- No two cars have the same tag, whatever its capitals. A car is retired, and never deleted.
- Disabling or demoting a manager ends each open invitation that they were the last to send, for either role, as withdrawing it does. The message says whose. Restoring the manager brings none back, and anyone who has joined stays.
- An invitation from before the book recorded senders ends when any manager is next disabled or demoted, even one who is only invited.
- Two of the team may share a name. The history shows the names that they have today.

Trades:

- Two reservations whose cars haven't left may trade dates, from the page of either. Each gets the other's pickup and return days, whatever their lengths.
- A trade counts as a move of each. So each keeps its number, place in line, adviser and details, and what the customer was told is forgotten. Each history's line has the new dates, and the other's number and the name that they had then.
- A trade is refused if either customer would have no car on one of their new days, even one that they already lacked, or if anyone else would lose a day. So it is if either pickup day has passed, if either has been canceled or handed over or has changed since the form showed it, or if the two have the same dates or are the same reservation. The refusal says why.
- The form finds the other reservation by name or number, among those that the user may move, and shows the first 50 matches by pickup day. It neither offers a standby nor warns of one.

Standbys:

- A standby has a reservation's details and limits, and is refused for dates that would work. A reservation whose car hasn't left may have one, for dates other than its own. A new one for other dates replaces the old. One for the same dates is refused, so the customer keeps their place.
- Moving a customer who has no car offers a standby for the dates that they give up, unless the pickup day has passed. So does booking their standby. The box starts unticked, and goes if a car turns up. If a screen that's behind asks for a standby that's refused, so is the move.
- Taken oldest first, a standby is ready if on each of its days its reservation already has a car, or there's a spare one that no older ready standby needs. One that isn't ready holds up nobody. Days that a booking would give up aren't spare until then.
- A ready standby has its own card under "To call", in the same lists as its adviser's other calls, and counts in the badge. An unanswered call leaves the card there. Its form stays open if the card goes, and can be saved until the standby ends.
- The reserve, move and hand-over forms name each ready standby that would stop being ready, which is only a warning. That includes the customer's own, unless they'd get its very dates.
- Booking gives a new customer a reservation at the back of the line, with the standby's adviser. From then on the standby shows that reservation's adviser and details. A customer who has a reservation is moved, and keeps their place.
- A standby ends when it's booked or withdrawn, and lapses once its pickup day has passed, even if a change of time zone brings that day back. A reservation's also ends if that's canceled, handed over, or moved to those very dates, as by a trade.
- Everyone on the team sees the standbys, oldest first, each with "Ready" or the days that it lacks. A search on that screen also finds those that have ended, and says how.
