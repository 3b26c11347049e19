# Loaner Book

A service department's book of loaner cars. When a repair runs late, it names the customers who will be left without a car, and the nearest dates that would work for them.

    ADMIN_EMAIL=you@example.com ADMIN_PASSWORD=a-long-password stet run --watch

Open http://127.0.0.1:8081 and sign in with those, as the service manager. Choose your time zone, list the cars under Fleet, and invite the advisers from Team, in the menu under your name. `stet run` prints each invitation in place of mailing it, and needs Node 22.15 or later. Nobody can join uninvited, and any manager can demote or disable another, which ends that one's open invitations.

- **Board** has who is left without a car, and a timeline with each day's count.
- **Today** has the cars to hand over and take back. A delay shows whom it would leave short before it's saved.
- **Calls** has an adviser's own customers to call, and what to tell them, including those whose standby is ready. A manager's also has those of anyone who is disabled.
- **Reservations** has every reservation and its history. On a reservation's page, "Trade dates" swaps its dates with another's in one step.
- **Standby** has who is waiting for dates that are full. The reserve and move forms offer it when the dates don't work.

A phone number is a link only if it's plainly one number. Set aside a label in front that has no digits, and a final extension marked "x", "ext" or "ext.". What's left has to be nothing but digits, spaces, dots, dashes, parentheses and a leading plus. It needs 7 or 10 digits, or 11 that begin with 0 or 1, or, with a plus, 8 to 15. A "(0)" after a country code is left out. Anything else is accepted all the same, and shown as typed with no link.

NOTES.md has the rules, and the questions that the brief leaves open.

## What's proved, and what's only tested

### Proved

`stet prove --thorough` shows these of every change that the server can make (src/state.stet):

- Only a customer's own adviser or a manager changes their reservation. Others can only record its return, or undo that.
- Only a manager changes the fleet or the settings, or gives a customer to someone else.
- A reservation that has a car out keeps that car until its return is recorded. Meanwhile the car can't be lent to anyone else, retired or taken off the road.
- A new reservation gets a higher number than any that was given out before, and none is erased.
- Reserving, moving, trading or handing over leaves nobody short on a coming day when they weren't before.
- A reservation that has had its car, or been canceled, never waits in line again. A return is never dated ahead, and is only undone on its own date, and for the same car.
- A phone number stays filed under its customer's adviser.
- Only a customer's own adviser or a manager adds or changes their standby, and only a manager gives it to someone else.
- A new standby is younger than all the others. None is erased or given other dates, and once its ending is saved, that never changes.
- A standby is only booked while it's ready, and once its pickup day has passed it can only end as lapsed.
- A reservation is only given a standby while it's waiting, and for other dates. That ends when it's canceled, handed over or moved to those dates.
- Every change to a reservation or a standby adds a line to a history, which is never rewritten. A standby's lapse has no line. That a change of phone number gets one is only tested.

It shows these of the recount (src/recount.stet, forecast.stet and proofs/fairness.stet):

- It counts each saved car once, and each waiting reservation once, in the order that they were made.
- A car on the lot is counted on every day. One that's out or off the road isn't counted until the day after it's due back. One that's overdue, retired or has no date isn't counted on any day.
- If a reservation has a car on some day, so does every earlier one that wants that day. The coming days on which it has none are exactly those that the recount lists.
- No day promises more cars than it has, and nobody goes without while one is spare.
- Comparing two recounts, as a delay does, finds exactly the reservations that are short on a coming day when they weren't before.
- For an overdue car, the delay form is sent exactly the reservations that are next in line for a car on some day from today to the new date (src/lending.stet). Those are the ones that would have had it. That the form isn't refused, and that the message and the history name the same customers, is only tested.

Dates *work* if the customer would have a car on each day, and nobody else would lose one (`could_grant` in src/forecast.stet). It shows these of them (src/availability.stet and offers.stet):

- The check for a free car passes exactly the dates that work. The check for a new standby passes exactly those that don't. That each route makes its check is only tested.
- Every offer works. The earlier and the later offer are the nearest of the same length, and "Part of the stay" is the longest part. That's among stays that begin and end on open days, from today to a year ahead.

It shows these of a trade (src/trading.stet):

- Both customers are moved, or neither is. Each gets the other's dates and a line in their history, and keeps their number, adviser and details. No car or other reservation changes, and a refusal changes nothing.
- It changes no day's count of cars or of waiting reservations.
- Afterward both have a car on each of their coming days. The check for cars refuses exactly the trades after which one of them wouldn't, or someone else would be newly short.
- It ends a standby for the very dates that its reservation gets, and changes no other.

It shows these of the standbys (src/readiness.stet, recount.stet and proofs/fairness.stet):

- Each saved standby that hasn't ended or lapsed is judged once, oldest first.
- A standby lacks a day exactly when the customer doesn't already have a car for it, and the older ready standbys leave none to spare. It's ready if it lacks no day.
- There are cars enough for all the ready standbys at once. On a day when any of them needs a spare car, there's one for each of those and for every reservation.
- The days that a standby lacks are the same whichever younger standbys there are.

And it shows these of what an adviser is sent (src/call_list.stet and access.stet):

- Their call list has each of their customers who has no car, is overdue, has missed their pickup, or is still waiting and was last told that they had no car. It also has their ready standbys. Each is listed once, and nothing else is.
- A manager's list adds the calls of each adviser who is disabled, and "Everyone's calls" has every adviser's. Finding who is disabled is only tested, and so is that a request for a list isn't refused.
- A waiting customer is on the list, and isn't marked as told, whenever their coming days without a car differ from what the book says they were told. One who has no car is marked as told if the days are the same.
- A call that reached the customer saves what they were told, as the page sent it. It's only tested that this is what the adviser saw, that an unanswered call doesn't count as telling them, and that a move forgets it.
- A saved phone number is read only for the adviser whom it's filed under, or a manager.

Of the timeline (site/src/timeline.stet), it shows that a car that's out is marked on each day until it's due, or on all of them if it's overdue, and that a day with no car is never marked as reserved. Drawing the marks as bars is only tested.

The proofs take the word of Stet's store and sign-in, and say nothing of a request that panics.

### Checked on every save

Each rule in the first list is also checked as a change is saved. Three more are only checked then: that an adviser changes nobody else's name, that they change no phone number that's filed under someone else, and that an open invitation's recorded sender is a manager who can sign in.

### Only tested

The rest is tested by `stet test --thorough --scripts`. That includes:

- today's date, and which weekday a date is;
- that allowed changes are accepted, and save what was asked for;
- that a line of the history names the right person, and says what they did;
- which two recounts a delay, a return, a change to the fleet or the form for a car that isn't overdue compares, and the names and days that are then shown;
- that the board and the forms ask about the right reservation, and are sent every shortage and offer that's found;
- what each call is about, which days have come back, and whether an overdue car or a missed pickup has been called about today;
- that a card stays when a car turns up, and when a call can't be logged;
- that a manager who can sign in is always left, to have a disabled adviser's calls and standbys;
- that an invitation's sender is recorded, which invitations end when a manager is disabled or demoted, and that their links are then refused;
- that a ready standby can be booked, and gets its dates, its adviser and its place in line;
- that a trade is refused for a past pickup day, the same dates or a stale form, what a refusal says, and which reservations the form lists;
- that a second standby for the same dates is refused;
- which standbys a form warns of, the days and the ending that a standby is shown with, and that a lapse outlasts a change of time zone;
- that no reply or line of the history gives away a phone number or an email address;
- which phone numbers are links, and what they dial;
- the search, accounts, and the rest of what the page shows.

src/long_runs.tests takes 640 runs of 60 random steps on both the server and a plain model, src/paper_book.tests. They have to accept the same steps, name the same customers, and agree on the board, the standbys, the warnings and every call list. src/invitations.tests compares the team with a plain list in the same way. Seven races are each tried in over a hundred orders. The tests also cover who may call each route, stale screens, lost replies, crashes, and a book of 40 cars, 800 reservations and 300 standbys. One of them needs Chromium. slow/full_year.sh, which takes a few minutes, books those cars for a year, with 4,800 reservations and nearly 1,800 standbys. The board and the call list then each take under half a second.

## Reading the code

src/ is the server, site/ is the page, and share/ is what both use. Start with src/forecast.stet, which is the recount, and then src/readiness.stet, src/state.stet and src/access.stet. src/proofs/ holds only proofs. To see the screens with data in them:

    echo 'busy_week().0.open_tab("/").screenshot("board")' | stet eval src/main.stet

The page uses Stet's look, data table, dialogs, toasts, menus, tooltips, combobox and icons. It leaves out three parts that might have fit:

- The timeline isn't a data table, since its bars run across columns, and it has nothing to sort.
- Reservations and standbys can't be dragged with extra/sortable, since nobody may change their place in line.
- A manager's two call lists aren't tabs, but screens with an address each, since the server refuses one of them to advisers.

## Putting it online
Stet's pages are experimental, and `stet doc KNOWN.pages` lists their known bugs.

For a hosting service, run `stet release --verify --target x86_64-linux-gnu` and then `stet deploy docker`, which adds a Dockerfile and out/backup. Ship everything in out/, and give it these settings. `stet doc DEPLOY BACKUPS` has the rest.
- HOST=0.0.0.0 serves other machines, and PORT is 8080 by default. HOSTS lists the names that people call it by, separated by commas, such as notes.example.com or a router's nas.lan or nas.fritz.box. The server refuses any other, apart from an address or a local name such as localhost.
- STET_BEHIND_PROXY=https says that a proxy in front of it handles TLS. With no proxy, as on a local network, set it to `none`. Passwords and cookies then travel unencrypted.
- DATA is the folder that it saves in, which has to be on a disk that lasts. After the first start, set DATA_THERE=1, so that it won't start empty if that disk is missing. Back it up with `out/backup --from FOLDER --to NEW_FOLDER`, and never with cp.
- ADMIN_EMAIL and ADMIN_PASSWORD add a manager. Use an address that's yours, since its mail can reset the password. If no manager can sign in, a new address adds another.
- SMTP is the mail relay's HOST:PORT, and SMTP_LOGIN is user:password@HOST if it needs a login. MAIL_FROM is the sender's address, and SITE_URL is where a mail's links lead.
