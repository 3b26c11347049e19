# Loaner Book

A service department's book of loaner cars. When a repair runs late, it names the customers who will be left without a car, and the nearest dates that would work for them.

    ADMIN_EMAIL=you@example.com ADMIN_PASSWORD=a-long-password stet run --watch

Open http://127.0.0.1:8081 and sign in with those, as the service manager. Choose your time zone, list the cars under Fleet, and invite the advisers from Team, in the menu under your name. `stet run` prints each invitation in place of mailing it, and needs Node 22.15 or later. Nobody can join uninvited, and any manager can demote or disable another.

- **Board** has who is left without a car, and a timeline with each day's count.
- **Today** has the cars to hand over and take back. A delay shows whom it would leave short before it's saved.
- **Calls** has an adviser's own customers to call, and what to tell them.
- **Reservations** has every reservation and its history.

NOTES.md has the rules, and the questions that the brief leaves open.

## What's proved, and what's only tested

`stet prove --thorough` shows these of every change that the server can make (src/state.stet):

- Only a customer's own adviser or a manager changes their reservation. Others can only record its return, or undo that.
- Only a manager changes the fleet or the settings, or gives a customer to someone else.
- A reservation that has a car out keeps that car until its return is recorded, and the car can't be retired or taken off the road meanwhile.
- A new reservation gets a higher number than any that was given out before, and none is erased.
- A reservation that has left, ended or been canceled never waits in line again. A return is only undone on its own day, and for the same car.
- Every change to a reservation adds to its history, which is never rewritten.

It shows these of the recount, for any list of cars, and any list of reservations in the order that they were made (src/forecast.stet, fairness.stet and offers.stet):

- A car that's out isn't counted until the day after it's due, and an overdue one isn't counted on any day.
- If a reservation has a car on some day, so does every earlier one that wants that day. The coming days on which it has none are exactly those that the recount lists.
- No day promises more cars than it has, and nobody goes without while one is spare.
- Taking a day that's found to be free costs no other customer their car.
- The earlier and the later offer have a car on every day, and no nearer stay of that length would work.

It also shows that a saved phone number is read only for the adviser whom it's filed under, or a manager.

These aren't proved, but are checked on every save: that reserving, moving or handing over leaves nobody newly short, that no car is out with two customers, and that a phone number is filed under its customer's adviser.

The rest is only tested, by `stet test --thorough --scripts`. That includes gathering the recount's lists from the saved rows, today's date, the offer of part of a stay, who is on which call list, the search, accounts, that allowed changes are accepted, and all that the page shows. The tests also cover races, stale screens, lost replies, crashes, and a book of 40 cars and 800 reservations. One of them needs Chromium.

## Reading the code

src/ is the server, site/ is the page, and share/ is what both use. Start with src/forecast.stet, which is the recount, and then src/state.stet and src/access.stet. To see the screens with data in them:

    echo 'busy_week().0.open_tab("/").screenshot("board")' | stet eval src/main.stet

The page uses Stet's look, data table, dialogs, toasts, menus, tooltips, combobox and icons. It leaves out three parts that might have fit:

- The timeline isn't a data table, since its bars run across columns, and it has nothing to sort.
- Reservations can't be dragged with extra/sortable, since nobody may change their place in line.
- A manager's two call lists aren't tabs, but screens with an address each, since the server refuses one of them to advisers.

## Putting it online
Stet's pages are experimental, and `stet doc KNOWN.pages` lists their known bugs.

For a hosting service, run `stet release --verify --target x86_64-linux-gnu` and then `stet deploy docker`, which adds a Dockerfile and out/backup. Ship everything in out/, and give it these settings. `stet doc DEPLOY BACKUPS` has the rest.
- HOST=0.0.0.0 serves other machines, and PORT is 8080 by default. HOSTS lists the names that people call it by, separated by commas, such as notes.example.com or a router's nas.lan or nas.fritz.box. The server refuses any other, apart from an address or a local name such as localhost.
- STET_BEHIND_PROXY=https says that a proxy in front of it handles TLS. With no proxy, as on a local network, set it to `none`. Passwords and cookies then travel unencrypted.
- DATA is the folder that it saves in, which has to be on a disk that lasts. After the first start, set DATA_THERE=1, so that it won't start empty if that disk is missing. Back it up with `out/backup --from FOLDER --to NEW_FOLDER`, and never with cp.
- ADMIN_EMAIL and ADMIN_PASSWORD add a manager. Use an address that's yours, since its mail can reset the password. If no manager can sign in, a new address adds another.
- SMTP is the mail relay's HOST:PORT, and SMTP_LOGIN is user:password@HOST if it needs a login. MAIL_FROM is the sender's address, and SITE_URL is where a mail's links lead.
