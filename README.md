# Loaner Book

This is a web app for a car dealership's service department, which lends cars to customers during repairs. When a repair runs late, it names the customers who will be left without a car, finds the nearest dates that would work for them, and tells their advisers whom to call.

## Running it

You need Stet, and Node 22.15 or later. Start the app from this folder:

    ADMIN_EMAIL=you@example.com ADMIN_PASSWORD=a-long-password stet run --watch

Open http://127.0.0.1:8081, and sign in with that address and password. You're the service manager, who can also do all that an adviser does. To follow one late repair through the book:

1. **List a car.** Under Fleet, press "Add a loaner". Enter the key tag L1 and the model Camry, and press "Add".
2. **Lend it.** Press "New reservation", and leave both dates as today. Enter the name Priya and the phone 555-0100, and press "Reserve". On her page, press "Hand over", choose L1, and press "Record departure".
3. **Reserve it for the next customer.** Make another reservation, for Kim at 555-0101, with tomorrow as both the pickup and the return.
4. **Record a delay.** Under Today, press "Delay" beside Priya. The form suggests tomorrow, and warns that this leaves Kim without a car. Press "Record delay", and the app says "The new date is recorded. That leaves Kim without a car."
5. **Call the customer.** Under Calls, Kim's card has her phone number, the day that she has no car, and the nearest dates that would work. Press "Log call", choose "I told them", and press "Save". Her card moves to "Told, but not settled". If she agrees to the later date, press it and then "Move it", and there's nobody left to call.

Before you use it in earnest, choose your time zone under Settings, and invite the advisers from Team. Both are in the menu under your name. Nobody can join uninvited, and any manager can demote or disable another. `stet run` prints each invitation in place of mailing it.

## The screens

- **Board** has who is left without a car, and a timeline with each day's count.
- **Today** has the cars to hand over and take back. A delay shows whom it would leave short before it's saved.
- **Calls** has an adviser's own customers to call, and what to tell them, including those whose standby is ready. A manager's also has those of anyone who is disabled.
- **Reservations** has every reservation and its history. On a reservation's page, "Trade dates" swaps its dates with another's in one step.
- **Standby** has who is waiting for dates that are full. The reserve and move forms offer it when the dates don't work.

A phone number is a link only if it's plainly one number. Set aside a label in front that has no digits, and a final extension marked "x", "ext" or "ext.". What's left has to be nothing but digits, spaces, dots, dashes, parentheses and a leading plus. It needs 7 or 10 digits, or 11 that begin with 0 or 1, or, with a plus, 8 to 15. A "(0)" after a country code is left out. Anything else is accepted all the same, and shown as typed with no link.

NOTES.md has the rest of the rules.

## What's proved, and what's only tested

`stet prove --thorough` proves the following, for any book. The proofs take the word of Stet's store and sign-in, and say nothing of a request that panics.

- **Access.** Only a customer's own adviser or a manager changes their reservation or standby, though others may record a return or undo it. Only a manager changes the fleet or the settings, or gives a customer to someone else. A saved phone number is only read for the customer's adviser or a manager.
- **The recount.** A car that's out counts as out until its return is recorded. It's expected back after its date, but on no day once it's overdue. No day promises more cars than it has, nobody goes without while one is spare, and shortages fall on the newest reservations.
- **Changes.** Reserving, moving, trading or handing over leaves nobody newly short on a coming day. A trade moves both customers or neither, and changes no day's counts. No reservation or standby is erased, and each change to one, apart from a lapse, adds a line to a history that's never rewritten.
- **Delays.** Comparing two recounts finds exactly the customers who are newly short. For an overdue car, the delay form is sent exactly those who would have had it. Which recounts are compared otherwise, and whom the message and the history name, are only tested.
- **Offers.** Each offer has a car on all of its days, at nobody else's cost. It's the nearest earlier or later stay of that length, or the longest part of the customer's own, among those that begin and end on open days in the coming year.
- **Calls.** An adviser's list has exactly their own customers who need a call, and their ready standbys. A waiting customer isn't marked as told if their coming days without a car differ from what the book says they were told. A manager's list adds the calls of disabled advisers, though finding who is disabled is only tested.
- **Standbys.** There are cars enough for all the ready standbys at once, and none misses out because of a younger one that's still on standby. A standby is only booked while it's ready.

Three rules aren't proved, but are checked each time that a change is saved. An adviser changes nobody else's name, and no phone number of a colleague's customer. An open invitation's recorded sender is a manager who can sign in.

Everything else is only tested, by `stet test --thorough --scripts`. That includes today's date, invitations, searches, phone links, what each call is about, and what the history says, including that a new phone number gets a line. It also includes that an allowed request is accepted and saves what the user saw and asked for, that no reply gives away a phone number or an email address, and that the screens are sent and show the right shortages and offers.

The tests take long runs of random steps on both the server and a plain model of the book, and compare the two. They also try races, stale screens, lost replies and crashes. Some need Chromium.

## Limits

- slow/full_year.sh books 40 cars for a year, with 4,800 reservations and nearly 1,800 standbys. The server then answers for the board or a call list in under half a second. That's the server's time alone.
- A browser is slow when thousands of customers are short at once. With 4,600, Chromium took 15 seconds to draw the board, 17 to draw Calls, and 9 to save a call.
- A card that stays on Calls after a car turns up keeps the phone number that it had, even if that's then corrected.

## Reading the code

src/ is the server, site/ is the page, and share/ is what both use. Start with src/forecast.stet, which is the recount, and then read src/readiness.stet, src/state.stet and src/access.stet. src/rules/ has the rules that every saved change has to pass, and src/proofs/ holds only proofs. AGENTS.md says what to keep in mind when you change something. This saves a picture of a busy week in tmp/screenshots:

    echo 'busy_week().0.open_tab("/").screenshot("board")' | stet eval src/main.stet

The page uses Stet's look, data table, dialogs, toasts, menus, tooltips, combobox and icons. It leaves out three parts that might have fit:

- The timeline isn't a data table, since its bars run across columns, and it has nothing to sort.
- Reservations and standbys can't be dragged with extra/sortable, since nobody may change their place in line.
- A manager's two call lists aren't tabs, but screens with an address each, since the server refuses one of them to advisers.

## Putting it online

Stet's pages are still experimental.

For a hosting service, run `stet release --verify --target x86_64-linux-gnu` and then `stet deploy docker`, which adds a Dockerfile and out/backup. Ship everything in out/, and give it these settings:

- HOST=0.0.0.0 serves other machines, and PORT is 8080 by default. HOSTS lists the names that people call it by, separated by commas, such as notes.example.com or a router's nas.lan or nas.fritz.box. The server refuses any other, apart from an address or a local name such as localhost.
- STET_BEHIND_PROXY=https says that a proxy in front of it handles TLS. With no proxy, as on a local network, set it to `none`. Passwords and cookies then travel unencrypted.
- DATA is the folder that it saves in, which has to be on a disk that lasts. After the first start, set DATA_THERE=1, so that it won't start empty if that disk is missing. Back it up with `out/backup --from FOLDER --to NEW_FOLDER`, and never with cp.
- ADMIN_EMAIL and ADMIN_PASSWORD add a manager. Use an address that's yours, since its mail can reset the password. If no manager can sign in, a new address adds another.
- SMTP is the mail relay's HOST:PORT, and SMTP_LOGIN is user:password@HOST if it needs a login. MAIL_FROM is the sender's address, and SITE_URL is where a mail's links lead.
