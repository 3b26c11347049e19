# Reviews

## 2027-01-08, of commit 3b10dea

I found one bug, in the phone links. I found none in the recount, the standbys or the trades.

### What I tried

- On the built server: a stranger's calls, extreme numbers and dates, blank, long and odd names, and tags that differ only in capitals or spaces. Four callers took 4,800 random steps at once, with 683 trades among them, and none got a server error. The book was the same after a `kill -9`.
- Size: with 30,000 past reservations, a search takes under 0.1 s. slow/full_year.sh passes, and its slowest call takes 0.3 s.
- Through the page: a trade whose reply is lost, once or for minutes, and one that's sent offline. A trade's form left open while a manager trades the same two, or gives one to another adviser. Sixteen ways of writing a phone number.
- In Chromium: a busy week's counts, offers and timeline, and the trade form on a phone with an 80-letter name.

### Bug: a phone link can dial a number that isn't the customer's

**Input.** Reserve a loaner, with any of these in the Phone field. The form accepts each, and opens the reservation's page.

| Phone | Should dial, if it's a link | The link dials |
|-|-|-|
| `555-0100 (9am-5pm)` | 5550100 | 55501009 |
| `312-555-0100 8am-5pm` | 3125550100 | 31255501008 |
| `312-555-0100 (2nd shift)` | 3125550100 | 31255501002 |
| `(312) 555-0100 (312) 555-0199` | 3125550100 | 31255501003125550199 |
| `555-0100 555-0199` | 5550100 | 55501005550199 |
| `Cell 2 555-0100` | 5550100 | 25550100 |
| `1/312/555/0100` | 13125550100 | 1312555 |
| `06/12/34/56/78` | 0612345678 | 06123456 |
| `1-800-555-CARS` | 18005552277 | 1800555 |

**The right answer** is the middle column, or no link. NOTES.md says: "A phone number's link dials its first number, without any extension. If it isn't clear which digits those are, it's plain text."

**What the program did.** It made each one a link to the number in the last column. The link's text is the phone as it was typed, so nothing warns the adviser who taps it.

### For the owner to decide

Each of these follows NOTES.md, and could still hurt a customer. I've left out those that you've already settled.

1. **A return that was recorded by mistake can't be put right the next day, even by a manager.** With one car, Priya has L1 until March 6, so Kim has none on March 3–5. On March 1, Bo records Priya's return by mistake. On March 2, the undo is refused. The board shows no shortage and nobody is to call Kim, though the car is still out. Should a manager be able to undo it later?
2. **A departure that's recorded for the wrong customer costs them their reservation.** Kim is reserved for March 3–5. On March 1, Ann records a hand-over to her by mistake, and can only take that back by recording a return. Kim's reservation is then over, and her place in line is gone. Bo reserved those days for Ida, and a new reservation for Kim was refused. Should a departure be undoable on the same day?
3. **A customer who has no car can never trade.** This is the open question in NOTES.md. Kim (1001) has March 3–5. Ida (1003) and Joe (1004) have March 12–13, and one of the two cars goes off the road, so Joe has none. Trading Joe with Kim is refused, with "That would take a car from Ida (1003)." The ticket doesn't list that refusal, but accepting the trade would leave Ida without a car.

## 2027-01-08, a second review, of commit 8335108

I found no new bug. The code hasn't changed since the review above, so its phone-link bug and its three questions are still open.

### What I tried

I looked where that review didn't: accounts, mail, the saved files, and the forms in a real browser.

- Accounts: inviting an address that's taken, or the same one twice, the old link of someone who is reinvited or disabled, and withdrawing someone who has joined. Restarting with ADMIN_EMAIL set to a disabled manager, an adviser and an invited person.
- A shared computer: demoting or disabling someone whose screen shows a phone number, Back after signing out, and another adviser signing in under a half-typed form. No phone number stayed on the screen, and nothing was saved under the wrong name.
- Mail: an invitation that's made while the relay is down arrives after a restart, even behind one that the relay refuses.
- The saved files: a book from commit 01c9b62 opens with its sessions, its history and what a customer was told. A journal that has lost a write is refused at the start, and so is a second server on the same folder.
- In Chromium: dates typed a key at a time or left half done, repeated clicks on Reserve over a slow line, two people correcting one customer, a time zone that's typed and not picked, and a server that goes away. Searches with accents, curly apostrophes and Chinese.
- In scenes: forms that are open at midnight, across Back, or while a colleague takes the same keys, and odd page and week numbers in the address. Eleven random walks through the page met no panic, though most signed out along the way.
- Size: with 4,600 customers short at once, Chromium takes 15 s to draw the board and 17 s for Calls, and 9 s to save a call. README.md's half second is the server's time alone.

### For the owner to decide

None of these breaks a rule in NOTES.md, and each could still hurt someone. The worst is first.

1. **Once a car is overdue, the delay form says "Nobody loses a car" for any date.** With one car, Priya has L1 until March 1, and Kim is reserved for March 3–5. On March 2, Priya's adviser opens Delay. March 2 gives Kim her car, and March 10 leaves her with none. The form shows the same green sentence for both. After March 10 is saved, neither the toast nor the history's line names Kim, since she was already short while the car was overdue. The board and Calls do show her. Calls tells advisers to record a delay for every overdue car, so this will be common. Should the form name those who would still have no car, and would have one with an earlier date?
2. **A manager who has been disabled can come back by an invitation that they sent.** Bo, a manager, invites a second address of his own as a manager. Meg disables Bo. He then uses the link, which lasts a week, signs in as a manager, and disables Meg. Team listed the invitation, but not who sent it. Should disabling or demoting a manager end their open invitations?
3. **A customer for whom there was no car is shown as a no-show.** Kim is reserved for March 3–5, and a delay leaves her with no car on any of those days. On March 6 her card says "Didn't pick up on Wed, Mar 3", whether or not she was told that there was none. Her standing is "Not picked up", and logging the call writes "Spoke to them about the missed pickup" in her history. If nobody had rung her, nothing on her card or in her history says that she had no car. Should the card say so?
4. **A return can say that it frees the car for someone who still has none.** With two cars, Priya has L1 until March 4. Hal is reserved for March 5–8, and then Kim for March 3–8. L2 goes off the road. Priya's return on March 1 says "L1 is back. That frees it for Kim", though Kim still has no car on March 5–8. Should it name the days that she gains?
5. **A card that stays after a car turns up keeps the old phone number.** While Kim's card says "A car has turned up", her number is corrected from 555-0100 to 555-7777 in another tab. Two minutes later, the card still shows 555-0100. Should it follow a correction?
