# Reviews

## 2027-01-08, of commit 3b10dea

I found one bug, in the phone links. I found none in the recount, the standbys or the trades.

### What I tried

- On the built server: a stranger's calls, extreme numbers and dates, blank, long and odd names, and tags that differ only in capitals or spaces. Four callers took 4,800 random steps at once, with 683 trades among them, and none got a server error. The book was the same after a `kill -9`.
- Size: with 30,000 past reservations, a search takes under 0.1 s. slow/full_year.sh passes, and its slowest call takes 0.3 s.
- Through the page: a trade whose reply is lost, once or for minutes, and one that's sent offline. A trade's form left open while a manager trades the same two, or gives one to another adviser. Sixteen ways of writing a phone number.
- In Chromium: a busy week's counts, offers and timeline, and the trade form on a phone with an 80-letter name.

### Bug: a phone link can dial a number that isn't the customer's

**Input.** Reserve a loaner, with any of these in the Phone field. The form accepts each, and opens the reservation's page.

| Phone | Should dial, if it's a link | The link dials |
|-|-|-|
| `555-0100 (9am-5pm)` | 5550100 | 55501009 |
| `312-555-0100 8am-5pm` | 3125550100 | 31255501008 |
| `312-555-0100 (2nd shift)` | 3125550100 | 31255501002 |
| `(312) 555-0100 (312) 555-0199` | 3125550100 | 31255501003125550199 |
| `555-0100 555-0199` | 5550100 | 55501005550199 |
| `Cell 2 555-0100` | 5550100 | 25550100 |
| `1/312/555/0100` | 13125550100 | 1312555 |
| `06/12/34/56/78` | 0612345678 | 06123456 |
| `1-800-555-CARS` | 18005552277 | 1800555 |

**The right answer** is the middle column, or no link. NOTES.md says: "A phone number's link dials its first number, without any extension. If it isn't clear which digits those are, it's plain text."

**What the program did.** It made each one a link to the number in the last column. The link's text is the phone as it was typed, so nothing warns the adviser who taps it.

### For the owner to decide

Each of these follows NOTES.md, and could still hurt a customer. I've left out those that you've already settled.

1. **A return that was recorded by mistake can't be put right the next day, even by a manager.** With one car, Priya has L1 until March 6, so Kim has none on March 3–5. On March 1, Bo records Priya's return by mistake. On March 2, the undo is refused. The board shows no shortage and nobody is to call Kim, though the car is still out. Should a manager be able to undo it later?
2. **A departure that's recorded for the wrong customer costs them their reservation.** Kim is reserved for March 3–5. On March 1, Ann records a hand-over to her by mistake, and can only take that back by recording a return. Kim's reservation is then over, and her place in line is gone. Bo reserved those days for Ida, and a new reservation for Kim was refused. Should a departure be undoable on the same day?
3. **A customer who has no car can never trade.** This is the open question in NOTES.md. Kim (1001) has March 3–5. Ida (1003) and Joe (1004) have March 12–13, and one of the two cars goes off the road, so Joe has none. Trading Joe with Kim is refused, with "That would take a car from Ida (1003)." The ticket doesn't list that refusal, but accepting the trade would leave Ida without a car.
