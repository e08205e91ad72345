# Reviews

## 2027-01-09, of 5ba2589
There are two bugs, both in names. I found no lost data, no wrong rate or trade, and no leak.

### Bugs
1. **A name can change the amount that a reminder shows.**
   - Input: Bo accepts Ann's 3 bars of chocolate for 1 bag of coffee. Under Your account he changes his name to "Bo 2" followed by U+200F, the invisible right-to-left mark. Ann opens My swaps in Chromium.
   - Right: the name is refused, since NOTES.md says that a name can't have a character "that sets the direction of the text after it". Her reminder shows 3 bars, whatever he's called.
   - Seen: the name is saved, and her reminder is drawn as **"Give Bo 23 bars of chocolate"**. It takes a screenshot to see this, since the page's text is in the right order.
   - An ordinary right-to-left name, which should be allowed, garbles the reminder too. With the name דנה, the amount is drawn on the wrong side of it, as in "Give 3 [name] cups of noodles".
2. **Some control characters are allowed in a name or a unit.** This one is minor.
   - Input: paste a tab and a letter after your name, and press Change name. Or send `people/invite` a name with a line feed, U+000B, U+000C or U+0085 inside it, or `goods/add` a name with a tab and a unit with a line feed.
   - Right: each is refused, since NOTES.md says that a name or a unit "can't have a control character".
   - Seen: each is saved. A test in src/account.tests leaves these out, and expects U+200F to be allowed, so it disagrees with NOTES.md on both bugs.

### For the owner to decide
I saw each of these, and each could hurt someone, though it may be what you want. The first three aren't in README.md's Limits.
- **An offer that has just ended can be missing from "Ended with no trade for you".** That list has the six that were posted last, and not the six that ended last. Cy counters Ann's 4-week offer, she edits it, and six later offers of hers that he countered are withdrawn. A steward then takes the first one down, and it leaves both people's My swaps with no word. NOTES.md says that it's listed, and gives no limit.
- **A declined counter leaves My swaps with no word.** Bo counters and Ann declines. His My swaps says "You have no offers or counters open", and has nothing else. Only the offer's screen tells him.
- **A trade from a fast clock spoils a chart until that pair trades again.** After trades on March 1, 2 and 3, and one dated a year ahead, Week shows next year's February 25 to March 3, with no year and none of this week's trades.
- **A mistaken tick on an old trade can't be undone.** With six newer trades, one click on "Give bo 30 bars of chocolate" takes it off the list at once, with no question.
- **A leaver's trade can't be put right.** After a slip of 30 bars for 3, with Bo disabled, Ann has no way to ask. It counts toward the rate until he's enabled.
- **An offer that has run out can still be traded** if the clock is set back before anyone posts, counters or trades. I accepted one that had shown as run out.
- **A slip can't be edited once a good is retired,** and Ann only learns that when she saves. This is the open question in NOTES.md.
- **Cy can pass for ann** by calling himself "аnn", with a Cyrillic а.
- **A steward can set a rate alone.** One invited a second address, and traded 1 bar for 99 bags with it.
- **The log names who counters, and who ticks off which trade.** It had no counter's note, amounts or offer.

### What I tried
- **The built server:** a stranger, edits by other people and out of bounds, and inviting or removing those of a higher rank. In 300 races between two edits, two accepts and a take-down, exactly one won each time. It was the same after a kill, and wouldn't start beside a second server or on a file cut short. The board took 0.3 seconds with 10,000 offers.
- **Rates:** 250 trades with many ties, amounts of 1 and 999, and some called off. After each, all 28 pairs' rates and their charts' last points matched a separate replay.
- **The page:** odd ways to type an amount, clearing a note, and Back, a reload, an outage or a lost session in the middle of an edit. Terms that change behind each of the three questions, an offer that runs out on the screen, a chart left open, 600 random steps, and pictures at 390 and 1,280 pixels.
- **The proofs:** `stet prove` still passed on a copy with five slips in it. The board listed each offer twice, notes were blank, a poster was sent only one haggle, and the question before a trade swapped give and get, and named the wrong person. README.md now says that those are only tested.
