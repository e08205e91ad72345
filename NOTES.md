# Notes

## Rules that always hold

### Who may see and do what
These are about the app, and not about whoever can read the server's disk or log.
- **A visitor** can sign in, or choose a password by a link, and sees nothing else but whether the station has mail.
- **A crew member** is someone whom a steward has invited. They see the goods, every offer, every trade, and the rates and their charts. They post offers, edit and withdraw their own, and accept or counter other people's.
- **A steward** is a crew member who also invites and disables crew, and can take any offer down. Only stewards change the list of goods, or see email addresses.
- **An admin** is a steward who also gives out roles.
- Nobody posts, edits, counters or accepts in someone else's name, whatever their role.
- A haggle, and how it ended, is seen only by the two people in it. So is a request to change a trade, with its note. Not even an admin sees them. The amounts are public once they're agreed, but not who asked for a change.
- Only the person who has ticked off a handover sees that, or can undo it.
- Nobody gets, through the app, a way into an account that someone else has already joined with, or an invitation that outranks them. No link to choose a password is in the log of a server that other machines can reach.

### Offers and trades
- An offer swaps two different goods from the list, and all amounts are whole numbers from 1 to 999.
- A trade counts only after both people have agreed to the same amounts. One of them named those amounts, and the other accepted them. Each offer trades once, and nobody trades with themselves.
- Nobody is held to amounts that they've taken back or replaced, or to an offer that has been withdrawn, or has run out by the station's clock.
- An offer is over for good once, at or after its closing time, anyone posts, counters or trades, or its poster is disabled. It then never trades, whatever the clock does, and shows everywhere as having run out.
- An offer's terms never change once it's posted. It can only run out, or be withdrawn or edited while it's open. An edit ends that version for good, and posts a new one for the same goods. It never leaves the offer on the board twice, and one that's refused changes nothing.
- A haggle ends with its version of the offer, and no move in it is ever changed or removed.
- A trade is only corrected or called off when one of its people asked for that change, and the other agreed while that request stood. Stewards and admins have no say.
- A correction keeps a trade's goods, date and place in the order, and its amounts differ from those that stand. Calling a trade off is final, and its offer stays over.
- What was first agreed, and each agreed change, stays on record unaltered. No trade leaves the ledger.
- While someone is disabled, nobody trades with them, or asks for or agrees to a change to a trade of theirs.

### Rates
- Every rate and chart comes from just the trades that stand, however old, at their latest agreed amounts and in the order first agreed. So do the counts, "last traded" and the most traded good. No offer, counter, request or tick moves a rate.
- The rate between two goods is the middle ratio of their last five trades, whichever of the two was offered. If they have fewer than five, it's the latest one's.
- Two goods get an estimate only if they've never been swapped, and only through one other good that both have been swapped for. It's labeled as one wherever it's shown.

### Goods and names
- Once a good has been in an offer, even one that was withdrawn, its name and its unit never change, so an old trade always means what it meant.
- A good is never removed. It can be retired, which stops new offers of it and edits of those that are open.
- No person is given a name that another has, and nor is any good, even if the other is retired.
- No name or unit changes the amount that a screen shows. The words and amounts around one keep their order and stay apart from it, whenever it was saved.

## Other rules

### Offers and edits
- An offer is open for 1 day, 3 days, 1 week or 4 weeks, as its poster chooses. It's taken whole or not at all, and stays open to everyone while it's being haggled over.
- An edit can change an offer's amounts and note, or neither. Its term is chosen afresh and runs from the edit, and it goes first on the board. The form warns of any counters that stand, whoever made them, and stays open if the offer ends meanwhile.
- An earlier version keeps its screen, with its terms and haggles. That says "Edited", and links straight to the latest version. Anything that's done to an earlier version is refused, and never applies to the new one.

### Haggles
- A poster can only counter someone who has countered them first.
- A counter changes the amounts, and never the goods. It can't be for amounts that the other person has already agreed to, since those can be accepted.
- Only the latest counter stands. Either person can replace it or walk away from it, and can try again afterward.
- A haggle takes no more counters once it has 100 moves. Its last one can still be accepted or walked away from.

### Putting a trade right
- Either of a trade's people can ask to correct it or call it off, however old it is, and even if its goods are retired. A request's note has up to 200 characters, as a counter's does.
- A trade has one request at most. A new one from either person replaces it, even if it's for the same change. An answer to one that has been replaced or taken back is refused.
- Both people see that a request was declined, until the asker dismisses it or either asks again.
- The ledger shows a corrected trade at its latest amounts, marked "Corrected", with those first agreed. A called-off one is struck through, counted apart and marked "Called off", as its offer is on its card and in My swaps. A trade's screen shows the whole crew each agreed change, with its date.

### My swaps
- Requests to answer come first, and a person's own are listed too. The badge counts 1 for each counter or request to answer, and for each reminder that isn't done.
- An offer is listed once, however often it's been edited. For someone who only countered earlier versions, even if they walked away, it's the latest one, marked as edited, for as long as that's open. If it then ends with no trade for them, the version that they last countered is listed as "Edited".
- While an offer is open and the latest move in a haggle is its poster walking away, the taker is told whether the poster declined their counter or took back their own. If the taker walked away, it isn't listed.
- "Ended with no trade for you" has the six that ended last, latest first, by the station's clock. An offer ends when its latest version is traded, withdrawn or taken down, or reaches its closing time. One that an earlier release withdrew or took down goes by when that version was posted. In a tie, the one whose latest version was posted later comes first, even if the clock was set back in between.
- A reminder is for the difference between what someone has ticked off as given and what they owe, which is nothing once the trade is called off. A tick from an earlier release is for the amounts first agreed.
- Ticking a reminder settles that difference. A done one keeps the words of its latest tick, and unticking it undoes just that tick. Either is refused if what they owe has changed since their screen showed it.
- A reminder that isn't done is listed however old its trade is, and a done one if it's among the person's last six. A called-off trade with no tick of theirs has no reminder.

### People and names
- Disabling someone takes their open offers down. Until they're back, each of their haggles over an open offer and each standing request on a trade of theirs says that they've left. The other person can only decline it or take back their own, and it isn't one to answer in the badge, on a card or in the order of My swaps.
- While a link that was handed over is unused, its invitee can't be raised above whoever was shown it, but can be invited again with that role. The link ends if that inviter is lowered below the invitee.
- Two names are the same if they differ only in case, typeface, spaces or invisible characters. So "Jo Ann" can't join "Joann" without a surname. A new ADMIN_EMAIL's admin is called "Admin (2)" and so on, if "Admin" is taken.
- A name or a unit has to show something. It can't be given a control character such as a tab, a line break such as U+2028, or a character that sets the direction of text, such as U+200F. A good's words are first trimmed of any spaces, tabs and line breaks at their ends. One that was saved earlier still works, and is shown with a space for each control or break, and nothing for each direction mark.

### Rates and charts
- If several goods would do for an estimate, it goes through the one whose weaker half has the most trades, counting up to five. If that's a tie, it's the one whose staler half was traded most recently. A retired good keeps its rates, and an estimate may go through it.
- A rate is kept as an exact fraction, and shown to two decimals, or to two digits if it's under 0.1. Amounts are called "about even" if neither side gets over a tenth more than the going rate.
- The board's top strip, and the Rates screen at first, are for the most traded good that isn't retired. In both, a rate that's under 1 is also given the other way round, and an estimate has its "≈" both ways. The Rates screen shows when each pair was last traded.
- The strip has up to four rates, which go two abreast on a narrow screen. A phone, which is anything under 768 pixels wide, shows only the first two.
- A chart keeps trades in the order that they were agreed. One that's dated in the future is drawn with the next, if that has an earlier date. So is one that's dated after both of its pair's next two, whatever today's date is. Any other that's out of order is drawn with the one before. The trades that moved a pair's estimate count as its own here.
- A trade at more than twice the highest going rate in the span shown, direct or estimated, doesn't set a chart's scale. If it's then off the scale, it's a triangle at the top edge, on its date, with its figure beside it, or under it if other triangles are near. The rate's line always fits.
