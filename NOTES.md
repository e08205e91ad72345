# Notes

## Open questions
There are none.

## Rules that always hold

### Who may see and do what
These are about the app, and not about whoever can read the server's disk or log.
- **A visitor** can sign in, or choose a password by a link, and sees nothing else but whether the station has mail.
- **A crew member** is someone whom a steward has invited. They see the goods, every offer, every trade, and the rates and their charts. They post offers, edit and withdraw their own, and accept or counter other people's.
- **A steward** is a crew member who also keeps the list of goods, invites and disables crew, and can take any offer down.
- **An admin** is a steward who also gives out roles.
- Nobody gets, through the app, a way into an account that someone else has already joined with, or an invitation that outranks them.
- No invitation's link, or link to reset a password, is in the log of a server that other machines can reach.
- A haggle, and how it ended, is seen only by the two people in it. Not even an admin sees it. The amounts that it ends on are public if they become a trade.
- So is a request to change a trade, with its note. A change is public once it's agreed, but not who asked for it.
- Only stewards and admins see email addresses.
- Nobody is given a name that someone else has.
- No name or unit changes the amount that a screen shows. The words and amounts around one keep their order and stay apart from it, whenever it was saved.
- Only the person who has ticked off a handover sees that, or can undo it.

### Trades
- A trade counts only after both people have agreed to the same amounts. One of them named those amounts, and the other accepted them.
- Each offer trades once.
- Nobody trades with themselves, or with someone who has left.
- Nobody offers, counters or accepts in someone else's name.
- Nobody is held to amounts that they've taken back or replaced, or to an offer that has been withdrawn, or has run out by the station's clock.
- An offer is over for good once, at or after its closing time, anyone posts, counters or trades, or its poster is disabled. It then never trades, whatever the clock does. Its counters end with it, and it shows everywhere as having run out.
- An offer's terms never change once it's posted. It can only run out, or be withdrawn or edited while it's open. An edit ends that version for good, with its counters, and posts a new one for the same goods.
- Only its poster edits an offer, and only while it's open. Stewards and admins can't edit someone else's.
- An edit never leaves an offer on the board twice, and one that's refused changes nothing.
- A move in a haggle is never changed or removed.
- A trade is only corrected or called off when both of its people have agreed to that same change. One of them asked for it, and the other agreed while that request stood. Stewards and admins have no say.
- Nobody asks for a change or agrees to one while either of the trade's people is disabled.
- What was first agreed, and each agreed change, stays on record unaltered. No trade leaves the ledger.
- A correction keeps a trade's goods, date and place in the order. Its amounts are from 1 to 999, and differ from those that stand.
- Calling a trade off is final, and its offer and counters stay over.
- An offer swaps two different goods from the list, in whole amounts from 1 to 999.

### Rates
- Every rate and chart comes from just the trades that stand, at their latest agreed amounts, in the order first agreed. So do the counts, "last traded" and the most traded good.
- The rate between two goods is the middle ratio of their last five trades, whichever of the two was offered. If they have fewer than five, it's the latest one's.
- Two goods get an estimate only if they've never been swapped, and only through one other good that both have been swapped for.
- An estimate is labeled as one wherever it's shown.
- Offers, counters and requests never move a rate.

### Goods
- Only a steward changes the list of goods.
- No good is given a name that another has.
- Once a good has been in an offer, even one that was withdrawn, its name and its unit never change, so an old trade always means what it meant.
- A good is never removed. It can be retired, which stops new offers of it, and edits of those that are open, but doesn't free its name.

## Other rules
- An offer is open for 1 day, 3 days, 1 week or 4 weeks, as its poster chooses. It's taken whole or not at all.
- An edit can change an offer's amounts and note, or neither. Its term is chosen afresh and runs from the edit, and it goes first on the board. The form warns of any counters that stand, whoever made them, and stays open if the offer ends meanwhile.
- Accepting, countering, withdrawing, taking down or editing a version that has been edited since is refused, and never applies to the new one.
- An earlier version keeps its screen, with its terms and haggles. That says "Edited", and links straight to the latest version.
- My swaps has an offer once, however often it's been edited. For someone who only countered earlier versions, even if they walked away, it has the latest one, marked as edited, for as long as that's open. If it then ends with no trade for them, the version that they last countered is listed as "Edited".
- While an offer is open and the latest move in a haggle is its poster walking away, the taker's My swaps has it once, and says whether the poster declined their counter or took back their own. It doesn't count in the badge. If the taker walked away, it isn't listed.
- "Ended with no trade for you" has the six that ended last, latest first, by the station's clock. An offer ends when its latest version is traded, withdrawn or taken down, or reaches its closing time. One that an earlier release withdrew or took down goes by when that version was posted. In a tie, the one whose latest version was posted later comes first, even if the clock was set back in between.
- An offer whose trade was called off says "Called off", on its card and in My swaps. One whose trade was corrected says "Traded".
- A fast clock can end offers early, for good. One that's posted after the clock is put right gets its full term.
- The app doesn't know what anyone owns, so it doesn't check that they have what they offer.
- A trade counts when it's agreed. Ticking off a handover is a private reminder, and moves no rate.
- Either of a trade's people can ask to correct it or call it off, however old it is, and even if its goods are retired. A request's note has up to 200 characters, as a counter's does.
- A trade has one request at most. A new one from either person replaces it, even if it's for the same change. An answer to one that has been replaced or taken back is refused.
- A request to answer counts 1 in the badge, and comes first in My swaps. A person's own requests are listed there too.
- Both people see that a request was declined, until the asker dismisses it or either asks again.
- While someone is disabled, a standing request on a trade of theirs says that they've left, and isn't one to answer. The other person can decline it, or take back their own.
- The ledger shows a corrected trade at its latest amounts, marked "Corrected", with those first agreed. A called-off one is struck through, marked "Called off", and counted apart. A trade's screen shows the whole crew each agreed change, with its date.
- A tick remembers how much its owner has given, and their reminder is for the difference from what they owe, which is nothing once the trade is called off. A tick from an earlier release is for the amounts first agreed.
- Ticking a reminder settles that difference. A done one keeps the words of its latest tick, and unticking it undoes just that tick. Either is refused if what they owe has changed since their screen showed it.
- A reminder that isn't done is listed however old its trade is, and counts 1 in the badge. A done one is listed if it's among the person's last six. A called-off trade with no tick of theirs has no reminder.
- A trade never gets too old to count, so the Rates screen shows when each pair was last traded.
- If several goods would do for an estimate, it goes through the one whose weaker half has the most trades, counting up to five. If that's a tie, it's the one whose staler half was traded most recently.
- A counter changes the amounts, and never the goods. It can't be for amounts that the other person has already agreed to, since those can be accepted.
- Only the latest counter in a haggle stands. Either person can replace it or walk away from it, and can try again afterward. All of an offer's haggles end when it does.
- A haggle takes no more counters once it has 100 moves. Its last one can still be accepted or walked away from, and the offer can still be taken as posted.
- A poster can only counter someone who has countered them first.
- An offer stays open to everyone while it's being haggled over.
- Offers that are open when one of their goods is retired can still be traded. A retired good keeps its rates, and an estimate may go through it.
- Disabling someone takes their open offers down, and their counters can't be accepted while they're disabled. Their trades stay.
- While someone is disabled, each of their haggles over an open offer says that they've left, and has no Accept or Counter. The other person can decline their counter, or take back one of their own. It isn't a counter to answer in the badge, on the offer's card or in the order of My swaps. Once they're back, it's as it was.
- Two names of people, or of goods, are the same if they differ only in case, typeface, spaces or invisible characters. So "Jo Ann" can't join "Joann" without a surname.
- A name or a unit has to show something. It can't be given a control character, such as a tab or a line feed, or U+2028 or U+2029, or one that sets the direction of text, such as the marks U+200E, U+200F and U+061C. Right-to-left letters are welcome. One that was saved earlier stays as it is and works, and is shown with a space for each control and nothing for each mark. A good's words are first trimmed of any spaces, tabs and line breaks at their ends.
- With a relay, an invitation is mailed, and its inviter never sees it. With SMTP=none, they're shown its link once, to hand over. It works once, within a week, and inviting the person again ends it.
- While a link that was handed over is unused, its invitee can't be given a role above that of whoever was shown it. They can be invited again with that role. If that inviter is lowered below the invitee, the link ends.
- With SMTP=none, "Forgot your password?" says to ask whoever runs the server. Their command, reset-password, refuses someone who hasn't joined or is disabled.
- An admin who is added by ADMIN_EMAIL is called "Admin", or "Admin (2)" and so on if that's taken.
- A rate is kept as an exact fraction, and shown to two decimals, or to two digits if it's under 0.1.
- A chart keeps trades in the order that they were agreed. One that's dated in the future is drawn with the next, if that has an earlier date. So is one that's dated after both of its pair's next two, whatever today's date is. Any other that's out of order is drawn with the one before. The trades that moved a pair's estimate count as its own here.
- A trade at more than twice the highest going rate in the span shown, direct or estimated, doesn't set a chart's scale. If it's then off the scale, it's a triangle at the top edge, on its date, with its figure beside it, or under it if other triangles are near. The rate's line always fits.
- Amounts are called "about even" if neither side gets over a tenth more than the going rate.
- The board's top strip, and the Rates screen at first, are for the most traded good that isn't retired.
- In the strip and on the Rates screen, a rate that's under 1 is also given the other way round. An estimate has its "≈" on both. The strip has up to four rates, which go two abreast on a narrow screen. A phone, which is anything under 768 pixels wide, shows only the first two.
- The server's log records who did what. It has the time and the account for each counter or walking away, and for each request or answer to one, though not the offer or trade, the amounts or the note. For each tick or untick it has the trade too.
