# Reviews

## 2027-01-09, of 5ba2589
There are two bugs, both in names. I found no lost data, no wrong rate or trade, and no leak.

### Bugs
1. **A name can change the amount that a reminder shows.**
   - Input: Bo accepts Ann's 3 bars of chocolate for 1 bag of coffee. Under Your account he changes his name to "Bo 2" followed by U+200F, the invisible right-to-left mark. Ann opens My swaps in Chromium.
   - Right: the name is refused, since NOTES.md says that a name can't have a character "that sets the direction of the text after it". Her reminder shows 3 bars, whatever he's called.
   - Seen: the name is saved, and her reminder is drawn as **"Give Bo 23 bars of chocolate"**. It takes a screenshot to see this, since the page's text is in the right order.
   - An ordinary right-to-left name, which should be allowed, garbles the reminder too. With the name דנה, the amount is drawn on the wrong side of it, as in "Give 3 [name] cups of noodles".
2. **Some control characters are allowed in a name or a unit.** This one is minor.
   - Input: paste a tab and a letter after your name, and press Change name. Or send `people/invite` a name with a line feed, U+000B, U+000C or U+0085 inside it, or `goods/add` a name with a tab and a unit with a line feed.
   - Right: each is refused, since NOTES.md says that a name or a unit "can't have a control character".
   - Seen: each is saved. A test in src/account.tests leaves these out, and expects U+200F to be allowed, so it disagrees with NOTES.md on both bugs.

### For the owner to decide
I saw each of these, and each could hurt someone, though it may be what you want. The first three aren't in README.md's Limits.
- **An offer that has just ended can be missing from "Ended with no trade for you".** That list has the six that were posted last, and not the six that ended last. Cy counters Ann's 4-week offer, she edits it, and six later offers of hers that he countered are withdrawn. A steward then takes the first one down, and it leaves both people's My swaps with no word. NOTES.md says that it's listed, and gives no limit.
- **A declined counter leaves My swaps with no word.** Bo counters and Ann declines. His My swaps says "You have no offers or counters open", and has nothing else. Only the offer's screen tells him.
- **A trade from a fast clock spoils a chart until that pair trades again.** After trades on March 1, 2 and 3, and one dated a year ahead, Week shows next year's February 25 to March 3, with no year and none of this week's trades.
- **A mistaken tick on an old trade can't be undone.** With six newer trades, one click on "Give bo 30 bars of chocolate" takes it off the list at once, with no question.
- **A leaver's trade can't be put right.** After a slip of 30 bars for 3, with Bo disabled, Ann has no way to ask. It counts toward the rate until he's enabled.
- **An offer that has run out can still be traded** if the clock is set back before anyone posts, counters or trades. I accepted one that had shown as run out.
- **A slip can't be edited once a good is retired,** and Ann only learns that when she saves. This is the open question in NOTES.md.
- **Cy can pass for ann** by calling himself "аnn", with a Cyrillic а.
- **A steward can set a rate alone.** One invited a second address, and traded 1 bar for 99 bags with it.
- **The log names who counters, and who ticks off which trade.** It had no counter's note, amounts or offer.

### What I tried
- **The built server:** a stranger, edits by other people and out of bounds, and inviting or removing those of a higher rank. In 300 races between two edits, two accepts and a take-down, exactly one won each time. It was the same after a kill, and wouldn't start beside a second server or on a file cut short. The board took 0.3 seconds with 10,000 offers.
- **Rates:** 250 trades with many ties, amounts of 1 and 999, and some called off. After each, all 28 pairs' rates and their charts' last points matched a separate replay.
- **The page:** odd ways to type an amount, clearing a note, and Back, a reload, an outage or a lost session in the middle of an edit. Terms that change behind each of the three questions, an offer that runs out on the screen, a chart left open, 600 random steps, and pictures at 390 and 1,280 pixels.
- **The proofs:** `stet prove` still passed on a copy with five slips in it. The board listed each offer twice, notes were blank, a poster was sent only one haggle, and the question before a trade swapped give and get, and named the wrong person. README.md now says that those are only tested.

## 2027-01-09, a second look, of 4f5886e
There's one new bug, in putting the app online. I found no lost data, no wrong rate or trade, and no leak. The code is as it was for the review above, so its two bugs still stand.

### Bugs
1. **A station with no mail relay, set up as README.md says, can't invite anyone or reset a password.**
   - Input: start the built server with ADMIN_EMAIL, ADMIN_PASSWORD, `SMTP=log`, `HOSTS=nas.lan`, `STET_BEHIND_PROXY=none`, `SITE_URL=http://nas.lan:PORT` and MAIL_FROM. Sign in as the admin at that address, and invite Di under People. Then ask for a link under "Forgot your password?".
   - Right: each link is printed in the log. README.md says under "Putting it online" that "a station with no relay can set SMTP=log, and pass the links on by hand", and Limits relies on that too.
   - Seen: both forms say **"This site can't send email yet."**, and no link is printed. The server starts, with a warning that SMTP=log "is only for development on this machine. Other machines can reach this server". Nobody can join without an invitation, so a new board has only its admins, and on a running one a forgotten password can't be reset.
   - An invitation is refused in the same way with `STET_BEHIND_PROXY=https`. It works with HOSTS unset, or with a relay. I kept the server on the loopback address, so I didn't try HOST=0.0.0.0.

### For the owner to decide
I saw each of these, and each could hurt someone, though it may be what you want. Only the last two are in README.md's Limits.
- **An invitation outlives the steward who sent it.** Stew invites hal@example.com, and is then disabled. The link still works, and Hal signs in and trades. So a steward who is removed can come back as crew through an address of their own, unless someone spots it under People.
- **An invitation that the relay refuses looks as if it was sent.** With a 550 for a mistyped address, the call succeeds, so the steward is told "They've been mailed a link". Only the server's log says that it gave up.
- **Inviting someone again can demote them with no word.** An admin invites Gus as a steward, and then types his name and address again for a fresh link. The form's role has gone back to crew, and Gus is now crew.
- **The going rate in the posting form is a link that throws the form away.** Ann chooses her goods, types a note, and clicks the rate to see what's behind it. She isn't asked, and Back doesn't bring the form back.
- **Any crew member can make a steward's typo permanent.** Cheese is added with the unit "bolck", and Ann posts an offer of it and withdraws it. The unit can't be edited now, and "cheese" can't be added again even once it's retired.
- **An offer that's posted while the clock is fast outlasts its term.** Ann posts for 1 day with the clock a year ahead. It's put right, and Bo accepts her offer 30 days later.

### What I tried
- **Accounts:** odd and repeated addresses, and an invitee who is disabled, enabled, promoted or invited again. A reset link after a change of password, and ADMIN_EMAIL set to the address of a member, an invitee or a leaver.
- **Mail:** five forms of SITE_URL, and a relay that refuses, defers, hangs or is down across a restart. Bad addresses held up no good ones, and each link that arrived worked.
- **The page, in Chromium against the built server:** double clicks on Post, Send counter, Retire and the roles. Other people's changes while a form is being typed in or Withdraw is asking, and ticks on a slow or dead line. Signing out with two tabs open, ten tabs at once, plain HTTP under a local name, and bad addresses. Searching and sorting the ledger, sorting the rates, odd notes, another locale and time zone, and estimates of a million to one.
- **Upgrading from the first release (81806e8) straight to this one,** with a leaver, a tick, a haggle of 120 moves, names that are now refused, and a page left open. Nothing was lost.
- **Size and the disk:** with 5,000 trades, the ledger, My swaps and a chart each opened in under a second. With the data folder replaced under the running server, a post was refused, and not lost.
- **Not tried:** `stet deploy docker`, out/backup and the last step of `stet release --verify`, whose tools weren't installed. The release itself passed.
