# Reviews

## 2027-01-08, at 319fba3
I read the server and the page, and drove the built server by its calls and in Chromium. I tried:
- a visitor, a former member, and growers asking for each other's votes, instructions and requests;
- three openings of one motion at once, a kill during a vote, double clicks, and slow, lost and offline calls;
- odd names, pasted lists, dates and invitations;
- the hall screen with 2,000 members, the longest titles, a correction, an outage and a server that hangs.

I found nothing wrong in the rolls, the counts or who is sent what. I didn't try many phones at once.

### Bugs, worst first
**1. On a poor connection, a voter's last choice is dropped, and the opposite one is counted.**
- Input: Anne holds her own vote on an open motion by name. Her phone is offline for six seconds. She presses For, Against and For again, two seconds apart, and then the connection returns. A delay of 1.5 seconds on each call does it too, with the presses 0.6 seconds apart.
- Right: her vote is For, since NOTES.md says that "the latest choice stands".
- Seen: her vote is saved as Against. While she waits, both buttons have a spinner, and the page says "Waiting for the server. Please keep this page open." Afterward it marks Against, and nothing tells her that a press was dropped.
- The same three presses on "Your instruction" left Flore's as Against. The motion then opened and cast it, so that nobody could correct it. At the door, In, Out and In left Denis unrepresented.

**2. A pasted cell with a line break in it adds a member who doesn't exist, and can publish a private column.**
- Input: under "Paste a list", a spreadsheet row whose estate has two lines. Spreadsheets copy such a cell in quotes: `Hugo Blanc⇥"Mas des Oliviers↵Route de Nyons"`, where ⇥ is a tab and ↵ a line break.
- Right: one grower is added, or the list is refused. The dialog invites two columns from a spreadsheet, and only members count toward a quorum.
- Seen: with no warning, a register of 7 became 9. `Route de Nyons"` is a member, with a vote. Once the doors open, that membership can't be ended until the meeting is over.
- With a third column, `Inès Roux⇥"Clos Roux↵Vinsobres"⇥06 12 34 56 78` should be refused, as NOTES.md says. It was accepted, and every grower is sent the phone number as the estate of `Vinsobres"`. After both pastes, a quorum of half took 6, where the 9 real members need 5.

**3. Some styles of dash and apostrophe put one grower on the register twice.**
- Input: with `EARL Vidal - Roux` and `Jean-Pierre d'Arc` on the register, add `EARL Vidal – Roux` (U+2013, which word processors put in by themselves), `EARL Vidal-Roux`, `Jean–Pierre d'Arc`, `Jean-Pierre d‘Arc` (U+2018) or `Jean-Pierre d´Arc` (U+00B4).
- Right: each is refused. NOTES.md says that spacing and "the style of a hyphen or an apostrophe make no difference".
- Seen: all five were added, each with its own vote. `Jean-Pierre d’Arc` (U+2019) was refused.

### For the owner to decide
I saw each of these. They're deliberate or could be, but can hurt someone.
- **A secretary can replace a holder's vote with no record of it.** Anne cast For, and a secretary entered Against before the closing. The sheet says "Entered by a secretary", but neither it nor the journal shows that she had voted.
- **Rewording a motion drops its instructions, even for an added period.** The grower's page just shows no choice, and the journal names nobody. An absent grower who doesn't look again leaves the choice to their carrier.
- **Ending a membership drops its instructions too,** which the confirmation doesn't mention. Restoring it doesn't bring them back.
- **Under "Still to cast", the rows move up as people vote on their phones.** The secretary aimed at Claire's Against just as Anne voted, and cast Denis's vote. The click is ignored if the pointer was already resting there.
- **A correction can reverse an earlier motion without the hall seeing it,** since the hall screen stays on the later one, as its ticket asks.
- **A motion that's opened by mistake can't be voided,** and goes on record and on the wall as rejected.
- **A former member who is still a secretary can restore their own membership.**
- **The hall screen shows only cast and not cast while a motion is open by name,** where its ticket asks for four figures. That's the open question in NOTES.md.
- **In an outage, the hall screen's warning is too small to read from the back.** It also covers part of the bar, and makes the page scroll at 1280 by 720. When the server hung, it took 37 seconds to appear.

## 2027-01-08, at 448adf4
This second review looked where the one above didn't. The code is the same, so that one's three bugs are still open. I drove the built server by its calls and in Chromium, and tried:
- 700 simulated phones at one address, with 2,000 growers, signing in at once, following the door and voting over 20 seconds. Every vote was answered within about 0.3 seconds, the count was exact, and the closing reached every phone within 3 seconds;
- printing an open motion, and closed ones with rolls of 115 and 1,991 votes;
- two secretaries correcting one count or changing one request, and dragging, withdrawing and going Back in the request form;
- a vote or an instruction that arrives too late, a minute's outage at the door, and a session that ends during a vote;
- invitations that meet a sign-up or each other, and demoting or disabling someone whose page is open;
- saved data that's cut short, damaged, missing, reached through a link, or in use by another server;
- changing the register after an adjournment.

I found one small bug, and no wrong roll or count. I didn't try a backup and its restore, a real mail relay, or any browser but Chromium.

### Bug
**Renaming a grower changes who an adjourned meeting says carried a vote.**
- Input: Flore names Denis, who attends and carries her vote. Élise leaves an instruction on a motion by name, which is opened and closed. The meeting is adjourned. Under Growers, the secretary then changes Denis to Paul and Élise to Hugo, as when an estate passes to a son.
- Right: every page of that meeting still has Denis and Élise. NOTES.md says of an adjourned meeting that "nothing about that meeting changes".
- Seen: its roll still has Denis voting for Flore. But its Requests page has "1. Paul ✓", and Flore's request has "1. Paul", with "Carries the vote". So the record names two carriers for one vote, and one of them was never there. The motion's list of instructions has "Hugo", "Against", though its frozen roll has no Hugo.

### For the owner to decide
I saw each of these. They're deliberate or could be, but can hurt someone.
- **A secretary can vote and sign the journal as any grower, and leave no sign of it.** Sophie, who isn't a grower, unlinked Anne's account and linked her own in its place. She changed Anne's vote from Against to For, closed the motion, corrected Denis's vote, and put the link back. The sheet says "Cast by Anne", and the journal has the count and the correction as "recorded by Anne". Links can change during a vote, and aren't journaled. README.md calls it proved that the mark "cast by its holder" is true, but that only means the account that was linked at that moment.
- **A grower isn't told that their only proxy has left the cooperative.** Flore named Gaston, whose membership then ended. Before the meeting, her request still reads "1. Gaston", with no warning, though nobody can carry her vote. She's told only if she tries to file it again.
- **An invitation that never arrives looks like an account.** With the mail relay down, the secretary is told "The invitation is on its way." Growers shows "Has an account" as soon as someone is invited, and no longer offers "Invite by email". Yet a grower who has lost the link, and tries to create an account, is told to "ask to be invited again".
- **The Roll page prints only what its search matches, and doesn't say so.** With "Claire" left in "Find a vote", it printed her alone under "In the hall", where three were present. A motion's tables do say how many lines they show.
- **The journal gives times but no dates.** An instruction that was dropped on March 1 reads "9:00 AM", under the heading of a meeting on March 20.
- **A long link in a motion's text doesn't wrap.** One of 140 characters made the voting page 801 pixels wide on a phone of 390.
