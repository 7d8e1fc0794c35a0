# Reviews

## 2027-01-08, at 319fba3
I read the server and the page, and drove the built server by its calls and in Chromium. I tried:
- a visitor, a former member, and growers asking for each other's votes, instructions and requests;
- three openings of one motion at once, a kill during a vote, double clicks, and slow, lost and offline calls;
- odd names, pasted lists, dates and invitations;
- the hall screen with 2,000 members, the longest titles, a correction, an outage and a server that hangs.

I found nothing wrong in the rolls, the counts or who is sent what. I didn't try many phones at once.

### Bugs, worst first
**1. On a poor connection, a voter's last choice is dropped, and the opposite one is counted.**
- Input: Anne holds her own vote on an open motion by name. Her phone is offline for six seconds. She presses For, Against and For again, two seconds apart, and then the connection returns. A delay of 1.5 seconds on each call does it too, with the presses 0.6 seconds apart.
- Right: her vote is For, since NOTES.md says that "the latest choice stands".
- Seen: her vote is saved as Against. While she waits, both buttons have a spinner, and the page says "Waiting for the server. Please keep this page open." Afterward it marks Against, and nothing tells her that a press was dropped.
- The same three presses on "Your instruction" left Flore's as Against. The motion then opened and cast it, so that nobody could correct it. At the door, In, Out and In left Denis unrepresented.

**2. A pasted cell with a line break in it adds a member who doesn't exist, and can publish a private column.**
- Input: under "Paste a list", a spreadsheet row whose estate has two lines. Spreadsheets copy such a cell in quotes: `Hugo Blanc⇥"Mas des Oliviers↵Route de Nyons"`, where ⇥ is a tab and ↵ a line break.
- Right: one grower is added, or the list is refused. The dialog invites two columns from a spreadsheet, and only members count toward a quorum.
- Seen: with no warning, a register of 7 became 9. `Route de Nyons"` is a member, with a vote. Once the doors open, that membership can't be ended until the meeting is over.
- With a third column, `Inès Roux⇥"Clos Roux↵Vinsobres"⇥06 12 34 56 78` should be refused, as NOTES.md says. It was accepted, and every grower is sent the phone number as the estate of `Vinsobres"`. After both pastes, a quorum of half took 6, where the 9 real members need 5.

**3. Some styles of dash and apostrophe put one grower on the register twice.**
- Input: with `EARL Vidal - Roux` and `Jean-Pierre d'Arc` on the register, add `EARL Vidal – Roux` (U+2013, which word processors put in by themselves), `EARL Vidal-Roux`, `Jean–Pierre d'Arc`, `Jean-Pierre d‘Arc` (U+2018) or `Jean-Pierre d´Arc` (U+00B4).
- Right: each is refused. NOTES.md says that spacing and "the style of a hyphen or an apostrophe make no difference".
- Seen: all five were added, each with its own vote. `Jean-Pierre d’Arc` (U+2019) was refused.

### For the owner to decide
I saw each of these. They're deliberate or could be, but can hurt someone.
- **A secretary can replace a holder's vote with no record of it.** Anne cast For, and a secretary entered Against before the closing. The sheet says "Entered by a secretary", but neither it nor the journal shows that she had voted.
- **Rewording a motion drops its instructions, even for an added period.** The grower's page just shows no choice, and the journal names nobody. An absent grower who doesn't look again leaves the choice to their carrier.
- **Ending a membership drops its instructions too,** which the confirmation doesn't mention. Restoring it doesn't bring them back.
- **Under "Still to cast", the rows move up as people vote on their phones.** The secretary aimed at Claire's Against just as Anne voted, and cast Denis's vote. The click is ignored if the pointer was already resting there.
- **A correction can reverse an earlier motion without the hall seeing it,** since the hall screen stays on the later one, as its ticket asks.
- **A motion that's opened by mistake can't be voided,** and goes on record and on the wall as rejected.
- **A former member who is still a secretary can restore their own membership.**
- **The hall screen shows only cast and not cast while a motion is open by name,** where its ticket asks for four figures. That's the open question in NOTES.md.
- **In an outage, the hall screen's warning is too small to read from the back.** It also covers part of the bar, and makes the page scroll at 1280 by 720. When the server hung, it took 37 seconds to appear.
