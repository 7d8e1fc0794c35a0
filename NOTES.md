# Notes

## Open questions
None.

## Rules that must always hold

### Who may see and do what
- **A visitor** can only sign in or create an account.
- **A newcomer,** whose account isn't linked to a current grower, sees nothing of the cooperative. A former member who isn't a secretary is only told that their membership has ended.
- **A grower** sees the register, the meetings, who carries which votes, the quorum, the motions, the hall screen and the journal. They file, change and withdraw their own request, and nobody else's. Only that grower and the secretaries see its choices. They also give their own instructions, and cast the votes that they hold.
- **A secretary** also keeps the register, links accounts to growers, plans and runs meetings, checks people in and out, and opens motions. They see every request, and can file one for a grower who hands it in on paper. They see every instruction and vote, and can enter those for anyone.
- **An admin** is a secretary who also gives out roles.

### Votes
- Requests are taken in the order filed. Each absent grower's vote goes to their first choice who is present and has room.
- Each vote is carried by at most one person, and only by someone whom its grower named.
- A grower who attends in person holds their own vote.
- Nobody carries more proxies than the limit.
- Nobody passes a proxy on.
- Only members have votes. The votes on a roll add up to the members represented, each counted once.
- No vote is left out while someone whom its grower named is in the hall with room to spare.

### Choices on a page
- The last choice that someone presses is saved, or they're told that it wasn't.

### Motions
- A motion's roll is the hall's at the moment when it opens, and never changes afterward. Nor does its wording.
- A motion opens only in session and with a quorum, and only one is open at a time. Once it's counted, it stays closed.
- A count never has more votes than the motion's roll.
- No two-thirds motion is adopted by less than two thirds of its frozen roll, unless it was opened under the old rule (below).

### Motions by name
- The count is just the sum of the motion's votes, with at most one for each member represented on its frozen roll. It's never typed.
- A vote is cast only by its holder on that roll, by a secretary, or by its grower's instruction on that very wording.
- A carried vote never goes against that instruction, and nobody can change or correct an instructed vote.
- Only its grower or a secretary gives, changes or withdraws an instruction, and only until the motion opens. It never changes the queue, or who carries a vote.
- Once the motion is closed, only a secretary changes a vote, and the journal records it.
- Before the motion closes, a vote's direction is shown only to its grower, its holder and the secretaries. No grower is sent running totals for or against.
- An instruction is shown only to its grower and the secretaries, unless it casts a vote. One that did nothing stays private for good, and is never printed.

### The hall screen
- It never disagrees with the meeting's roll, or with a motion's own page.
- It's the same whoever opens it, and opening it changes nothing.

### Records
- A meeting is planned, then in session, then adjourned, and never goes back.
- The doors open only on the meeting's own day in France.
- Once the doors open, a meeting's day, starting time, quorum and carrying limit never change.
- An adjourned meeting's roll is the hall's as it adjourned, and nothing about that meeting changes.
- Renaming a grower changes no page of an adjourned meeting whose roll has them.
- What's already on record keeps its result, its roll and its journal in every later release.
- No membership ends while a meeting is in session, so nobody reaches a quorum by shortening the register.
- The journal is only ever added to, and no grower can fill it.
- An account that's linked to a grower signs the journal with that grower's name, and no entry's name changes afterward.
- An account speaks for at most one grower, and a grower has at most one account.
- While any meeting is in session, nobody links or unlinks their own account.
- While a meeting is in session, no link changes without an entry in its journal.

## Other rules that people will notice
- A request is for one meeting, and names one to five different members other than its grower. It can be filed, changed or withdrawn until the meeting is adjourned.
- Only growers on the register may be proxies, so a spouse or an employee may not.
- A changed request counts as newly filed, and goes to the back of the queue. Saving the same choices again keeps its place.
- The carrying limit doesn't count the carrier's own vote. A limit of 2 means two proxies, and so three votes.
- A second call is a new meeting, which the secretary plans with no quorum. Requests don't carry over to it, so a grower who doesn't file again isn't represented.
- Once a grower's own changes have moved votes 20 times at one meeting, the secretary has to enter any further request. The grower can still withdraw one.
- Votes are worked out afresh after every change. So a vote moves up when a better choice arrives, and a grower who leaves has their request honored again, in its old place. That can take a carrier from a later request. A carrier can't decline a vote.
- An earlier request is never moved to a lesser choice to make room for a later one.
- Every member has one vote. The quorum counts members who are present or carried, and is rounded up.
- A motion is taken by show of hands or by name, and that's part of its wording. Show of hands is the default, and covers every motion that an earlier release saved. There the hall votes as it always has, and the secretary types the count.
- On a motion by name, a vote's holder on the frozen roll is its grower if in person, or else its carrier. The holder or a secretary can cast, change or clear it until the motion closes, whoever has come or gone, and the latest choice stands. One choice for all of a holder's votes passes over the instructed ones.
- A press for a vote, an instruction or the door shows at once, paler until it's saved, and presses are saved in order. If one is refused, or the server is out of reach for 30 seconds, it goes back, and the page says which choice wasn't saved. If only the replies are lost, it says that it can't tell.
- A form, such as a request or a correction, can't be changed while it's being sent.
- A vote is marked as cast by its holder or as entered by a secretary, by who chose last. A secretary who casts a vote that they hold is its holder, but a correction is always a secretary's.
- While a motion by name is open, a grower sees their own vote, those that they hold, and how many are cast in all. Once it's closed, every member sees how each vote went, who held it and how it was cast, on screen and in print.
- The secretary is told how many votes aren't cast before closing, and those stay not cast. Votes that arrive meanwhile are counted. If clearing has left more uncast than the secretary was told, the closing is refused, and can be tried again. A vote that arrives after the closing is refused, even a secretary's.
- An instruction is cast as the motion opens if its grower's vote is carried on the frozen roll. If they're in person or unrepresented, it does nothing.
- Changing a motion's wording or removing it drops its instructions. The secretary is first told how many, and has to confirm again if that number changes. The journal records it, without names, even before the doors open. Canceling a meeting drops its instructions too, and its journal can no longer be read.
- An instruction is refused unless the wording on its sender's screen is the motion's wording now.
- The journal has a motion by name's opening, its count, and each correction, with whose vote it was, from what to what, and the new count. A correction can also be from or to "not cast". Casting a vote or giving an instruction adds nothing.
- A simple majority is of the votes for and against, so 1 to 0 adopts on any roll. Abstentions count toward neither side, and a tie is rejected.
- A two-thirds motion is adopted just when the votes for it are at least two thirds of all the votes on its frozen roll, in person and by proxy. Abstentions and votes not cast don't help it. From its opening, its page and its printed sheet say how many votes it needs.
- A two-thirds motion that an earlier release opened goes by the old rule, also if its count is corrected: two thirds of the votes for and against. Its page says so.
- Recording its count closes a motion by show of hands. The count may be short of the roll. That count, or the votes of a closed motion by name, can be corrected until the meeting is adjourned. A meeting can't be adjourned while a motion is open.
- A result is final at adjournment. Until then a correction can reverse it, even after later motions, and the journal keeps both counts. A motion that was opened by mistake can't be voided, and a count of nothing shows it as rejected.
- A meeting can't be put on a day that has passed in France. Its doors open at any hour of its day, and after that it can't be canceled. On another day the refusal names the meeting's. One whose day was missed can be moved or canceled, and one that's in session carries on past midnight.
- Once the doors open, an edit that changes the day, the time, the quorum or the limit is refused whole. The title and the place can be corrected until adjournment. "Open the doors?" states what it will fix. A form that was open beforehand drops such a change once it's refused, so that saving again keeps just the title and the place.
- A motion's frozen roll shows the date and the time at which it froze, in the reader's time zone, on screen and in print.
- The hall screen always has the meeting's title. Before the doors open it adds just the day and the time, and says that they aren't open. From then on it has the members represented, in person and by proxy, and the quorum. After adjournment it says so, and keeps the last figures.
- Below that it has the motion that opened last, even if an earlier one is corrected or the server's clock is set back. It gives the title, the majority, the votes on the frozen roll, what two thirds needs, and whether the motion is being voted on, adopted or rejected. A two-thirds motion under the old rule needs no fixed number, so the screen gives that rule instead.
- The four figures and their bar appear once a motion is counted or closed. Until then a show of hands has none, and a motion by name has two, cast and not cast, even for a secretary.
- The hall screen follows changes by itself, and has no control but a link back. At 1280 by 720 nothing scrolls or is cut off, and the figures are at least 72 pixels. A long title is set smaller. On a phone nothing scrolls sideways.
- No grower can be given a name that reads like another's. Two read alike when they have the same words in the same order. Spaces, dashes, apostrophes of any style, other punctuation and symbols such as + only separate words. Case and invisible marks make no difference, but an accent does. A pair that an earlier release saved stays, and either can be edited without being renamed.
- A pasted list has a grower on each row, and its cells end at a tab or a semicolon. It's refused whole if any row has something in a third column, which might be private. Each refusal gives the line where its row begins.
- A pasted cell that begins with a double quote runs to its closing quote, and loses both. Inside it, two quotes stand for one, a semicolon is text, and each run of line breaks or tabs becomes a space. The list is refused if it's never closed, or if more text follows in that cell. Spaces around a cell don't count, and other quotes are kept.
- A grower's new name or estate is refused if it has a line break that isn't in such a cell. One that an earlier release saved can stay.
- The Growers page shows only secretaries who has an account, but that isn't secret: any grower's browser is sent it with the register.
- A grower who is added or restored during a meeting counts toward its quorum at once.
- Ending a membership withdraws that grower's requests and instructions for coming meetings. An adjourned meeting keeps its own, even on a motion that never opened. Where others have named them, they're passed over as absent.
- An entry is recorded by the name that its account's grower has on the register at that moment, even for a secretary or a former member. Any other account goes by its own name, and so does an entry that an earlier release wrote.
- An adjourned meeting's requests and instructions have the names on its last roll. Only someone who isn't on it, such as a former member whom a request still named, goes by their present name.
- A secretary needn't be a grower, so that role outlasts a membership. Until an admin demotes them, they can even restore their own membership.
- Other people's links can change during a meeting, for latecomers. Each one that's made or removed, also by inviting a grower or withdrawing that invitation, adds an entry to the journal of every meeting in session. It names the grower, says whether an account was linked or unlinked, and has no email address. A call that changes no link adds none.
- The journal mentions a request only when changing it moves a vote.
- The screens are in English.
