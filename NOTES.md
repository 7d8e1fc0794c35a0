# Notes

## Open questions
None.

## Rules that must always hold

### Who may see and do what
- **A visitor** can only sign in or create an account.
- **A newcomer,** whose account isn't linked to a current grower, sees nothing of the cooperative. A former member who isn't a secretary is only told that their membership has ended.
- **A grower** sees the register, the meetings, who carries which votes, the quorum, the motions, the hall screen and the journal. They file, change and withdraw their own request, and nobody else's. Only that grower and the secretaries see its choices. They also give their own instructions, and cast the votes that they hold.
- **A secretary** also keeps the register, links accounts to growers, plans and runs meetings, checks people in and out, and opens motions. They see every request, instruction and vote, and can enter those for anyone.
- **An admin** is a secretary who also gives out roles.
- An account speaks for at most one grower, and a grower has at most one account.
- While any meeting is in session, nobody links or unlinks their own account. Any other link that's made or removed, also by inviting a grower or withdrawing that invitation, adds one entry to the journal of every meeting in session. It names the grower, says whether an account was linked or unlinked, and has no email address.

### Who carries a vote
- Requests are taken in the order filed. Each absent grower's vote goes to their first choice who is present and has room.
- Each vote is carried by at most one person, and only by someone whom its grower named. A grower who attends holds their own.
- Nobody carries more proxies than the limit, or passes a proxy on.
- Every member has one vote, and nobody else has any. The votes on a roll add up to the members represented, each counted once.
- No vote is left out while someone whom its grower named is in the hall with room to spare.

### Meetings
- A meeting is planned, then in session, then adjourned, and never goes back. It's only canceled while it's planned.
- The doors open only on the meeting's own day in France. From then on its day, starting time, quorum and carrying limit never change.
- No membership ends while a meeting is in session, so nobody reaches a quorum by shortening the register.
- A meeting adjourns on the hall's roll, with no motion open, and nothing about it changes afterward. Renaming a grower who is on that roll changes none of its pages, and its requests and instructions have the names that the roll does. Only someone who isn't on it, such as a former member whom a request still named, goes by their present name.
- What's already on record keeps its result, its roll and its journal in every later release.

### Motions
- A motion opens only in session and with a quorum, and only one is open at a time. Once it's counted, it stays closed.
- Its roll is the hall's at the moment when it opens, and never changes afterward, even in its names. Nor does its wording, which includes its majority and how it's taken.
- A count never has more votes than the motion's roll.
- A simple majority adopts just when more votes are for than against.
- Two thirds adopts just when the votes for are at least two thirds of all the votes on the frozen roll, so abstentions and votes not cast don't help it. The exception is a motion that was opened before that rule came in. It goes by two thirds of the votes for and against, with at least one for, also if its count is corrected.
- Once a motion is closed, only a secretary corrects its count or one of its votes, and only until the meeting is adjourned. A correction can reverse the result, even after later motions. The journal keeps the earlier count and the new one. For a vote, it also says whose it was, and from what to what, either of which may be "not cast".

### Motions by name
- The count is just the sum of the motion's votes, with at most one for each member represented on its frozen roll. It's never typed.
- A vote is cast only by its holder on that roll, by a secretary, or by its grower's instruction on that very wording. Its holder is its grower if they were there in person, or else its carrier.
- A carried vote never goes against that instruction, and nobody can change or correct an instructed vote.
- Only its grower or a secretary gives, changes or withdraws an instruction, and only until the motion opens. It never changes the queue, or who carries a vote.
- Before the motion closes, a vote's direction is shown only to its grower, its holder and the secretaries. No grower is sent running totals for or against.
- An instruction is shown only to its grower and the secretaries, unless it casts a vote. One that did nothing stays private for good, and is never printed.

### The journal
- The journal is only ever added to, and no grower can fill it.
- An account that's linked to a grower signs with the name that they have on the register at that moment, even for a secretary or a former member. Any other account goes by its own name, and so does an entry from before that rule came in. No entry's name changes afterward.

### The screens
- The last choice that someone presses is saved, or they're told that it wasn't.
- The hall screen never disagrees with the meeting's roll, or with a motion's own page. It's the same whoever opens it, and opening it changes nothing.

## Other rules that people will notice

### The register
- No grower can be given a name that reads like another's, which is one with the same words in the same order. Spaces, dashes, apostrophes of any style, other punctuation and symbols such as + only separate words. Case and invisible marks make no difference, but an accent does. A pair that an earlier release saved stays, and either can be edited without being renamed.
- A new name or estate is refused if it has a line break. One that an earlier release saved can stay.
- A pasted list has a grower on each row, and its cells end at a tab or a semicolon. Blank lines and the spaces around a cell don't count. It's refused whole for one bad row, such as one with something in a third column, which might be private. The refusal gives the line where that row begins.
- A pasted cell that begins with a double quote runs to its closing quote, and loses both. Inside it, two quotes stand for one, a semicolon is text, and each run of line breaks or tabs becomes a space. The list is refused if it's never closed, or if more text follows in that cell. Other quotes are kept.
- The Growers page shows only secretaries who has an account, but that isn't secret: any grower's browser is sent it with the register.
- A grower who is added or restored during a meeting counts toward its quorum at once.
- Ending a membership withdraws that grower's requests and instructions for coming meetings, and restoring it doesn't bring them back. An adjourned meeting keeps its own, even on a motion that never opened. Where others have named them, they're passed over as absent.
- A secretary needn't be a grower, so that role outlasts a membership. Until an admin demotes them, they can even restore their own membership.

### Requests
- A request is for one meeting, and names one to five different members other than its grower, so never a spouse or an employee. It can be filed, changed or withdrawn until the meeting is adjourned.
- A changed request counts as newly filed, and goes to the back of the queue. Saving the same choices again keeps its place.
- Votes are worked out afresh after every change. So a vote moves up when a better choice arrives, and a grower who leaves has their request honored again, in its old place. That can take a carrier from a later request, but an earlier request is never moved to make room for a later one. A carrier can't decline a vote.
- The journal mentions a request only when changing it moves a vote. Once a grower's own changes have moved votes 20 times at one meeting, the secretary has to enter any further request. The grower can still withdraw one.

### Meetings
- The quorum counts members who are present or carried, and is rounded up. The carrying limit doesn't count the carrier's own vote.
- A second call is a new meeting, which the secretary plans with no quorum. Requests don't carry over to it.
- A meeting can't be put on a day that has passed in France. Its doors open at any hour of its day, and on another day the refusal names the meeting's. One whose day was missed can be moved or canceled, and one that's in session carries on past midnight.
- "Open the doors?" states what it will fix. After that, the title and the place can be corrected until adjournment, and an edit that changes anything else is refused whole. A form that was open beforehand then drops those changes, so that saving again keeps just the title and the place.
- Canceling a meeting drops its requests, motions and instructions, and its journal can no longer be read.

### Motions
- Show of hands is the default, and covers every motion from before there were votes by name. Its typed count may be short of the roll.
- A motion that was opened by mistake can't be voided, and a count of nothing shows it as rejected.
- On screen and in print, an opened motion shows the date and the time at which its roll froze, in the reader's time zone. For two thirds, it says how many votes it needs, or else that it goes by the old rule.

### Motions by name
- The holder or a secretary can cast, change or clear a vote until the motion closes, whoever has come or gone, and the latest choice stands. One choice for all of a holder's votes passes over the instructed ones.
- A vote is marked as cast by its holder or as entered by a secretary, by who chose last. A secretary who casts a vote that they hold is its holder, but a correction is always a secretary's.
- While the motion is open, a grower sees how many votes are cast in all. Once it's closed, every member sees how each vote went, who held it and how it was cast, on screen and in print.
- The secretary is told how many votes aren't cast before closing, and those stay not cast. Votes that arrive meanwhile are counted. If clearing has left more uncast than the secretary was told, the closing is refused, and can be tried again. A vote that arrives after the closing is refused, even a secretary's.
- An instruction is refused unless the wording on its sender's screen is the motion's wording now. It's cast as the motion opens if its grower's vote is carried on the frozen roll. If they're in person or unrepresented, it does nothing.
- Changing a motion's wording or removing it drops its instructions. The secretary is first told how many, and has to confirm again if that number changes. The journal records it, without names, even before the doors open.
- The journal has the motion's opening and its count. Casting a vote or giving an instruction adds nothing.

### The screens
- A press for a vote, an instruction or the door shows at once, paler until it's saved, and presses are saved in order. If one is refused, or the server is out of reach for 30 seconds, it goes back, and the page says which choice wasn't saved. If only the replies are lost, it says that it can't tell.
- A form, such as a request or a correction, can't be changed while it's being sent.
- The hall screen always has the meeting's title. Before the doors open it adds just the day and the time, and says that they aren't open. From then on it has the members represented, in person and by proxy, and the quorum. After adjournment it says so, and keeps the last figures.
- Below that it has the motion that opened last, even if an earlier one is corrected or the server's clock is set back. It gives the title, the majority, the votes on the frozen roll, what two thirds needs, and whether the motion is being voted on, adopted or rejected. The old two thirds needs no fixed number, so the screen gives that rule instead.
- Its four figures and their bar appear once a motion is counted or closed. Until then a show of hands has none, and a motion by name has two, cast and not cast, even for a secretary.
- It follows changes by itself, and has no control but a link back. At 1280 by 720 nothing scrolls or is cut off, and the figures are at least 72 pixels. A long title is set smaller. On a phone nothing scrolls sideways.
- The screens are in English.
