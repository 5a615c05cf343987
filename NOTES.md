# Notes

## Rules that always hold

### Who may do what
- **A visitor** can only sign in, create an account or reset their password.
- **Someone with an account but no apartment** sees nothing of the building until a manager moves them in.
- **A resident** sees the floor plan, the names on the doors and the house rules. Only someone who lives in an apartment asks or answers for it. "Resident" and "occupied" in every rule mean what a manager has recorded.
- **A manager** sees all that too, and is a resident as well if they live in the building. Only a manager changes the floor plan, who lives where or a house rule, adds a direction, issues, declines or revokes, or sees email addresses and who is disabled.
- **An admin** is a manager who also gives out roles.
- A request, its answers and its conversation are seen by just the household that asked, the neighbors who have a say, and the managers.
- Someone who isn't a manager asks, answers or writes at most 100 times a day in all, in the building's time zone. That never keeps them from withdrawing, or from refusing if their apartment hasn't already, and neither counts.

### The floor plan
- No two apartments take up the same space or have the same name, and nobody lives in two.
- An apartment isn't removed while someone lives in it, and a manager can't move themselves into it then.
- Nobody is moved or invited into an apartment whose only residents are disabled.
- Below, above and beside reach only the apartments that share a floor, a ceiling or a wall. "All around" is those three together, and leaves out apartments that touch only at a corner.

### Households
- A request, a permission and an answer each belong to a household: the people who lived in the apartment at the time. Each counts for as long as one of them still lives there, and counts again if one of them is moved back in, however much later.
- Someone who moves in with a household sees what it sees while one of it stays, and can write in those conversations. They can't withdraw its request or change its answer, even a trial whose date has passed. A household that replaces it sees none of its requests.
- If an apartment hasn't answered, or nobody is left from when it did, any of its residents may answer.
- Someone who moves in next door gets a say in open requests. A new household there neither sees nor has a say in one that has closed, even a permission that comes back with its household.
- A request or a permission has lapsed while none of its household lives there. Of the neighbors, only the apartments that had answered still see it, whatever directions it gains. It isn't answered or decided, except that a permission can be revoked.

### House rules and directions
- Each of the six topics has one house rule: a wording of up to 2,000 characters, and the directions that must be asked. Either may be empty, and at first both are.
- A request is asked in one, two or all three directions, which include all that its rule requires.
- A request and its permit show the rule's wording as it was when the request was asked. One from before there were house rules has none.
- When a house rule gains a direction, so does every undecided request on that topic that lacks it, even a lapsed one. Otherwise directions are added to one open request at a time, with a reason, and that's refused if it adds nothing.
- An added direction counts just like one that the resident picked, and the answers already given stand.
- A request is never reworded or deleted, and never loses a direction. Once it's decided, it never gains one.

### Answers and decisions
- Only the apartments in the affected directions answer, each with one answer, and only while the request is open.
- No permission is issued unless every occupied apartment in the affected directions, which include all that its house rule then requires, has agreed or allowed a trial whose date hasn't passed. Silence isn't agreement. If nobody lives there, nobody has to agree.
- No request is issued or declined while it has an answer newer than those that the manager was shown.
- A request is withdrawn only by one of its household who still lives there.
- A permission ends on the earliest trial date, and has no end if there's no trial. It's in force through that day, in the building's time zone as it's set now, unless it's revoked or has lapsed.
- A decision is final, except that a permission can be revoked until its last day is over.
- A decision records the apartments in the affected directions, with their residents and answers, exactly as they were at that moment. A person's name stays there even if their invitation is withdrawn.

### Conversations
- A conversation tells of just the answers, decisions and added directions that really happened, each in the name of the account that made it.
- Each addition is one entry. It names the new directions, and gives the reason or says that the house rule changed.
- Nothing in a conversation is changed or removed, and no account writes as another.

### Asked before
- Each line is a real request that the same apartment asked earlier on the same topic, with the status that its own screen gives at that moment.
- Only the requests that the reader may see are listed or counted, so the list gives no sign of any other.

### Mail
- When an apartment's answer is given or changed, its other residents are mailed.
- When someone is moved or invited into an apartment, or taken out of it, everyone who lived there just before and has accepted their invitation is mailed, including the person taken out. Withdrawing an invitation counts as taking out. The headline names the apartment, and says whether someone came or left.
- When an open request gains a direction, its household is mailed, and the newly reached neighbors are mailed that they're asked. The earlier neighbors aren't, and for a lapsed request nobody is.
- Every manager, admins included, is mailed once about each message, whatever the request's status, and even if they're also a neighbor or of the household. An answer's or a decision's note isn't a message.
- A mail about a request or a move has only a headline and a link. Nobody is mailed about what they did themselves, or about a call that's refused or moves nobody. A mail to an account that's disabled when it's due is dropped for good.

## Other rules that a user would notice

### The building
- Floors run from -9 to 200, with 0 as the ground floor. Each is one row of up to 40 positions, so nobody is "across the hall".
- An apartment can be several positions wide, and so can have several neighbors above or below. An empty position, such as a stairwell, keeps apartments apart.
- An apartment is occupied as soon as someone is assigned to it, even if they haven't accepted their invitation or their account is disabled.
- Inviting someone again, before they've accepted, sends a new link. From an apartment's panel that leaves their role as it is.
- A manager who disables someone with an apartment is told that they still live there, and that their answers count until they're moved out. The apartment's panel marks a disabled resident. If all are disabled, the refusal to move anyone in names them, and says to move them out or enable them first.

### Asking
- The form shows the topic's house rule, whose directions are ticked and can't be unticked. If the rule has none, the form suggests some, until the resident ticks or unticks one.
- An open form follows changes to the rule. If it's sent before it has caught up, and lacks a direction, it's refused with the reason, and what was typed is kept.
- A request that isn't sent yet stays on the device for that account, even through a sign-out, until it's sent or discarded.
- To go on after a trial, a resident asks again, and every neighbor answers afresh. That form starts with all of the earlier request's directions, and the rule's.

### Answering and deciding
- A refusal doesn't close a request. The neighbor can still change their mind.
- A trial can't be set to end before today. If its date passes while the request is open, that apartment has to answer again.
- Someone who can't change their apartment's answer is told why, and their home screen doesn't ask them to.
- If nobody lives in the affected directions, the manager is told that nobody was asked, and may issue or decline.
- Declining and revoking need a reason, which everyone concerned can read.
- If a housemate has just changed the apartment's answer, or another manager has just changed a house rule, the press is refused once and they're shown what's new. So is any decision, if the request's status or whom it asks has changed under the decider's eyes.
- Issue or Decline is also refused once if the request has been answered since the dialog opened, even with the same choice again. The dialog then lists every answer since it opened, with its note, and keeps what was typed. The next press goes through, unless there's another new answer.

### What the screens show
- A request's screen and its permit name all of its directions.
- A lapsed request's diagram has the names of the household that asked. A permission that's revoked, or whose last day is over, is shown as that, whoever lives there.
- "Asked before" is on a request's screen whatever its own status or the earlier ones'. Earlier means asked before it, even on the same day. It makes no difference who asked, whether "Ask again" was used, or whether the apartment has been renamed. One that's removed and added again is another apartment.
- Each line there has the title as a link, the date it was asked, and its directions and status today. The newest five are shown, newest first, and a last line counts any others, as in "and 2 more". With nothing to list there's no heading. The list fits on a phone, and isn't on the printed permit.
- A manager's home screen lists the trials that end within 14 days.

### Other mail
- Neighbors are mailed when they're asked, and managers when a new request or an answer makes a permission ready to issue. The household is mailed about every answer, and both it and the neighbors about messages and decisions.
- If a move or a change to the floor plan makes a permission ready, or brings in another neighbor, that only shows on their home screens.
- A mail about a move links to the building's screen, or to the home screen if its reader has no apartment by then.
