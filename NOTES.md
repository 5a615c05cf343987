# Notes

## Rules that always hold

### Who may do what
- **A visitor** can only sign in or create an account.
- **Someone with an account but no apartment** sees nothing of the building until a manager moves them in.
- **A resident** sees the floor plan, the names on the doors and the house rules. They ask for exceptions for their own apartment, and answer for it.
- **A manager** lays out the building, moves people in and out, sets the house rules, sees every request, adds directions, and issues, declines and revokes permissions. Only managers see email addresses, or who is disabled. A manager who lives in the building is a resident too.
- **An admin** is a manager who also gives out roles.

### The floor plan
- Only a manager changes the floor plan, or who lives where, and they're trusted with both. "Resident" and "occupied" in every rule mean what a manager has recorded. README.md says what that lets one do alone.
- No two apartments take up the same space or have the same name.
- Nobody lives in two apartments.
- An apartment isn't removed while someone lives in it.
- Nobody is moved or invited into an apartment whose only residents are disabled. The refusal names them, and says to move them out or enable them first.
- Disabling an account moves nobody, and drops no answer.
- A manager can't move themselves into an apartment while it's occupied. They can empty it first.
- Below, above and beside reach only the apartments that share a floor, a ceiling or a wall. "All around" is those three together, and leaves out apartments that touch only at a corner. A floor is one row, so nobody is "across the hall".

### Households
- A request, a permission and an answer each belong to a household: the people who lived in the apartment at the time. Each counts for as long as one of them still lives there, and counts again if one of them is moved back in, however much later.
- Someone who moves in with a household sees what it sees while one of it stays.
- Someone who didn't live in an apartment when its present answer was given can't change that answer while anyone who did still lives there, even if it's a trial whose date has passed. They still see the request, and can write in its conversation. Their screen says why they can't answer, and their home screen doesn't ask them to.
- If an apartment hasn't answered, or nobody from that time is left, any of its residents may answer.
- Someone who moves in next door gets a say in open requests, but not in a permission that's already issued, even one that comes back with its household.

### House rules
- Each of the six topics has one house rule: a wording of up to 2,000 characters, and the directions that must be asked. Either may be empty, and at first both are.
- Only a manager changes a house rule. Residents and managers can read them, and nobody else can.
- A request is asked in one, two or all three directions, which include all that its rule requires at that moment.
- A request and its permit show the rule's wording as it was when the request was asked. One from before there were house rules has none.

### Adding a direction
- A request never loses a direction, so nobody's refusal is dropped by changing a rule. Once it's decided, it never gains one.
- When a house rule gains a direction, so does every undecided request on that topic that lacks it, even a lapsed one.
- Otherwise only a manager adds directions, to one open request and with a reason. That's refused if it adds nothing.
- An added direction counts just like one that the resident picked, and the answers already given stand.
- Each addition is one entry in the conversation, in the manager's name. It says which directions were added, and gives the reason or says that the house rule changed. The conversation tells of just the additions that happened.
- Nobody new sees a request while it's lapsed, whatever directions it gains. Of the neighbors, only an apartment that has answered it can.

### Requests and answers
- Only someone who lives in an apartment asks for it, and only that household withdraws the request: someone who lived there when it was asked, and still does.
- A request is never reworded or deleted, so neighbors agree to just what they read.
- Each apartment has one answer to a request, and only its own residents can give or change it. A manager can't, unless they're recorded as living there.
- Only the apartments in the affected directions answer, and only while the request is open. Once a permission is issued, its answers are final.
- A request that was never issued isn't answered or decided while none of its household lives there.
- A request, its answers and its conversation are seen only by the household that asked, the neighbors who have a say, and the managers. A household that replaces the one that asked doesn't see it, and nor does one that moves in next door after it has closed or lapsed.
- Each answer and decision is added to the request's conversation, in the name of the account that made it.
- Every answer and decision in a conversation really happened.
- Nothing in a request's conversation is changed or removed, and no account writes as another. Two accounts can have the same name.
- Someone who isn't a manager asks, answers or writes at most 100 times a day in all, in the building's time zone. That never keeps them from withdrawing, or from refusing if their apartment hasn't already, and neither counts.

### Asked before
- Each line under "Asked before" is a real request that the same apartment asked earlier on the same topic.
- A line's status is the one that the request's own screen gives at that moment.
- Only the requests that the reader may see are listed or counted, so the list gives no sign of any other.

### Permissions
- Only a manager issues, declines or revokes.
- No permission is issued unless every occupied apartment in the affected directions has agreed or allowed a trial. Silence isn't agreement.
- No permission is issued unless every occupied apartment in the directions that its house rule then requires has agreed or allowed a trial.
- If nobody lives in those directions, nobody has to agree. The manager is told that nobody was asked, and may issue or decline.
- A permission ends on the earliest trial date that any of them set. If none set one, it has no end date.
- A permission is in force through its last day, unless it's revoked or its household has all moved out.
- That day ends in the building's time zone, as it's set now. So changing the zone moves the end of every trial, and can bring back a permission that ended less than about a day ago.
- No permission is issued on a trial whose date has passed.
- No request is issued or declined while it has an answer newer than those that the manager was shown.
- A decision is final, except that a permission can be revoked.
- A manager can revoke a permission until its last day is over, even while it's lapsed. It's then shown as revoked, whoever lives there. If nobody revokes it, it comes back with its household.
- A decision records the apartments in the affected directions, with their residents and answers, exactly as they were at that moment. A person's name stays there even if their invitation is withdrawn.

### Mail
- While someone's account is active, they're mailed whenever someone else answers for their apartment or changes who lives in it.
- When an apartment's answer is given or changed, its other residents are mailed.
- When someone is moved or invited into an apartment, or taken out of it, everyone who lived there just before is mailed, including the person taken out. Withdrawing an invitation counts as taking out. The headline names the apartment, and says whether someone came or left.
- When an open request gains a direction, its household is mailed, and the newly reached neighbors are mailed that they're asked. The earlier neighbors aren't, and for a lapsed request nobody is.
- Every manager whose account is active, admins included, is mailed once about each message that someone else writes, whatever the request's status. That's so even if they're also a neighbor or of the household. An answer's or a decision's note isn't a message.
- Mail about moves skips anyone who hasn't accepted their invitation.
- A mail about a request or a move has only a headline and a link, and nobody is mailed about what they did themselves. A call that's refused, or moves nobody, mails nobody.

## Other rules that a user would notice
- An apartment can be several positions wide, and so can have several neighbors above or below. An empty position, such as a stairwell, keeps apartments apart.
- Floors run from -9 to 200, with 0 as the ground floor, and each has up to 40 positions.
- Inviting someone again, before they've accepted, sends a new link. From an apartment's panel that leaves their role as it is.
- An apartment is occupied as soon as someone is assigned to it, even if they haven't accepted their invitation or their account is disabled.
- A manager who disables someone with an apartment is told that they still live there, and that their answers count until they're moved out. The apartment's panel marks a disabled resident.
- The form shows the topic's house rule, whose directions are ticked and can't be unticked. If the rule has none, the form suggests some, until the resident ticks or unticks one. Asking again starts with all of the earlier request's directions, and the rule's.
- An open form follows changes to the rule. If it's sent before it has caught up, and lacks a direction, it's refused with the reason, and what was typed is kept.
- Directions that a manager adds by hand may include some that the request already has. The entry names only the new ones.
- A request's screen and its permit name all of its directions.
- A request's screen lists the apartment's earlier requests on its topic under "Asked before", whatever its own status or theirs. Earlier means asked before it, even on the same day. It makes no difference who asked, whether "Ask again" was used, or whether the apartment has been renamed. One that's removed and added again is another apartment.
- Each line has the title as a link, the date it was asked, and its directions and status today. The newest five are shown, newest first, and a last line counts any others, as in "and 2 more". With nothing to list there's no heading. The list fits on a phone, and isn't on the printed permit.
- A request that isn't sent yet stays on the device for that account, even through a sign-out, until it's sent or discarded.
- A refusal doesn't close a request. The neighbor can still change their mind.
- A trial can't be set to end before today. If its date passes while the request is open, that apartment has to answer again.
- To go on after a trial, a resident asks again, and every neighbor answers afresh.
- If a housemate has just changed the apartment's answer, or another manager has just changed a house rule, the press is refused once and they're shown what's new. So is any decision, if the request's status or whom it asks has changed under the decider's eyes.
- Issue or Decline is also refused once if the request has been answered since the dialog opened, even with the same choice again. The dialog then lists every answer since it opened, with its note, and keeps what was typed. The next press goes through, unless there's another new answer. A plain message doesn't stop anyone.
- Declining and revoking need a reason, which everyone concerned can read.
- Neighbors are mailed when they're asked, and managers when a new request or an answer makes a permission ready to issue. If a move or a change to the floor plan does that, or brings in another neighbor, it only shows on their home screens. The household is mailed about every answer, and both it and the neighbors about messages and decisions. Someone who moves in later isn't mailed, and finds what's waiting on their home screen.
- A mail about a move links to the building's screen, or to the home screen if its reader has no apartment by then.
- A mail to an account that's disabled when it's due to be sent is dropped, and doesn't come when the account is enabled again.
- A manager's home screen lists the trials that end within 14 days.
- A request whose household has all moved out is shown as lapsed, with their names on its diagram. Of the neighbors, only those who had answered still see it. A permission whose last day is over is shown as ended, whoever lives there.
