# Reviews

## 9 January 2027, at 7b576b0

### Bug: "Home" in the menu does nothing
- **Input:** Sign in as anyone. Open any screen but the home screen, such as Building or a request, and click "Home" in the menu.
- **Right answer:** The home screen opens. That's where people find what's waiting for their answer, and where a manager finds what's ready to issue. NOTES.md counts on it for those who aren't mailed.
- **What it did:** The screen and its address stay as they were, with no message, and the page throws an uncaught error. The link has no address. I saw this with the built program in Chromium, as a resident at a desktop's width, and as an admin at a phone's width on seven screens. The menu's other links work, and so does the "Adjoining" logo, which leads home.
- **In a scene:** `alder_court().bo.open_tab("/building").click("Home")` panics with "this link has data that doesn't fit in its address, such as an empty part of its path".

### For the owner to decide
I saw each of these happen in Alder Court. README.md or NOTES.md allows or admits all but the last two, but each could hurt someone.
1. **A manager can issue over a refusal, and the refuser never hears.** Cy refuses Ann's piano. Meg moves 2A to floor 9, issues, and moves it back. Cy gets no mail, and is told "There's no such request". If she moves Cy out and back in instead, he's mailed about the move, and still can't open the request.
2. **A manager can answer in a refuser's place.** Meg moves Cy out, moves herself in, agrees, and moves Cy back. He isn't mailed about her answer, and can't change it. Or she adds a second "Cy Tanaka" to 2A before he refuses, and disables him while it agrees and she issues. The conversation then has both answers under his name, and he's mailed nothing about either step, even once he's enabled.
3. **A house rule can be loosened with no trace.** Meg empties the piano rule's directions, and nobody is mailed. Ann asks only those above and gets her permission, which Cy next door can't see.
4. **A permission comes back over a neighbor who was never asked.** Cy has one, and moves out. Gil moves in below, and Cy moves back. It's in force again, nobody is mailed, and Gil can't see it.
5. **"Asked before" hides a refusal from a neighbor who wasn't asked that time.** Bo refuses "Oak" and Meg declines it. Ann asks again, for those above. Meg sees the earlier request, and Flo doesn't. This is NOTES.md's open question.
6. **Changing the time zone revives a trial.** One that ended on 1 March in UTC is "Permitted until Mar 1" again an hour later, once the zone is Chicago's.
7. **The daily limit holds someone to an agreement with no end.** Cy agrees and writes 99 messages. He can then refuse, but can't change to a trial until the next day.
8. **A move can make a request ready to issue, and no manager is mailed.** The one neighbor who hasn't answered is moved out, and it only shows on the screens.
9. **Inviting a manager again from People demotes them.** The admin invites Max as a manager. To send a new link, they type his name and address again and leave the role at its default. Max is now a resident, with no warning.
10. **Picking another topic gets round a house rule.** The piano rule requires all around. Ann asks those above for "A piano" under "Something else", and Flo agrees. It's ready to issue, and its "Asked before" leaves out the piano that Cy refused. Only a manager who reads the title would notice.

### Tried, with nothing wrong
- **Answers and decisions:** every change between agreeing, refusing and two trial dates, on open screens and under a manager's Issue dialog. Trials that end today, in 9999 and later, and midnight with the screen open.
- **Forms:** following an "Asked before" link with an answer half typed, and going back. Drafts through a reload, a sign-out, another account and "Ask again". Two managers changing one rule or one apartment. Double clicks, slow calls and lost replies. 84 runs of up to 80 random steps, in a copy whose Home link had been given an address.
- **The built server:** a visitor, an outsider with a neighbor's ballot, issuing twice while a neighbor refuses, and a restart after a kill. A relay that defers or rejects one reader holds up nobody else's mail, and a deferred mail still arrives after a restart.
- **Odd text and size:** markup, right-to-left text, emoji and line breaks in titles, and odd email addresses. A phone's width, and the printed permit. The Building and People screens with 8,400 apartments. With 8,000 requests of the greatest length, the server sends the list and the home screen in under a second each. I didn't reach the size at which README.md says that it stops.
