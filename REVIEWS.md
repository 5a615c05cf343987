# Reviews

## 9 January 2027, at 7b576b0

### Bug: "Home" in the menu does nothing
- **Input:** Sign in as anyone. Open any screen but the home screen, such as Building or a request, and click "Home" in the menu.
- **Right answer:** The home screen opens. That's where people find what's waiting for their answer, and where a manager finds what's ready to issue. NOTES.md counts on it for those who aren't mailed.
- **What it did:** The screen and its address stay as they were, with no message, and the page throws an uncaught error. The link has no address. I saw this with the built program in Chromium, as a resident at a desktop's width, and as an admin at a phone's width on seven screens. The menu's other links work, and so does the "Adjoining" logo, which leads home.
- **In a scene:** `alder_court().bo.open_tab("/building").click("Home")` panics with "this link has data that doesn't fit in its address, such as an empty part of its path".

### For the owner to decide
I saw each of these happen in Alder Court. README.md or NOTES.md allows or admits all but the last two, but each could hurt someone.
1. **A manager can issue over a refusal, and the refuser never hears.** Cy refuses Ann's piano. Meg moves 2A to floor 9, issues, and moves it back. Cy gets no mail, and is told "There's no such request". If she moves Cy out and back in instead, he's mailed about the move, and still can't open the request.
2. **A manager can answer in a refuser's place.** Meg moves Cy out, moves herself in, agrees, and moves Cy back. He isn't mailed about her answer, and can't change it. Or she adds a second "Cy Tanaka" to 2A before he refuses, and disables him while it agrees and she issues. The conversation then has both answers under his name, and he's mailed nothing about either step, even once he's enabled.
3. **A house rule can be loosened with no trace.** Meg empties the piano rule's directions, and nobody is mailed. Ann asks only those above and gets her permission, which Cy next door can't see.
4. **A permission comes back over a neighbor who was never asked.** Cy has one, and moves out. Gil moves in below, and Cy moves back. It's in force again, nobody is mailed, and Gil can't see it.
5. **"Asked before" hides a refusal from a neighbor who wasn't asked that time.** Bo refuses "Oak" and Meg declines it. Ann asks again, for those above. Meg sees the earlier request, and Flo doesn't. This is NOTES.md's open question.
6. **Changing the time zone revives a trial.** One that ended on 1 March in UTC is "Permitted until Mar 1" again an hour later, once the zone is Chicago's.
7. **The daily limit holds someone to an agreement with no end.** Cy agrees and writes 99 messages. He can then refuse, but can't change to a trial until the next day.
8. **A move can make a request ready to issue, and no manager is mailed.** The one neighbor who hasn't answered is moved out, and it only shows on the screens.
9. **Inviting a manager again from People demotes them.** The admin invites Max as a manager. To send a new link, they type his name and address again and leave the role at its default. Max is now a resident, with no warning.
10. **Picking another topic gets round a house rule.** The piano rule requires all around. Ann asks those above for "A piano" under "Something else", and Flo agrees. It's ready to issue, and its "Asked before" leaves out the piano that Cy refused. Only a manager who reads the title would notice.

### Tried, with nothing wrong
- **Answers and decisions:** every change between agreeing, refusing and two trial dates, on open screens and under a manager's Issue dialog. Trials that end today, in 9999 and later, and midnight with the screen open.
- **Forms:** following an "Asked before" link with an answer half typed, and going back. Drafts through a reload, a sign-out, another account and "Ask again". Two managers changing one rule or one apartment. Double clicks, slow calls and lost replies. 84 runs of up to 80 random steps, in a copy whose Home link had been given an address.
- **The built server:** a visitor, an outsider with a neighbor's ballot, issuing twice while a neighbor refuses, and a restart after a kill. A relay that defers or rejects one reader holds up nobody else's mail, and a deferred mail still arrives after a restart.
- **Odd text and size:** markup, right-to-left text, emoji and line breaks in titles, and odd email addresses. A phone's width, and the printed permit. The Building and People screens with 8,400 apartments. With 8,000 requests of the greatest length, the server sends the list and the home screen in under a second each. I didn't reach the size at which README.md says that it stops.

## 9 January 2027, a second review, at 21ff8b5
This one looked where the first didn't. "Home" in the menu still does nothing.

### Bug 1: A manager isn't stopped when answers change, unless the overall status does too
- **Input:** In Alder Court, Ann asks all around about a piano. Meg opens it at "0 of 3 answered", clicks "Decline the request", and types "Nobody has answered". While that dialog is open, Bo and Cy agree. Meg clicks "Decline".
- **Right answer:** The press is refused once. NOTES.md says that if "the answers have changed under a manager's eyes, the press is refused once and they're shown what's new". It matters because a decision is final, and asking again needs new answers from everyone.
- **What it did:** The first press declined the request, and the dialog gave no sign of the answers. I saw this with the built program in Chromium, and in a scene.
- **Two more inputs,** which also went through at the first press:
  - Meg is declining because Cy refused. Meanwhile Bo refuses, and Cy agrees.
  - Meg is issuing on Cy's trial to 1 February and Bo's agreement. Meanwhile Bo changes to a trial to 1 March, with the note "Only before 8 pm". The end date is right, but she has had no prompt to make that a condition.
- **For comparison:** She is stopped if the new answer makes the request ready to issue.

### Bug 2: With README.md's command, an invitation's link opens a blank page
- **Input:** In a fresh clone, run README.md's first command, which ends in `stet run --watch`. Sign in at http://127.0.0.1:8081, invite someone, and open the link that's printed, `http://127.0.0.1:8080/reset#…`.
- **Right answer:** "Choose a password" opens. README.md gives that link as the way to bring in the residents and the real manager.
- **What it did:** The page is blank, with no message, and stays so after 20 seconds and a reload. I saw this in Chromium, in three fresh clones.
- **For comparison:** The link works once 8080 is changed to 8081 by hand. It also works under `stet run` without `--watch`, and with the built program.

### For the owner to decide
I saw each of these with the built program. They go on from the first review's list.

11. **A complaint never reaches a manager.** Once Ann's dog is permitted, Bo writes "Meg, please revoke" in its conversation. Ann, Al and Bea are mailed. Meg isn't, and neither her home screen nor her list changes. NOTES.md leaves managers out of that mail, but an empty conversation says that a question "goes to everyone concerned".
12. **Disabling someone who has left keeps their say.** Cy agrees to Ann's drums and leaves. Meg disables him without moving him out, and invites Gil to 2A. Gil can read Cy's own requests, and can't change the answer, so Meg can issue on the word of someone who has gone. NOTES.md allows this, and the apartment's panel doesn't show that Cy is disabled.
13. **After a renumbering, a permit names someone else's door.** Ann has a permission for 2B. Meg renames her apartment 2C, and Cy's 2B. Ann's permit still says "Permission for 2B", and when it's revoked the mail says "2B's permission has been revoked". NOTES.md keeps a decision's record as it was, but nothing says that the name is an old one.
14. **A manager who lives here can permit themselves, and no neighbor hears.** Meg lives in 3C on the top floor, asks those above about a piano, and issues it herself. Flo next door can't see it. A house rule would stop that, but Meg sets those too.
15. **Past the size that README.md warns of, the home screen is lost.** It and the list are still sent with 10,000 requests of the greatest length. With 12,000, both are refused to the manager and to the neighbor who was asked, and the home screen says "Something went wrong". People still opens, but nothing deletes a request. The daily limit would let one resident get there in 120 days.

### Tried, with nothing wrong
- **Accounts:** joining with a wrong code, a short password, a reload halfway, and an address that's taken or invited. Links that are used, withdrawn or expired, and inviting again. Changing a password with a second browser open, and a session that runs out under a half-typed refusal. Two admins demoting each other at once, 40 times. A manager acting on an invited admin. Restarting with a resident's address as ADMIN_EMAIL.
- **Open screens:** being promoted, demoted, disabled, moved out and moved back while looking. Back after a sign-out, two accounts in one browser, nine tabs at once, and a restart under an open list.
- **Forms:** the edges of floor, position and width, basements, and the pickers with text that's typed but not picked. All 598 time zones. A trial's date through Back and a reload, drafts in two tabs, and text left in one dialog when another opens.
- **Reading:** sorting and searching the requests by date, dark mode, five languages and time zones on a permit, and an apartment 12 positions wide. 1,000 requests and 1,000 messages keep their order, and Chromium draws each screen of them within about a second. A house rule's change reaches 5,000 requests of the greatest length in 0.6 s.
- **Running it:** a data file that's cut short or has a bit changed is refused at the start, and a data folder behind a link opens. A release checks HOSTS and the origin behind a proxy, and keeps to DATA_THERE. Links are right with a SITE_URL that ends in a slash, and a request is still saved with no SMTP.

I couldn't try `stet deploy docker` or out/backup, or the verifying in `stet release --verify`, since they need tools that this copy of Stet lacks.
