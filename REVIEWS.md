# Reviews

## 2027-01-08, of a0984f2

Mia is the child, and Ann and Bo are parents.

**What I tried.** On the built server: strangers, another family's child, a child's account trying to become an adult's, a replayed answer, two adults recording at once, odd names and dates, 11,589 answers about one activity, and a kill and restart. In scenes: lost and late calls as the child moves between screens, a reload during a save, removing and renaming, random presses, old favorites and due questions in three zones from UTC−11 to UTC+14, and pictures of the child's and the family's screens on small phones with long names. I didn't try photos, the voice or a password reset.

### Bugs

**1. Mia is told "That saved." after a No more that didn't save.**
- Input: Mia opens a question about Park and presses Again. It's saved, but the connection drops before the reply comes, and she presses Home. A minute later the connection is back, and her screen says "That saved." The next day, with the page still open, she opens Park and presses No more during another outage. A minute later the connection is back, and she presses Home.
- As a scene: `set_network(:lost_reply(1))`, Again, `set_network(:offline)`, Home, 1m, `:ok`, 24h, Park's picture, `:offline`, No more, 1m, `:ok`, 1m, Home.
- Right answer: she's told only that No more didn't save. NOTES.md says that the child "is told what became of their last press … and no other".
- What it did: yesterday's "That saved." was still there. As the connection came back it took the place of "No connection.", while the footer said "That didn't save. Press “No more”." On her first screen it was then the only message, and Park was still under My favorites. So she, or an adult beside her, has reason to think that her refusal was heard. Seen in Chromium too.
- The opposite happens as well. She presses Again with no connection, goes Home, and a minute later comes back online and presses No more, which is saved. Two minutes on, "An earlier press didn't save." is still beside "You said: No more".

**2. A parent can turn a skipped question back into a waiting one.** This one is minor, since it takes several steps.
- Input: Mia skips today's Zoo. Ann removes the occasion, renames Zoo to "The zoo", and records it afresh. It's still skipped, as it should be. Ann then removes the occasion and the activity, adds "The zoo" again, and records it for today.
- Right answer: it's still skipped. Rule 15 says that no adult can make it wait again, and NOTES.md says that this holds "even if the activity has been renamed, or removed and added under the same name".
- What it did: Mia's screen said "1 question", about The zoo, and in the diary it was waiting.

### For the owner to decide

I saw each of these. NOTES.md or README.md allows them, but they could hurt someone.

1. **An It hurt can be lost with nobody told.** With no connection, Mia presses It hurt, and 20 seconds later Too loud. The connection is back 15 seconds after that. She sees "You said: Too loud", and is never told that anything failed. It hurt isn't in the history, and no parent is warned. Online, the same presses warn them. Should It hurt and Scary be an exception to telling her of just the last press?
2. **A second It hurt within the hour warns nobody.** Mia opens Swimming and says No more and It hurt, and Ann marks the warning as seen. Fifty minutes later Mia opens it and says the same. She sees "You said: It hurt", but it counts as the same answer and reason, so nothing is saved and there's no warning.
3. **A parent of two isn't shown a warning on arriving.** The app opens at "Your families", which gives no sign that one child has said It hurt.
4. **Old favorites can suggest something that hurt.** Horse got Again twice, then No more twice and Not sure once, each of those three with It hurt. Two weeks later it's an old favorite, with "“Again” on 2 occasions". Its tile shows Not sure and It hurt, but nothing of the two No mores.
5. **An It hurt can drop out of Why.** Mia says No more and It hurt, unasked. Two hours later she says No more again, with no reason. Why is then empty.
6. **A curly apostrophe makes a new activity.** "Gran's house" and "Gran’s house" were both accepted, and phones differ in which they type. One was then under No more and the other among the favorites.
7. **Borrowing the child's account leaves no lasting trace.** Bo moves it to his own phone, presses Again, and sets Mia's tablet up again. People says only "Set up by Bo" and the date, and the history has the answer as Mia's. Moving the account was settled as being in view of all the adults, but they only see the current device.
8. **Parents aren't told that the child's device has been signed out.** After "For grown-ups" and "Sign out", People still says "Set up by Ann", though Mia can't answer.

## 2027-01-08, of 6ade9ba

The code is as it was for the review above, so this one looks elsewhere, and doesn't repeat its findings.

**What I tried.** Mostly on the built server, with Chromium.
- Photos: 48 megapixels, very busy, one pixel high, empty, cut short, SVG and HTML, leaving during an upload, an outage, a stranger's upload, 1,050 replacements, and a kill and restart.
- The voice, by the words that it's given, since I couldn't listen.
- Password resets: one link used twice at once, after a restart, after a change of password, and on the child's device.
- The child's presses: the browser's Back, quick changes of mind, a held key, and a device that's unused for 390 days.
- The adults' forms: two parents editing at once, the child answering as a note is typed, midnight, and their screens on a phone with 60 activities.
- Running it: STARTERS, plain HTTP by a local name, and an upgrade from 5e0b8c8 with the child's question left open.

I couldn't try `out/backup`, since this copy of Stet lacks a tool that `stet deploy docker` needs.

### Bugs

**1. Back asks Mia about a day that her No more has closed, and her answer then undoes the No more.**
- Input: Zoo is recorded for yesterday. Mia skips it, opens it from "Questions I skipped", and presses Home. Ann records today's Zoo, and Mia presses Start, No more and Done. She then presses the browser's or the tablet's Back twice.
- Right answer: she isn't asked about yesterday. NOTES.md says that "the child isn't asked about a day that an answer has closed". Its one exception is a question that's already on their screen, and she had left this one before she said No more.
- What it did: it showed "Yesterday", "Zoo", the three buttons and Skip, just like a waiting question. She pressed Again, and Zoo moved from "I said no more" to the favorites, although her answer about the latest visit was No more.
- Back also asks a question that she has just answered. After No more, It hurt and Home, one Back shows it with nothing chosen, and with Skip.

**2. An occasion that's recorded for "Today" can be saved for yesterday.**
- Input: Ann opens the diary at 23:59:45. At 00:00:15 she presses "Record an occasion", leaves When at "Today", and saves.
- It needn't be midnight, if the device has slept with the page open. To stand in for that, I moved the page's clock on by 20 hours, told it that it was visible again, and recorded Zoo five seconds later.
- Right answer: it's saved for the device's date, which is what "Today" means.
- What it did: both times it was saved for the day before, with no warning. The diary called it "Today" for up to a minute, and then "Yesterday". So Mia is asked about the wrong day, and once she has answered, the occasion can't be removed.

**3. Back and one tap can sign Mia's device out.**
- Input: Ann is signed in on the tablet. She opens "Your families", enters the device's code there, and follows the steps to "Finish, and hand it to Mia". Mia presses Back, and then "Sign out".
- Right answer: it takes more than a tap. "For grown-ups" has someone type "sign out", because Mia can't sign back in, and src/child.tests has that as a rule.
- What it did: Back showed her "Your families", and its "Sign out" worked at once. She can't answer until a parent makes a new code, and the parents aren't told (8 in the list above).

The rest are minor.

**4. A reason's photo stays broken after a short outage.**
- Input: the family's own reason Dogs has a photo. Mia answers, the connection drops, and she presses "Say why". Two seconds later it's back.
- Right answer: the button has a picture, at least once she's online, since she may not read.
- What it did: 15 seconds later it still had the browser's broken-image icon, and no message. She had seen that photo on the same device just before.

**5. A long name pushes Mia's answers off the Misreadings screen.**
- Input: "Abenteuerspielplatz/Kindergeburtstag" is misread twice, and Ann opens Misreadings on a phone of 390 by 700.
- Right answer: it fits, as it does on the first screen and the activity's own.
- What it did: the page was 490 wide, with the name cut off and Mia's answers out of view to the right. "Hippotherapy/horseriding" is enough to cross the card's edge.

**6. An address that isn't in STARTERS can start a record.**
- Input: STARTERS lists kim@example.com. Someone joins with that address, but with the Kelvin sign, U+212A, for its first letter. I used SMTP=log. On a real server they'd need a mailbox of that name at Kim's domain.
- Right answer: they're refused. The server takes it for another address, since it mails the code there, and Kim can still join with her own.
- What it did: they started a record.

### For the owner to decide

I saw each of these too.

1. **A password reset doesn't shut an intruder out.** Someone who has Ann's password makes an invitation for a parent. Ann resets the password, which ends their session, but the code still makes them a parent, who can then answer as Mia by moving her account. Should a reset withdraw that account's invitations?
2. **A family's own reason never warns.** Ann adds "It hurt!", Mia presses it, and nobody is warned. The form doesn't say so, and a parent who adds "Tummy hurts" may expect a warning.
3. **After an upgrade, a parent who was removed earlier can still answer as Mia,** on the device that they set up. NOTES.md allows that, but nothing tells the other parent. People says just "Set up by Bo", though Bo is no longer listed.
4. **The parent who started the record loses her protection if she leaves and is invited back.** Another parent can then remove her. NOTES.md and README.md say that nobody else can, and the confirmation doesn't mention it.
5. **Turning the voice on, on a device whose storage is full, tells Mia "A press may not have saved."** It's still there beside her next answer, which did save. This may go with bug 1 of the review above.
