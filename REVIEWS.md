# Reviews

## 2027-01-08, of a0984f2

Mia is the child, and Ann and Bo are parents.

**What I tried.** On the built server: strangers, another family's child, a child's account trying to become an adult's, a replayed answer, two adults recording at once, odd names and dates, 11,589 answers about one activity, and a kill and restart. In scenes: lost and late calls as the child moves between screens, a reload during a save, removing and renaming, random presses, old favorites and due questions in three zones from UTC−11 to UTC+14, and pictures of the child's and the family's screens on small phones with long names. I didn't try photos, the voice or a password reset.

### Bugs

**1. Mia is told "That saved." after a No more that didn't save.**
- Input: Mia opens a question about Park and presses Again. It's saved, but the connection drops before the reply comes, and she presses Home. A minute later the connection is back, and her screen says "That saved." The next day, with the page still open, she opens Park and presses No more during another outage. A minute later the connection is back, and she presses Home.
- As a scene: `set_network(:lost_reply(1))`, Again, `set_network(:offline)`, Home, 1m, `:ok`, 24h, Park's picture, `:offline`, No more, 1m, `:ok`, 1m, Home.
- Right answer: she's told only that No more didn't save. NOTES.md says that the child "is told what became of their last press … and no other".
- What it did: yesterday's "That saved." was still there. As the connection came back it took the place of "No connection.", while the footer said "That didn't save. Press “No more”." On her first screen it was then the only message, and Park was still under My favorites. So she, or an adult beside her, has reason to think that her refusal was heard. Seen in Chromium too.
- The opposite happens as well. She presses Again with no connection, goes Home, and a minute later comes back online and presses No more, which is saved. Two minutes on, "An earlier press didn't save." is still beside "You said: No more".

**2. A parent can turn a skipped question back into a waiting one.** This one is minor, since it takes several steps.
- Input: Mia skips today's Zoo. Ann removes the occasion, renames Zoo to "The zoo", and records it afresh. It's still skipped, as it should be. Ann then removes the occasion and the activity, adds "The zoo" again, and records it for today.
- Right answer: it's still skipped. Rule 15 says that no adult can make it wait again, and NOTES.md says that this holds "even if the activity has been renamed, or removed and added under the same name".
- What it did: Mia's screen said "1 question", about The zoo, and in the diary it was waiting.

### For the owner to decide

I saw each of these. NOTES.md or README.md allows them, but they could hurt someone.

1. **An It hurt can be lost with nobody told.** With no connection, Mia presses It hurt, and 20 seconds later Too loud. The connection is back 15 seconds after that. She sees "You said: Too loud", and is never told that anything failed. It hurt isn't in the history, and no parent is warned. Online, the same presses warn them. Should It hurt and Scary be an exception to telling her of just the last press?
2. **A second It hurt within the hour warns nobody.** Mia opens Swimming and says No more and It hurt, and Ann marks the warning as seen. Fifty minutes later Mia opens it and says the same. She sees "You said: It hurt", but it counts as the same answer and reason, so nothing is saved and there's no warning.
3. **A parent of two isn't shown a warning on arriving.** The app opens at "Your families", which gives no sign that one child has said It hurt.
4. **Old favorites can suggest something that hurt.** Horse got Again twice, then No more twice and Not sure once, each of those three with It hurt. Two weeks later it's an old favorite, with "“Again” on 2 occasions". Its tile shows Not sure and It hurt, but nothing of the two No mores.
5. **An It hurt can drop out of Why.** Mia says No more and It hurt, unasked. Two hours later she says No more again, with no reason. Why is then empty.
6. **A curly apostrophe makes a new activity.** "Gran's house" and "Gran’s house" were both accepted, and phones differ in which they type. One was then under No more and the other among the favorites.
7. **Borrowing the child's account leaves no lasting trace.** Bo moves it to his own phone, presses Again, and sets Mia's tablet up again. People says only "Set up by Bo" and the date, and the history has the answer as Mia's. Moving the account was settled as being in view of all the adults, but they only see the current device.
8. **Parents aren't told that the child's device has been signed out.** After "For grown-ups" and "Sign out", People still says "Set up by Ann", though Mia can't answer.
