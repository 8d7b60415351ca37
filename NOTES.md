# Notes

## Open questions

None.

## Rules that must always hold

1. Only the child's account can give the child's answer, or skip a question.
2. Skipping is never treated as an opinion. Nor is a question that was never answered.
3. An activity whose latest answer is "no more" is never among the favorites, or the old favorites, however many adults thought it went well.
4. Nobody can edit or remove an answer. The child changes their mind by giving a new one.
5. Nobody can change what an answer was about: an occasion that has an answer stays, and an activity that has been used keeps its name and can't be removed. Its picture may change.
6. An adult's account is never the child's, the child's is never an adult's, and a child has one account at a time, which is in one family.
7. Each adult records only their own impression, and can't change it once the child has answered. It's marked late just if the child had already answered.
8. The child is never shown what the adults thought.
9. Only parents add or change activities, invite people or remove them.
10. Nobody gets into a family without a parent's invitation, or sees anything of a family that they aren't in, including its photos and its old favorites.
11. A family always has a parent.
12. The child isn't asked about a day that an answer has closed, so after a "no more" no adult can have them asked again by recording an earlier day. An answer about an occasion closes just that day and those before it. One that nobody asked for closes nothing, unless it's a "no more", which closes just the days before its own. If an occasion is removed as the child answers, that counts as an answer that nobody asked for, but a "no more" closes the occasion's day too.
13. When a parent leaves or is removed, a device that was set up with their code is shut out in the same step, and its answers stay. The confirmation warns of that, and changes nothing if the device was set up after it opened. README.md's limits have the one exception, from an early release.
14. Only a parent can remove another adult's impression.
15. No adult can turn a skipped question back into a waiting one. A skip is saved even if its occasion has just been removed, and shows nowhere until that day is recorded afresh. It holds if the activity is renamed, or is removed and added under the name that the child skipped. README.md's limits have the one exception, which takes both.
16. Only the child's account can give a reason, and nobody can edit it, remove it or move it to another answer.
17. Giving a reason, or giving none, changes no answer, favorite or question, nor whether the adults misread.
18. A warning stays until its parent marks it as seen, whatever the child presses afterward, and nobody else can clear it. If that parent goes, it's there when they come back as a parent.
19. The adults' impressions make no difference to which activities are old favorites, or to their order.
20. The child is never told that a press saved when it didn't, and no later reason on the same question hides a lost It hurt or Scary.
21. Back, Forward and reloading never ask the child about a closed day, or let a tap sign them out. So a page that the browser has kept is loaded afresh. README.md's limits have the one exception, an adult's page that a browser has kept from before the set-up.
22. An occasion is saved for the day that the form named. The form opens on the device's date at that moment. If the date changes while it's open, the chosen day stays, under its new name, even once it's over six days back.

| | Child | Parent | Relative or sitter |
|-|-|-|-|
| Answer, say why, skip, or change their mind | yes | | |
| See the activities and the child's latest answers | yes | yes | yes |
| See the diary, the old favorites, the misreadings, Why and who is in the family | | yes | yes |
| Record an occasion, and their own impression | | yes | yes |
| Remove an occasion that the child hasn't answered | | any | their own, if it has no other adult's impression |
| Manage activities, the family's own reasons, people and the child's device | | yes | |
| Be warned of It hurt and Scary | | yes | |

## Other rules

### Families and people

- A family is one child and the adults around them. An adult may be in several, as a sitter or a parent of two would be.
- Someone whom STARTERS keeps from starting a record is told to ask a parent for an invitation. A list that has only commas isn't blank, and lets nobody start one.
- An invitation is a code that works once, for a week, and only while its maker is in the family. Only its maker is shown it.
- Someone who leaves loses all access. Their impressions stay, under their name.
- A record that's in use can't be erased. One that has no activities and nobody else in it is deleted when its parent leaves, along with its own reasons.

### The child's device

- The child's account has no email address or password. It lives on the device where a parent's code was entered. A new code moves it, or replaces a lost cookie, with no answer lost, and shuts the last device out. Every adult can see who set up the current one, and when.
- From 365 days after the device was set up, the family's first screen and People tell its parents, and nobody else, to set it up afresh, and how. It keeps working meanwhile. A browser that was set up before is signed out first, so that its new cookie lasts as long as that warning supposes.
- With the child's account, any adults' screen gives the child's first screen, however it's reached. That includes the screens for a password, and for any code but an unused one for a child's device.
- Signing the child out takes the words typed under "For grown-ups", or opening a parent's unused code for their device. Back, Forward and reloading bring back neither.
- The voice is off until it's turned on there. Nothing is said if the device can't store that setting.

### Activities and days

- Two of a family's activities can't have the same name. Capitals, extra spaces and invisible characters don't make it a different one.
- A photo is cropped to a small square before it's sent.
- An activity has at most one occasion a day, so two adults who record the same outing share it, and the child is asked once.
- An occasion can be recorded for today or the six days before. The child is asked about it for as long, and can answer it for as long if they've skipped it. The server doesn't know a family's time zone, so it goes by what is true in any zone.
- Every screen follows the device's date as soon as midnight passes or the device wakes, or within five seconds if it wakes with no sign.
- The child's date is their device's, and one that's wrong in every time zone is moved to the nearest that isn't. It's the day on which an answer was given. If there's none, as with an old page or an old answer, that's the latest date anywhere.

### Questions and answers

- A question about a day that's later than the child's date waits until that day, and the diary says "No answer yet".
- However the child comes to a question about a day, it's asked only if it's still among their waiting or skipped questions, and its day has come. Otherwise they get their first screen, as they do if Back or Forward can't reach the server to find out. A question that's already on their screen can still be answered, as often as they like.
- An activity's picture opens its oldest waiting question, if it has one. Otherwise the child answers without being asked, which counts for the favorites, but isn't compared with any impression.
- The latest answer is the one that was pressed last, whichever day it's about. Pressing the same button again within an hour, on the same day, is one answer.
- The three buttons and the reasons ignore presses for 0.7 seconds whenever they appear, so that a double tap can't answer.
- The child is told what became of their last press, be it an answer, a reason or a skip, and no other. If it didn't save, they're told which button to press, or if they've left those buttons, that an earlier press didn't save. A newer press ends every message about an older one, even a "You said".
- No message on the child's screens says "again", except to name that button or to repeat a family's own reason, and no notice covers a name, a picture, a day or a button. The sign-in form and "For grown-ups" aren't the child's screens.

### Favorites and old favorites

- The favorites with the most occasions that got Again come first. An occasion counts once, by its last answer, and unasked answers add nothing.
- An activity is an old favorite if at least two of its occasions got Again, it was last done 14 or more days ago, and its latest answer isn't No more.
- It was last done on its latest day in the diary, answered or not. So recording a new occasion takes it off the list, and removing that one puts it back. Days go by the date on the adult's device, as it stands.
- The adults' first screen shows three at most, just above Favorites, and no heading if there are none. The most Agains come first, then the one that was done longest ago, and then they're in alphabetical order, as in Why.
- Each shows its picture and name, how many occasions got Again, how many days ago it was last done, and the child's latest answer with its reason. Pressing it opens the activity's history.

### Misreadings

- "Went well", "so-so" and "went badly" are compared with "again", "not sure" and "no more", in that order.
- An impression that's added after the child's answer, and agrees with it, may have been copied. It's shown, but isn't counted as a match. One that disagrees is counted.
- An occasion was misread if more than half of its counted impressions were off in the same direction.
- The adults "keep misreading" an activity if, of its last five occasions that can be compared, at least two and at least half were misread in the same direction.

### Reasons

- "Say why" is offered once the child's last press of the three buttons has been saved, asked for or not, and never after a skip. It shows the activity, their answer and nine reasons: Fun, Tasty, Calm, Too loud, Too busy, Tasted bad, Scary, It hurt and Something else. They can go on, or back, with or without giving one.
- The reasons are the same size and in the same places, whatever the activity or answer. The voice says "Why?", and then each reason as it's saved.
- A reason belongs to the answer that it was given for, even if a newer one has been saved since. The last pressed is that answer's reason, which the adults see wherever they see the answer, and the activity's history keeps the earlier ones. Pressing the same one twice running adds nothing.
- An It hurt or a Scary that didn't save is kept while the child stays on that question, even if they go back or change their answer. The next reason that they press there first saves each such press, once and in order, for the answer that it was pressed for. So that reason isn't saved, nor told as saved, unless they are.
- A new answer has no reason, but a repeated press that counts as one answer keeps its own. Giving none never counts as Something else.
- Why lists each reason that counts, and under it each activity, with how many were Again, Not sure and No more. In both, the most frequent come first, and ties are in alphabetical order, ignoring capitals and accents.
- In Why, an occasion counts once, by its last answer. An activity's unasked answers count once for each day on which they were given, by that day's last. If that answer has no reason, nothing is counted.

### The family's own reasons

- Parents keep these on the Why screen, and may have up to three on offer. The first nine can't be changed or put away.
- Each has a symbol or a photo, which may change, and words of 1 to 20 characters, which may not. The words differ from every other reason's as activities' names do, even from one that's put away.
- One can be put away, and brought back if there's room. It returns to its old place if that's free, and no other button moves. It still shows wherever it was given.
- The reasons on the child's screen stay as they were when it opened. The server can't see that screen, so it accepts any of the family's reasons, even one that's put away.

### Warnings

- Pressing It hurt or Scary warns each parent who is in the family then, at the top of the family's first screen. The warning names the activity, the reason and the time at which that press was saved, and the newest comes first.
- A parent has at most one warning for each answer and reason. Once they've seen it, they're warned afresh if the child comes back to that reason for the same answer.
