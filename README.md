# In Their Own Opinion

This is a family's record of how a nonspeaking child rates outings and meals. The child answers with three large buttons, Again, Not sure and No more, and can then say why with a picture. Parents, relatives and sitters note how they thought each occasion went, and the two are kept apart.

The favorites come from the child's answers alone. The adults see where they misread the child, which reasons keep coming up, and which old favorites haven't been done lately. If the child presses It hurt or Scary, each parent gets a *warning* at the top of the family's first screen. NOTES.md has the rules.

## Try it

Run this with Node 22.15 or later, and open http://127.0.0.1:8081.

    stet run --watch

1. Choose "Create an account", fill in the form, and press "Join". Type the code that's printed in the terminal, and press "Join" once more.
2. Type Mia as your child's first name, and press "Start their record".
3. Under "Activities", press "Playground".
4. Under "People", press "Set up a device", which shows a code.
5. Open the same address in a private window, which stands in for Mia's tablet. Choose "I have a code", and type that code. Press "Continue", "This is Mia's device" and "Finish, and hand it to Mia".
6. In your own window, go to "Diary" and press "Record an occasion". Choose "Went well", and press "Save".
7. In Mia's window, press "Start" and then "No more".

The diary now marks your impression "Too rosy". "Favorites" has Playground under "No more", and "Misreadings" says "Mia liked this less than we thought, the one time we could compare."

## What's proved, and what's only tested

A proof covers every case, where a test tries only some. These are proved of the server:

- Only your child's account can give an answer or a reason, and nobody can change or remove one afterward.
- The favorites are just the activities whose latest saved answer is Again, whatever the adults thought.
- Skipping a question changes no favorite and no misreading.
- When an It hurt or a Scary is saved, each parent has a warning saved too.

The proofs begin when a press reaches the server, so one that never does saves nothing and warns nobody. The screens are only tested, and so is what happens on a bad connection. No server can tell whose finger pressed a button, and a parent may move the child's account to a device of their own.

### The proofs in detail

`stet prove` checks these. They take Stet's store and sign-in on trust, and say nothing of a call that ends in an internal error. They show that a call is accepted only where that's said.

**Every change to the record** keeps these rules, though rows from before a rule came in may not (src/rules.stet).
- Only the child's account adds answers, skips, reasons and warnings. No answer or reason is edited or removed, a skip goes only with its family, and only its parent clears a warning.
- An answered occasion and its impressions stay, and a used activity keeps its name.
- Only a family's adults keep its diary. Each writes only their own impression, which is marked late just if the child had answered, and only a parent removes someone else's.
- Only parents manage activities, the family's own reasons and other adults. Such a reason keeps its words, and its place while it's on offer. The parent who started the record can leave, but can't be removed unless they've come back by an invitation.
- Everyone else gets in by using up a parent's invitation to that role. That this takes its code is only tested.
- An account is never both an adult's and a child's, and a child's is in one family. A device is shut out when the parent who set it up goes, and the last parent can't leave a record that's in use.

**Answers and questions** are covered in src/questions.stet and src/favorites.stet.
- An answer is accepted unless its activity has gone or been renamed. The opinion that was sent becomes the latest, and no other is saved. That a second occasion gets its own answer, when the opinion is the same, is only tested.
- The list of questions never has a day that a No more has closed, as long as that day had begun, or the device's date was right, in some time zone. A skip is saved for any recent day of an activity that exists, and that question is then never waiting. That the other questions are asked, which days are recent, and that a skip carries over to a new activity are only tested.
- The page counts a question as due just if its day has come on a device whose date is right somewhere, and no date hides a day that has come everywhere. That each screen goes by this is only tested.

**Reasons and warnings** are covered in src/reasons.stet.
- A reason is accepted just if the answer is the child's and the reason is one of the nine or the family's own. It becomes that answer's reason, and nothing else changes but the warnings. That it's sent for the right answer, and shown beside it, is only tested.
- Showing the warnings, their order and times, and that other reasons put up none are only tested.

**Old favorites** are covered in src/old_favorites.stet.
- The adults are sent just the activities in the diary that got Again on two or more occasions, and whose latest answer isn't No more. They're in order of their counts, and then of how long ago they were done, and the page picks the first three that are old enough. The exact counts, the order of ties, the reasons and the use of the device's date are only tested.

**Misreadings** are covered in src/readings.stet and src/misreadings.stet.
- An impression is compared only with the child's last answer about its occasion, and a late one is never a match. NOTES.md's rules for a misread occasion and for "keep misreading" hold for the impressions and occasions that they're given. Gathering those, ordering them and listing every misread activity are only tested.

**Some data makes no difference** to the queries that src/independence.stet lists, or to their refusals.
- Skips don't affect the lists, tallies, old favorites, misreadings or Why. Impressions don't affect the favorites, the old favorites or their order. Reasons don't affect the questions or what counts as misread.
- The child can't tell what an adult thought, and is refused Why, the warnings and the old favorites. A stranger gets the same reply whatever is in a family's record.

### Checked as it runs

Each change is checked for these. A new answer's id sorts after the earlier ones, which makes it the latest. A child has one account at a time. No two of a family's own reasons share a place, and a parent has one warning at most for each answer and reason. Nobody sets someone else's name, or sets one while they're in a family.

### Only tested

`stet test` runs these, and some need Chromium.
- No route, including mutations and photos, shows one family's record to another, or tells the child what an adult thought.
- The questions, diary, tallies, orders, old favorites, misreadings, reasons, Why and warnings match a plain model over weeks of random steps. The queries keep up with 100,000 occasions.
- Over random and chosen presses and outages, the child is told only what's true of their last press, no message says "again", and no later reason passes a lost It hurt or Scary.
- Back, Forward and reloading ask only open questions, and no tap after them signs the child out. The compiler checks which views can sign anyone out.
- Every screen is tested in a simulated browser, as are races, lost replies, crashes and midnight. The child's buttons and notices are measured in Chromium at five sizes.
- NOTES.md's other rules aren't proved, and nor is the setting STARTERS. No test sees a browser drop its cookie after 400 days, and nobody has listened to the voice.

## Limits that a family could meet

These concern warnings and reasons.
- **An It hurt or a Scary can be lost, and then warns nobody.** One that doesn't save is sent with the next reason that the child presses on that question, but not with a new answer alone. It's lost if they leave the question, or the page is reloaded or closed, before such a reason is saved. After a newer press, nothing says that it was lost. One that's saved late has the time at which it was saved.
- A second It hurt or Scary warns nobody while it's still that answer's reason, and the same answer within an hour counts as one.
- A family's own reason never warns, even "It hurt!".
- "Your families" doesn't show which child has a warning.
- An It hurt drops out of Why if a later answer about that occasion, or unasked on that day, has no reason. It stays in the history.
- An old favorite may be something that hurt, since its tile shows only its Agains and the latest answer.

These concern the child's device and the accounts.
- With no connection, the browser shows its own error page if it has to load the page afresh. That can happen at a reload, at Back or Forward, or at the next link after a press that may not have saved. Its words aren't ours, and may say "again".
- If a browser keeps an adult's page from before the set-up, although the server tells it not to, Back to that page can sign the child out. Chromium doesn't keep one, and no other browser has been tried. To be safe, close the tab after the set-up, and open the site in a new one.
- Parents aren't told that the device has been signed out.
- A parent who borrows the child's account leaves no trace once the device is set up again.
- A device whose parent was removed under an early release can still answer, until it's shut out.
- Resetting a password doesn't withdraw that account's invitations, so look under People afterward.
- The parent who started the record can be removed if they've left and been invited back.

These concern names and screens.
- "Gran's house" and "Gran’s house" are two activities.
- A skipped question waits again if a parent renames its activity, removes it, and adds it afresh under the new name.
- A reason's photo can stay broken after a short outage.
- On a phone, a long name with no spaces pushes the child's answers off the side of Misreadings.

## The code

Start with src/state.stet for the data, src/rules.stet for its rules, and src/access.stet for who may do what. src/record.stet and src/record_answers.stet read the rows, and src/saved_answers.stet defines "latest" for the claims. Most other files in src/ export what the screens in site/src/ call, and share/ has what both sides use. AGENTS.md says how to work here.

The page uses Stet's look, data_table, dialog, menus, toasts, uploads' button, avatar and icons. It leaves out tabs, since each screen has an address, and combobox, since a family's activities fit in a phone's own picker and the signs should all be in view. The old favorites, the diary and the misread occasions aren't data tables, since the first are three tiles at most, and the others hold lists and have just one useful order.

## Putting it online

Stet's pages are experimental. For a hosting service, run `stet release --verify --target x86_64-linux-gnu` and then `stet deploy docker`, which adds a Dockerfile and out/backup. Ship everything in out/, and give it these settings. `stet doc DEPLOY BACKUPS` has the rest.
- HOST=0.0.0.0 serves other machines, and PORT is 8080 by default. HOSTS lists the names that people call it by, separated by commas, such as notes.example.com or a router's nas.lan or nas.fritz.box. The server refuses any other, apart from an address or a local name such as localhost.
- STET_BEHIND_PROXY=https says that a proxy in front of it handles TLS. With no proxy, as on a local network, set it to `none`. Passwords and cookies then travel unencrypted.
- DATA is the folder that it saves in, which has to be on a disk that lasts. After the first start, set DATA_THERE=1, so that it won't start empty if that disk is missing. Back it up with `out/backup --from FOLDER --to NEW_FOLDER`, and never with cp. Do that before each upgrade, since an earlier release may not read what a later one has saved.
- SMTP is the mail relay's HOST:PORT, and SMTP_LOGIN is user:password@HOST if it needs a login. MAIL_FROM is the sender's address, and SITE_URL is where a mail's links lead. To try the built server without mail, set SMTP=log to have it print its mail, or nobody can join.
- STARTERS lists the email addresses that may start a record, separated by commas. Capitals and surrounding spaces don't matter. If it's unset or blank, anyone may. It makes no difference to invitations, or to the records that there are.

### What a public server still lacks
Set STARTERS on any server that strangers can reach, or one account can fill its memory with records. Even then:
- An address that has a look-alike letter, such as the Kelvin sign for a K, can pass for a listed one, if someone can get mail there.
- Anyone may create an account, and have the server mail a code to any address. Stet limits how often, but nothing limits how many accounts there are.
- Only photos have a quota. Someone who is listed can start any number of records. Any parent, even an invited one, can add any number of activities, invitations and reasons to put away, and other adults can record occasions for all of those. Nor is there a limit on the child's answers and reasons, or on how often an account calls the server.
- One code for a device can make any number of unused accounts until it's used or expires.
- Unused accounts and expired invitations are never deleted, and whoever runs the server has no way to remove an account or a record.
