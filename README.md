# In Their Own Opinion

A family's record of how a nonspeaking child rates outings and meals. The child answers with three large buttons: Again, Not sure and No more, and can then say why with a picture. Parents, relatives and sitters note how they thought each occasion went. The favorites come from the child's answers alone, and the adults are shown where they keep misreading the child, and which reasons keep coming up. They're reminded of old favorites that haven't been done for two weeks. Parents are warned if something hurt or was scary. NOTES.md has the rules.

    stet run --watch    # serves it at http://127.0.0.1:8081, and needs Node 22.15 or later
    stet test           # some tests need Chromium
    stet prove

It starts with no settings. If you run the built server yourself, set SMTP=log to have it print its mail, or nobody can join. To try it:

1. Create an account. The code that would be mailed to you is printed in the terminal.
2. Start your child's record, and add some activities.
3. Under People, choose "Set up a device". Enter its code in another browser, or a private window, which then has the child's account. Invite other adults from the same screen.
4. Record an occasion. The question appears on the child's screen.
5. Answer it there, and press "Say why". The reason shows beside the answer, and under Why, where parents can also add reasons of their own.

## Limits that a family could meet

**An It hurt or a Scary can still be lost, and then warns nobody.** One that doesn't save is kept on the device, and is saved with the next reason that the child presses on that question. It's lost if they leave the question, or the page is reloaded or closed, before such a reason has been saved. A new answer alone doesn't send it. They're only told of their last press, so after a newer one nothing says that it was lost. One that's saved late has the time at which it was saved.

Warnings and reasons:
- A second It hurt or Scary warns nobody while it's still that answer's reason, and the same answer within an hour counts as one.
- A family's own reason never warns, even "It hurt!".
- "Your families" doesn't show which child has a warning.
- An It hurt drops out of Why if a later answer about that occasion, or unasked on that day, has no reason. It stays in the history.
- An old favorite may be something that hurt, since its tile shows only its Agains and the latest answer.

The child's device and the accounts:
- If a browser keeps an adult's page from before the set-up, although the server tells it not to, Back to that page can sign the child out. Chromium doesn't keep one, and no other browser has been tried. To be safe, close the tab after the set-up, and open the site in a new one.
- Parents aren't told that the device has been signed out.
- A parent who borrows the child's account leaves no trace once the device is set up again.
- A device whose parent was removed under an early release can still answer, until it's shut out.
- Resetting a password doesn't withdraw that account's invitations, so look under People afterward.
- The parent who started the record can be removed if they've left and been invited back.

Names and screens:
- "Gran's house" and "Gran’s house" are two activities.
- A skipped question waits again if a parent renames its activity, removes it, and adds it afresh under the new name.
- A reason's photo can stay broken after a short outage.
- On a phone, a long name with no spaces pushes the child's answers off the side of Misreadings.

## What's proved

The proofs are about what the server saves and sends, and they take Stet's store and sign-in on trust. Three gaps apply to all of them:
- They begin when a press reaches the server. One that never does saves nothing and warns nobody, and an activity's "latest" answer is the last that was saved.
- What the page sends and shows is only tested, apart from the two rules below that name the page.
- They say nothing of a call that ends in an internal error. Nor do they show that a call is accepted, unless the rule says so.

For every change to the record, including any kind that's added later (src/rules.stet). These are checked at each change too, but not on what was saved before the rule came in.
- Only the child's account adds an answer or a skip, and nobody edits or removes an answer. A skip only goes when its whole family is deleted.
- Only the child's account gives a reason, and only for a saved answer. Nobody edits one, removes it or moves it to another answer.
- Only the child's account puts up a warning, and only for a parent. Nobody edits it, and only that parent clears it.
- Only parents add or change a family's own reasons. One never changes its words, doesn't change its place while it's on offer, and only goes when its whole family is deleted.
- An occasion that has an answer stays, and so do its impressions. An activity that has been used keeps its name.
- Only a family's adults keep its diary. Each writes only their own impression, and only a parent removes someone else's occasion or impression.
- An impression is marked late just when the child had already answered about its occasion.
- Only parents change activities, make or withdraw invitations, or remove another adult. The parent who started the record can leave, but nobody can remove them unless they've come back by an invitation.
- Apart from whoever starts it, nobody gets into a family without using up a parent's invitation to that role. That they need its code to do so is only tested.
- An adult's account is never given the child's role, nor a child's an adult's, and a child's account is never put in a second family.
- When a parent leaves or is removed, a device that was set up with their code loses the child's role in the same change. That the confirmation warns of it, and that other devices stay, are only tested.
- The last parent can't leave a family that has anyone else, or any activity, in it, and such a family is never deleted.

From the button to the favorites (src/questions.stet and src/favorites.stet):
- The child's answer is accepted unless its activity has gone or been renamed. The opinion that was sent becomes their latest, and no other is saved. That a second occasion gets its own answer, when the opinion is the same as the last, is only tested.
- The favorites that the child and the adults are sent are just the activities whose latest answer is Again. So once an answer is accepted, its activity is a favorite just if that was Again, and never if it was No more.
- After a No more about an occasion, the child's list of questions never has that activity for that day or an earlier one, even if the occasion had been removed. After one that nobody asked for, the same goes for the days before their device's date. This holds as long as that day had begun, or that date was right, in some time zone. That they are asked about all the other recent occasions is only tested.
- The page counts a question as due just if its day has come on the child's device, as long as that device's date is right in some time zone. A wrong date can't hide a day that has come everywhere (site/src/due_questions.stet). That each screen goes by this is only tested.
- A skip is saved for any recent day of an activity that exists, even if the occasion has been removed, and that activity and day are then never among the waiting questions. Which days are recent is only tested. So is carrying a skip over to a new activity, which works only if that has the name that the child skipped.

Old favorites (src/old_favorites.stet and site/src/old_favorite_list.stet):
- The adults are sent just the activities in the diary that got Again on two or more occasions, by each occasion's last answer, and whose latest answer isn't No more. Each comes with the child's latest answer, and its latest day in the diary.
- They're in the order of their counts of Agains, highest first, and then of which was done longest ago. The exact counts, the alphabetical order of ties and each one's reason are only tested.
- Of those, the page picks the first three that were last done 14 or more days ago. That it counts from the device's date is only tested.

Saying why (src/reasons.stet and src/warnings.stet):
- When an answer is accepted, the server names it correctly in its reply, so that a reason can be given for it. That the reason is then sent for that answer is only tested.
- The child's reason is accepted just if the answer is theirs and the reason is one of the nine or their family's own. It becomes that answer's last reason, and no other is saved. That the adults' screens show each answer's own reason is only tested.
- Giving a reason changes nothing that's saved but the reasons and the warnings, so no answer changes, and nor does which activities are favorites. That their order and tallies stay is only tested.
- Once It hurt or Scary is saved, each parent who is in the family has a warning saved for that answer and reason. But pressing it again, while it's still that answer's reason, warns nobody. Showing the warnings, their order and times, and that other reasons put up none, are only tested.

The misreadings (src/readings.stet and src/misreadings.stet):
- In the diary and the misreadings, an impression is only compared with the child's last answer about its occasion. It's too rosy just if the child's was lower, and too gloomy just if it was higher. A late one is never a match, and one that agreed afterward doesn't change whether an occasion was misread. Fetching an occasion's impressions is only tested.
- An occasion was misread just if more than half of its counted impressions were off the same way. An activity keeps being misread just if at least two, and at least half, of its last five comparable occasions were misread the same way. Those two rules are proved for the impressions and occasions that they're given. Gathering those, putting them in order and listing every activity that was misread are only tested.

What makes no difference, and what's hidden (src/independence.stet). These cover only the ways of reading the record that are listed there, and what's said in refusing one.
- Skips make no difference to the favorites, the old favorites, the Not sure and No more lists, the tallies, the misreadings or Why.
- Reasons make no difference to the questions, to which activities are listed as misread and how often, or to the tables of adults and signs.
- The child is refused Why, the warnings and the old favorites.
- Impressions make no difference to the favorites, the old favorites or their order.
- The child can't tell what an adult thought from their own queries, or by asking for the diary or the misreadings.
- Someone who asks about a family that they aren't in gets the same reply, whatever is in its record.

## What's checked as it runs

- A new answer's id sorts after the earlier ones, which is what makes it the latest. The store promises that, and an answer isn't saved without it. It's tested with the clock set back, with and without a restart.
- A child has one account at a time.
- No two of a family's own reasons are on offer in one place, so there are three at most.
- A parent has at most one warning for each answer and reason.
- Nobody sets someone else's name, or sets one while they're in a family. Having a name is what makes an account an adult's.

## What's only tested

- The rest of what's hidden: no route, including the mutations and the photos, shows one family's record to another, or tells the child what an adult thought (src/access.tests).
- The questions, the diary, the tallies, the order of the favorites, the old favorites that the page is sent, all of the misreadings, each answer's reasons, Why and one parent's warnings are compared with a plain model, over weeks of random steps (src/model_runs.tests).
- That two activities' names, or two reasons' words, differ by more than capitals, extra spaces or invisible characters, and that the record's queries keep up with 100,000 occasions (src/large_record.tests).
- That nothing on the child's screens says "again" in an outage, over random presses of the three buttons and chosen presses of the reasons. That no notice covers anything, and that twelve reasons are the same size and in full view, in Chromium at five sizes (src/outages.tests).
- That all that the child is told about saving is true of their last press, over random presses, moves and outages (src/last_press.tests).
- That once a reason is told as saved, so is each It hurt and Scary before it on that question, once and in order (src/lost_alarms.tests).
- That a question about a day is asked only if it's open as the child arrives, by any way (src/going_back.tests).
- That the child's account gets their first screen at each adults' address, and that no tap after Back, Forward or a reload signs them out (src/signing_out.tests). The compiler checks that only the views listed in site/src/app.stet can sign anyone out.
- That the screens follow the date, and an occasion is saved for the day that its form named, across midnight and a simulated sleep (src/midnight.tests).
- The warning to set the child's device up afresh, and that doing so gives it a new cookie (src/child.tests). No test sees a browser drop one after 400 days.
- That only the addresses in STARTERS can start a record (src/families.tests).
- Every screen, in a simulated browser, including that each button sends the opinion or the reason that's written on it. So are races, lost replies and crashes. The voice is tested with a stand-in, and hasn't been listened to.

No server can tell whose finger pressed a button, and a parent may move the child's account to a device of their own.

## The code

Start with src/state.stet for the data, src/rules.stet for its rules, and src/access.stet for who may do what. src/saved_answers.stet defines "latest", and an answer's reason, for the claims. Most other files in src/ export what the screens in site/src/ call. share/ has what both sides use. Whatever the child's screens say about saving goes through site/src/last_press.stet, and a screen for adults belongs inside `AdultLayout`.

The page uses Stet's look, data_table, dialog, menus, toasts, uploads' button, avatar and icons. It leaves out tabs, since each screen has an address, and combobox, since a family's activities fit in a phone's own picker and the signs should all be in view. The old favorites are tiles like the favorites, since there are three at most. The diary and the misread occasions are cards and not data tables, since each holds a list of its own and has just one useful order.

## Putting it online
Stet's pages are experimental, and `stet doc KNOWN.pages` lists their known bugs.

For a hosting service, run `stet release --verify --target x86_64-linux-gnu` and then `stet deploy docker`, which adds a Dockerfile and out/backup. Ship everything in out/, and give it these settings. `stet doc DEPLOY BACKUPS` has the rest.
- HOST=0.0.0.0 serves other machines, and PORT is 8080 by default. HOSTS lists the names that people call it by, separated by commas, such as notes.example.com or a router's nas.lan or nas.fritz.box. The server refuses any other, apart from an address or a local name such as localhost.
- STET_BEHIND_PROXY=https says that a proxy in front of it handles TLS. With no proxy, as on a local network, set it to `none`. Passwords and cookies then travel unencrypted.
- DATA is the folder that it saves in, which has to be on a disk that lasts. After the first start, set DATA_THERE=1, so that it won't start empty if that disk is missing. Back it up with `out/backup --from FOLDER --to NEW_FOLDER`, and never with cp. Do that before each upgrade, since an earlier release may not read what a later one has saved.
- SMTP is the mail relay's HOST:PORT, and SMTP_LOGIN is user:password@HOST if it needs a login. MAIL_FROM is the sender's address, and SITE_URL is where a mail's links lead.
- STARTERS lists the email addresses that may start a record, separated by commas. Capitals and surrounding spaces don't matter. If it's unset or blank, anyone may. It makes no difference to invitations, or to the records that there are.

### What a public server still lacks
Set STARTERS on any server that strangers can reach, or one account can fill its memory with records. Even then:
- An address that has a look-alike letter, such as the Kelvin sign for a K, can pass for a listed one, if someone can get mail there.
- Anyone may create an account, and have the server mail a code to any address. Stet limits how often, but nothing limits how many accounts there are.
- Only photos have a quota. Someone who is listed can start any number of records. Any parent, even an invited one, can add any number of activities, invitations and reasons to put away, and other adults can record occasions for all of those. Nor is there a limit on the child's answers and reasons, or on how often an account calls the server.
- One code for a device can make any number of unused accounts until it's used or expires.
- Unused accounts and expired invitations are never deleted, and whoever runs the server has no way to remove an account or a record.
