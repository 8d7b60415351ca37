# In Their Own Opinion

A family's record of how a nonspeaking child rates outings and meals. The child answers with three large buttons: Again, Not sure and No more. Parents, relatives and sitters note how they thought each occasion went. The favorites come from the child's answers alone, and the adults are shown where they keep misreading the child. NOTES.md has the rules.

    stet run --watch    # serves it at http://127.0.0.1:8081, and needs Node 22.15 or later
    stet test           # two tests need Chromium
    stet prove

It starts with no settings. If you run the built server yourself, set SMTP=log to have it print its mail, or nobody can join. To try it:

1. Create an account. The code that would be mailed to you is printed in the terminal.
2. Start your child's record, and add some activities.
3. Under People, choose "Set up a device". Enter its code in another browser, or a private window, which then has the child's account. Invite other adults from the same screen.
4. Record an occasion. The question appears on the child's screen.

## What's proved

For every mutation, including any that's added later (src/rules.stet):
- Only the child's account adds an answer or a skip, and nobody edits or removes an answer.
- An occasion that has an answer stays, and so do its impressions. An activity that has been used keeps its name. Finding which occasion an answer is about is only tested.
- Only a family's adults keep its diary, and each writes only their own impression.
- Only parents change activities, make invitations or remove another adult.
- Apart from whoever starts it, nobody gets into a family without using up a parent's invitation to that role. An adult's account is never given the child's role, nor a child's an adult's.
- The last parent can't leave a family that has anyone else, or any activity, in it.

About what's worked out from the record:
- Of the activities and answers that are read for a family, the favorites are just those whose last answer is Again. So none has No more as its last. That the button pressed is what's saved, and that answers are read back whole and in order, is only tested.
- Skipping changes nothing but the table of skips. That no figure counts those is only tested.
- An impression that's marked as late is never a match, and one that agreed afterward doesn't change whether an occasion was misread. Marking them is only tested.

## What's only tested

- One family can't see another's record, and the child can't tell what an adult thought. Tests try this on nearly every route, and print the few that they couldn't.
- The rest of the misreadings, the order of the favorites, and the dates.
- Every screen, in a simulated browser, along with races, lost replies and crashes. The voice is tested with a stand-in, and hasn't been listened to.

No server can tell whose finger pressed a button. See the open questions in NOTES.md.

## The code

Start with src/state.stet for the data, src/rules.stet for its rules, and src/access.stet for who may do what. Most other files in src/ export what the screens in site/src/ call. share/ has what both sides use.

The page uses Stet's look, data_table, dialog, menus, toasts, uploads' button, avatar and icons. It leaves out tabs, since each screen has an address, and combobox, since a family's activities fit in a phone's own picker and the signs should all be in view. The diary and the misread occasions are cards and not data tables, since each holds a list of its own and has just one useful order.

## Putting it online
Stet's pages are experimental, and `stet doc KNOWN.pages` lists their known bugs.

For a hosting service, run `stet release --verify --target x86_64-linux-gnu` and then `stet deploy docker`, which adds a Dockerfile and out/backup. Ship everything in out/, and give it these settings. `stet doc DEPLOY BACKUPS` has the rest.
- HOST=0.0.0.0 serves other machines, and PORT is 8080 by default. HOSTS lists the names that people call it by, separated by commas, such as notes.example.com or a router's nas.lan or nas.fritz.box. The server refuses any other, apart from an address or a local name such as localhost.
- STET_BEHIND_PROXY=https says that a proxy in front of it handles TLS. With no proxy, as on a local network, set it to `none`. Passwords and cookies then travel unencrypted.
- DATA is the folder that it saves in, which has to be on a disk that lasts. After the first start, set DATA_THERE=1, so that it won't start empty if that disk is missing. Back it up with `out/backup --from FOLDER --to NEW_FOLDER`, and never with cp.
- SMTP is the mail relay's HOST:PORT, and SMTP_LOGIN is user:password@HOST if it needs a login. MAIL_FROM is the sender's address, and SITE_URL is where a mail's links lead.
