# Notes Through the Wall

A message board for one apartment building, which works out each note's audience from the layout.

The superintendent draws the building and moves people in. A resident writing about a party, drilling or a drip picks a reach, and sees the windows of those who will get it light up. Recipients are emailed a link, reply in the note's thread, and tick whether they're affected, which shades their apartment. NOTES.md has the rules.

## Starting it

    ADMIN_EMAIL=you@example.com ADMIN_PASSWORD=a-long-password stet run --watch

Open http://127.0.0.1:8081, and sign in with those two, which make the superintendent's account. Add floors under Building, and invite residents under People. They can also join by themselves, and see nothing until they're given an apartment. With no mail settings, each email is printed instead. This needs Node 22.15 or later.

To check a change, run `stet prove --thorough`, and then `stet test --thorough --scripts`.

## What's proved

These hold for every change that the server can make:

- A resident's note is saved for exactly the people who then live within its reach. It's in their own name, and from their own apartment. Only a superintendent writes to the whole building.
- Adjoining means one step along the hall, or one floor up or down. It's never diagonal, and never skips a position. The other reaches are exactly the sender's floor, or the homes straight above them, below them or both.
- A note records exactly the apartments within its reach, vacant ones included.
- A note's words and audience never change.
- A note's words, replies and ticks are locked to that note, so no other note's readers can open them.
- Only a superintendent changes the apartments or who lives in them, and nobody lives in one that doesn't exist.
- Only a note's readers reply, each in their own name. A reply is never reworded, and only its author or a superintendent removes it.
- Only a recipient who still lives there ticks, and only for themselves.
- Only its sender or a superintendent settles or reopens a note, and a settled one takes no replies or ticks.

These are proved of today's calls, so a new call needs claims of its own:

- **Reading.** A thread opens for its sender, its recipients and a superintendent, and for nobody else. It shows that note's own words, and each reply in it is one of that note's. Beside a reply is the apartment that its author sent the note from or got it in, as it was then, or "Office" if there's none. That no reply is left out is only tested, and so are the people's names beside the replies and the list of recipients.
- **Refusals.** Anyone else who tries to open a note, reply, remove a reply, tick, settle it or mark it read gets the same refusal as if it didn't exist. src/privacy.stet lists those calls.
- **The board** starts from every note that a person may read, once each, and never lists another. Narrowing those to a folder, a search and a page is only tested.
- **Saving.** A note, a reply or a tick is saved as it was given, under the right note, and changes no other.
- **Accepting.** A reply, a removal, a tick, a settling or a reopening is refused only if the rules forbid it. That a valid note is accepted is only tested.
- **The diagram before sending.** The server gives a resident or a superintendent every apartment with just its residents, and gives anyone else none. From those, the page picks exactly the homes within reach, lights the ones that are lived in, and lists exactly their residents. A note is saved only for exactly the people on the list that the page sends. That the form passes each of these steps' answers to the next is only tested.
- **A sent note's diagram** has the sender's apartment and every reached one, and shades no other. An apartment is affected if someone who got the note there has ticked so. Otherwise it's not affected if one of them has ticked that, reached if none has ticked, and vacant if nobody got the note there. The homes that the board counts are exactly the affected ones. Putting that count or either diagram on the screen, with its names and its totals, is only tested.
- **A note's email** has only fixed words, a subject that depends on the topic alone, a link, and where the saved note came from. That's the office for a note from the office, and otherwise the apartment by the name that it had then. Who is mailed is only tested, and so are the subject's and the closing's words, building the link, and putting the apartment's name on one line.

The proofs trust Stet's store, and its sign-in to say who is calling and in what role. They say nothing of a call that panics, or of how long one takes.

The compiler checks that only `access.thread` can unlock a note's words, replies and ticks. Other code could still compare a locked value with a guess, which would give a tick away, or read what isn't locked, such as who wrote to whom. Only the tests of what outsiders can tell would notice a new call that did.

It also checks that only the emails about notes and accounts use `mail.Transport`. Code that called the relay directly would get past that.

The rules in src/state.stet are also checked on every change. When a release starts on rows that an earlier one saved, it checks three of them: homes exist, no note has strayed, and what's private is locked to its own note.

## What's only tested

- What the page shows. That includes the totals under a diagram, the sentence beside the reply box, and the refusal that takes the place of a superintendent's screen for anyone else.
- That no answer from the server tells an outsider about a note, its replies, a removed reply, its ticks or its settling. The outsiders are a visitor, a diagonal neighbor, the sender's housemate, someone across an empty position, someone with no apartment, someone who moved out just before, and someone who moved in just after.
- That other people's threads close to a superintendent as soon as they're demoted, and all threads to an account that's disabled.
- That the server accepts valid notes and changes to the building, and explains what it refuses.
- That no two apartments share a place or a name, which the store also checks on every change.
- The board's order, search and unread marks, that emails are delivered, and accounts.
- That a person's name can't turn the apartment beside it around.
- Stale screens, people acting at once, lost replies, crashes and restarts.
- The largest building allowed, with all 15,840 homes lived in, on the built server. The page has only been tried by hand at that size, where a screen takes up to 10 seconds to open. With 1,000 homes it takes about one.

## Finding your way

- share/reach.stet has the geometry, which the page and the server both use.
- In src/, rows.stet and state.stet say what's saved, rules.stet what every change has to keep, and access.stet who may see and do what. Most other files export one feature's calls, and have their tests beside them.
- site/src/app.stet lists the screens.

The page uses Stet's look, data table, zoomable, dialogs, menus, tabs, combobox, toasts, tooltips and icons. Two parts that might have fitted were left out. extra/sortable closes up a list as it's reordered, and here an empty position has a meaning. MultiSelect edits a whole list at once, where each move is checked against where that one person lives now.

## Putting it online

For a hosting service, run `stet release --verify --target x86_64-linux-gnu` and then `stet deploy docker`, which adds a Dockerfile and out/backup. Ship everything in out/, and give it these settings. `stet doc DEPLOY BACKUPS` has the rest.
- HOST=0.0.0.0 serves other machines, and PORT is 8080 by default. HOSTS lists the names that people call it by, separated by commas, such as notes.example.com or a router's nas.lan or nas.fritz.box. The server refuses any other, apart from an address or a local name such as localhost.
- STET_BEHIND_PROXY=https says that a proxy in front of it handles TLS. With no proxy, as on a local network, set it to `none`. Passwords and cookies then travel unencrypted.
- DATA is the folder that it saves in, which has to be on a disk that lasts. After the first start, set DATA_THERE=1, so that it won't start empty if that disk is missing. Back it up with `out/backup --from FOLDER --to NEW_FOLDER`, and never with cp.
- ADMIN_EMAIL and ADMIN_PASSWORD add a superintendent. Use an address that's yours, since its mail can reset the password. If no superintendent can sign in, a new address adds another. A superintendent can appoint more, and each can read every note, and demote or disable the rest.
- SMTP is the mail relay's HOST:PORT, and SMTP_LOGIN is user:password@HOST if it needs a login. MAIL_FROM is the sender's address, and SITE_URL is where a mail's links lead.
