# Notes Through the Wall

A message board for one apartment building, which works out each note's audience from the layout.

The superintendent draws the building and moves people in. A resident writing about a party, drilling or a drip picks a reach, and sees the windows of those who will get it light up. Recipients are emailed a link, reply in the note's thread, and tick whether they're affected, which shades their apartment. A reply is emailed to the note's sender and to those who replied before, unless they already have one unread there. A resident can also write to the office alone, and the office is emailed about that and about every leak. The office writes to the whole building, or picks up to 20 apartments and a reach from them. NOTES.md has the rules.

## Starting it

    ADMIN_EMAIL=you@example.com ADMIN_PASSWORD=a-long-password stet run --watch

Open http://127.0.0.1:8081, and sign in with those two, which make the superintendent's account. Add floors under Building, and invite residents under People. They can also join by themselves, and see nothing until they're given an apartment. With no mail settings, each email is printed instead. This needs Node 22.15 or later.

To check a change, run `stet prove --thorough`, and then `stet test --thorough --scripts`.

## What's proved

These hold for every change that the server can make:

- A resident's note is saved for exactly the people who then live within its reach. It's in their own name, and from their own apartment. Only a superintendent writes to the whole building.
- Only a superintendent sends a note about picked apartments, which are 1 to 20 of the building's, recorded as they then were. It's saved for exactly the people who then live in one of them, or within the chosen reach of one.
- A note to the office is from its sender's own apartment, and is saved for no apartment and no recipient. So by the rule for reading, below, it opens for just its sender and the superintendents.
- Adjoining means one step along the hall, or one floor up or down. It's never diagonal, and never skips a position. The other reaches are exactly the rest of an apartment's floor, or the homes straight above it, below it or both.
- A note records exactly the apartments within its reach, vacant ones included.
- A note's words and audience never change.
- A note's words, replies and ticks are locked to that note, so no other note's readers can open them.
- Only a superintendent changes the apartments or who lives in them, and nobody lives in one that doesn't exist.
- Only a note's readers reply, each in their own name. A reply is never reworded, and only its author or a superintendent removes it.
- Only a recipient who still lives there ticks, and only for themselves.
- Only its sender or a superintendent settles or reopens a note, and a settled one takes no replies or ticks.

These are proved of today's calls, so a new call needs claims of its own:

- **Reading.** A thread opens for its sender, its recipients and a superintendent, and for nobody else. It shows that note's own words, and only that note's replies. Beside a reply is the apartment that its author sent the note from or got it in, as it was then, or "Office" if there's none. It's only tested that no reply is left out, and that the note's heading, the people's names and the list of recipients are right.
- **Refusals.** Anyone else who tries to open a note, reply, remove a reply, tick, settle it or mark it read gets the same refusal as if it didn't exist. src/privacy.stet lists those calls.
- **The board** never lists a note that the person may not read. It starts from all those that they may, once each. Narrowing them to a folder, a search and a page is only tested.
- **Saving.** A note, a reply or a tick is saved as it was given, under the right note, and changes no other. For a note, that includes its reach and its picked apartments. Every note has recipients, unless it's to the office.
- **Accepting.** A reply, a removal, a tick, a settling or a reopening is refused only if the rules forbid it. That a valid note is accepted is only tested.
- **The diagram before sending.** Residents and superintendents are given every apartment, each with just its residents, and anyone else is given none. The page finds exactly the homes within reach and their residents, lights the homes that are lived in, and marks just the picked ones. A note is saved only if its recipients are exactly the people whom the page says that it showed. Nothing checks that the sender has seen the diagram.
- **Housemates.** Given the homes and the accounts, the server works out exactly whether a sender lives alone, and whether anyone else in their home is a superintendent. Fetching those, and the sentence that the form then shows, are only tested.
- **A sent note's diagram** has every reached apartment and the one that it was sent from, if any, and shades no other. It marks just the picked ones. An apartment is affected if anyone who got the note there has ticked so, and the board counts exactly those. Otherwise it's not affected if one of them has ticked that, reached if none has ticked, and vacant if nobody got the note there.

Each diagram's steps are proved one at a time. Joining them up, and putting the result on the screen with its names and totals, is only tested.

These are proved of the emails about notes and replies:

- **Who can get one.** Each goes to one person, who may read the note in the role that they have when it's about to go out.
- **Who is chosen for a note.** That's exactly its recipients, plus the superintendents for a note to the office or a leak from an apartment, and never its sender. Fetching the accounts, to find the superintendents, is only tested.
- **Who is chosen for a reply.** That's exactly the note's sender and its earlier repliers, once each, apart from the reply's author and anyone who already has an unread reply there. "Unread" means the same as on the board. It's only tested that opening a note marks its replies as read.
- **What a note's email says.** It has only fixed words, a link, a subject that depends on the topic alone, and where the note came from. That's the office, or the sender's apartment by the name that it had then.
- **What a reply's email says.** It has only fixed words, a link, and a subject that's "Re: " and then the subject of the note's email.

No proof says that an email is sent, or sent only once. All that lies between choosing someone and emailing them is only tested: queuing the email for the right person, keeping it, and leaving out those who have turned emails off, are disabled or have yet to accept. So is that nothing else, such as a tick, queues one. The subject's words, the closing line, the link and the tidying of an apartment's name are also only tested, so that's where a slip could add someone's name or words.

The proofs trust Stet's store, and its sign-in to say who is calling and in what role. That only a superintendent can appoint another is only tested. The proofs say nothing of a call that panics, or of how long one takes.

The compiler checks that only `access.thread` can unlock a note's words, replies and ticks. Other code could still compare a locked value with a guess, which would give a tick away, or read what isn't locked, such as who wrote to whom. Only the tests of what outsiders can tell would notice a new call that did.

It also checks that only the emails about notes, replies and accounts use `mail.Transport`. Code that called the relay directly would get past that.

The rules in src/state.stet are also checked on every change. When a release starts on rows that an earlier one saved, it checks three of them: homes exist, no note has strayed, and what's private is locked to its own note.

## What's only tested

- What the page shows. That includes the totals under a diagram, the "About 2B and 2C" line, picking apartments, the sentences beside the reply box and before sending, the order on a phone, and the refusal that takes the place of a superintendent's screen for anyone else.
- That the form for a note tells the truth (src/note_form.tests). It sends the origin, topic and reach that it shows as chosen, only by its button, and not while an apartment is typed but not picked. What it says of housemates agrees with who can open the note, and its refusal says when the people have changed. Chromium is the only real browser that this was tried in.
- That no answer from the server tells an outsider about a note, its replies, a removed reply, its ticks or its settling. The outsiders are a visitor, a diagonal neighbor, the sender's housemate, someone across an empty position, someone with no apartment, someone who moved out just before, and someone who moved in just after. For a note to the office, they're a housemate, a neighbor and a former superintendent.
- That other people's threads close to a superintendent as soon as they're demoted, and all threads to an account that's disabled.
- That the server accepts valid notes and changes to the building, and explains what it refuses.
- That no two apartments share a place or a name, which the store also checks on every change.
- The board's order, search and unread marks, that emails are delivered, and accounts.
- That a person's name can't turn the apartment beside it around.
- That a note which an earlier release saved keeps its route, its audience and its words. Opening that release's data with this one was tried by hand.
- That a reply's email waits through an outage and a restart, and doesn't hold up a note's. Either kind is given up after failing for three days. If the relay takes an email and its answer is lost, it's sent again. A reply's copy has the same Message-ID, so many mailboxes hide it, but a note's has a new one. No sender can rule that second copy out without risking the first.
- Stale screens, people acting at once, lost replies, crashes and restarts.
- The largest building allowed, with all 15,840 homes lived in and a thread of 1,000 replies, on the built server. The page has only been tried by hand at that size, where a screen takes 10 to 20 seconds to open, and picking an apartment by name about two. With 1,000 homes a screen takes about one, and a pick about a quarter.

## Finding your way

- share/reach.stet has the geometry, and share/aim.stet the choices of whom a note is for. The page and the server both use them.
- In src/, rows.stet and state.stet say what's saved, rules.stet what every change has to keep, and access.stet who may see and do what. Most other files export one feature's calls, and have their tests beside them.
- site/src/app.stet lists the screens.

The page uses Stet's look, data table, zoomable, dialogs, menus, tabs, combobox with its MultiSelect, toasts, tooltips and icons. extra/sortable was left out, since it closes up a list as it's reordered, and here an empty position has a meaning. MultiSelect isn't used for an apartment's residents, since it edits a whole list at once, where each move is checked against where that one person lives now.

## Putting it online

For a hosting service, run `stet release --verify --target x86_64-linux-gnu` and then `stet deploy docker`, which adds a Dockerfile and out/backup. Ship everything in out/, and give it these settings. `stet doc DEPLOY BACKUPS` has the rest.
- HOST=0.0.0.0 serves other machines, and PORT is 8080 by default. HOSTS lists the names that people call it by, separated by commas, such as notes.example.com or a router's nas.lan or nas.fritz.box. The server refuses any other, apart from an address or a local name such as localhost.
- STET_BEHIND_PROXY=https says that a proxy in front of it handles TLS. With no proxy, as on a local network, set it to `none`. Passwords and cookies then travel unencrypted.
- DATA is the folder that it saves in, which has to be on a disk that lasts. After the first start, set DATA_THERE=1, so that it won't start empty if that disk is missing. Back it up with `out/backup --from FOLDER --to NEW_FOLDER`, and never with cp. A release from before picked apartments can't read the notes that this one saves, so going back to one takes a backup.
- ADMIN_EMAIL and ADMIN_PASSWORD add a superintendent. Use an address that's yours, since its mail can reset the password. If no superintendent can sign in, a new address adds another. A superintendent can appoint more, and each can read every note, and demote or disable the rest.
- SMTP is the mail relay's HOST:PORT, and SMTP_LOGIN is user:password@HOST if it needs a login. MAIL_FROM is the sender's address, and SITE_URL is where a mail's links lead.
