# Notes Through the Wall

This is a message board for one apartment building. It works out who should get a note from the building's layout, so that a drip is reported to the homes below it, and a party to those next door.

The superintendent draws the building and moves people in. A resident then writes a note and picks how far it should reach. A diagram shows who will get it before it's sent. Those neighbors are emailed a link, where they can reply and tick whether they're affected. Only they, the sender and the superintendents can read it.

A resident can also write to the office alone. The office can write to the whole building, or about particular apartments. NOTES.md has the exact rules.

## Trying it

You need Stet, and Node 22.15 or later. You don't need a mail relay, since without one each email is printed in the terminal. Start the server from this folder, and wait until it prints `ready 8080`:

    ADMIN_EMAIL=sam@example.com ADMIN_PASSWORD=a-long-password stet run

1. Open http://127.0.0.1:8080, and sign in with that address and password. You're now the superintendent.
2. Under **Building**, press **Add floors**. Go from floor 1 to floor 2, with 2 apartments on each, and press **Add**.
3. Under **People**, press **Invite someone**, and invite Ann, at ann@example.com, to 2A. Then invite Bo, at bo@example.com, to 1A. The terminal prints each invitation, with a link that begins `http://127.0.0.1:8080/reset#`.
4. Open Ann's link, without its quotation marks, and set a password, such as `a-long-password`. Press **Sign in with it**, and sign in as ann@example.com.
5. Press **Write a note**, choose **Leak**, and type the headline "Is your ceiling dry?". The diagram lights 1A, and says "1 person in 1A". Press **Send the note**. The terminal prints an email to the superintendent, who is told about every leak. Bo isn't emailed, since he has yet to accept his invitation.
6. Open Bo's link, set his password in the same way, and sign in as bo@example.com. Ann's note is waiting for him. Open it, and tick **I'm affected**. 1A is shaded on the diagram, and "Homes affected" goes to 1.

Stop the server with Ctrl+C. It saves everything in data/, so delete that folder to start over. Residents can also create their own accounts, but they see nothing until they're given an apartment.

## Limits

- A note can't be edited or deleted. Its sender can only correct it with a reply, or settle it.
- Nothing limits how much someone sends, and replying and then removing the reply emails the thread each time. The remedy is to disable their account.
- An email is given up after failing for three days. One can also arrive twice, if the relay takes it and its answer is lost, or the server dies at that moment. Many mailboxes hide the second copy of a reply's email, which has the same Message-ID, but a note's has a new one.
- Nobody is emailed about a reply while they have an unread one in that thread. So one missed email silences the thread for them until they open it, even if they missed it because their emails were off.
- A note's headline stays in the browser's history, even after signing out.
- Adding floors from below ground makes a floor 0, so floors -1 to 1 are three floors.
- If an apartment is named "Office", its residents' replies are marked "Office", just as the superintendent's are.
- A superintendent who is moved out while writing from home is refused once or twice. Their next press sends the note from the office, at first to the whole building. The form shows that before they press.
- The page is slow in a very large building. With 1,000 homes, a screen takes about a second to open, and picking an apartment about a quarter of a second. The largest building allowed has 15,840. With all of those lived in, a screen takes 10 to 20 seconds to open, and a pick 2 to 8. The first key that's typed after the first pick has been reported to stall the page for over 80 seconds.

## What's proved

A proof covers every input, but only what it says. So each part below also says where its proof stops.

**A note goes to the right people.** It's saved for exactly those who live within its reach at that moment, and it records the apartments that it reached, even vacant ones. Adjoining homes are one step along the hall, or one floor up or down. They're never diagonal, and never across a gap. The other reaches cover just the rest of the floor, or the homes straight above, below or both. A note about picked apartments goes to those 1 to 20 homes and to whatever its reach covers from each. A note to the office goes to no neighbor, and every other note goes to someone. It's only tested that a valid note is accepted.

**Nobody writes as someone else.** A note is in its sender's own name, and from their own apartment. Only a superintendent can write from the office, change the apartments or move people, and nobody lives in an apartment that doesn't exist. It's only tested that nobody else can appoint a superintendent.

**A thread is private.** It opens for its sender, its recipients and the superintendents, and for nobody else. It shows only its own words and replies. Anyone else who tries to read it or act on it is told the same as if there were no such note, and it's never on their board. The board starts from every note that someone may read, once each, but its folders, search and pages are only tested. So is that a thread leaves out no reply, and has the right heading, names and list of recipients.

**What people write is kept as they wrote it.** A note, a reply or a tick is saved as it was given, under the right note, and changes no other. A note's words and audience never change afterward, and a reply is never reworded. Beside each reply is the apartment that its author sent the note from or got it in, or else "Office".

**Only the right people act in a thread.** Its readers can reply, each in their own name. A reply's author or a superintendent can remove it. A recipient who still lives there can tick, for themselves alone. The sender or a superintendent can settle the note or reopen it, and while it's settled it takes no replies or ticks. Nobody else can do these things, and none is refused unless these rules forbid it.

**The diagram before sending shows who will get the note.** Residents and superintendents are given every apartment with its residents, and nobody else is given any. The page finds just the homes within reach, lights those that are lived in, and marks the picked ones. The server saves a note only if it would go to exactly the people whom the page says that it showed. Nothing checks that the sender looked. The server also works out correctly whether a sender lives alone, or with a superintendent. Fetching the accounts for that, and the sentence that the form shows, are only tested.

**A sent note's diagram is shaded truthfully.** It shows the sender's apartment and every reached one, marks the picked ones, and shades no other. A home is shown as affected if anyone who got the note there has ticked so, and the board counts just those homes. Otherwise it's shown as not affected if one of them has ticked that, as reached if none has ticked, and as vacant if nobody got the note there. The steps of both diagrams are proved one at a time. Joining them up, and drawing the result with its names and totals, is only tested.

**The right people are chosen for an email.** For a note, they're its recipients, plus the superintendents if it's to the office or is a leak from an apartment. For a reply, they're the note's sender and its earlier repliers, apart from those whose board already shows an unread reply there. Nobody is chosen twice, or for what they wrote themselves. Each email goes to one person, who may still read the note when it goes out. No proof says that an email is sent, or sent only once. Finding the superintendents, queuing each email for the right person and keeping it are only tested. So is leaving out those who have turned emails off, are disabled or have yet to accept, that opening a note marks its replies as read, and that nothing else, such as a tick, causes an email.

**An email gives away nothing that's in the thread.** It has only fixed words, a link, and a subject that depends on the topic. A note's email also says whether it came from the office, or from which apartment, by the name that it had then. The subject's words, the closing line, the link and the tidying of an apartment's name are only tested, so that's where a slip could add someone's name or words.

### What the proofs rest on

They trust Stet's store, and its sign-in to say who is calling and in what role. They say nothing of a call that panics, or of how long one takes.

The rules on who may change what, and on whom a note is saved for, are in src/state.stet. They're proved of every change that the server can make, even one that's added later, and are also checked as each change is made. Rows that an earlier release saved are only checked for three things, when the server starts: that homes exist, that no note has strayed, and that what's private is locked to its own note. All the other proofs are about today's calls, so a new call needs claims of its own.

A note's words, replies and ticks are proved to be locked to that note, and the compiler checks that only `access.thread` can unlock them. Other code could still compare a locked value with a guess, which would give a tick away, or read what isn't locked, such as who wrote to whom. Only the tests of what outsiders can tell would notice a new call that did. The compiler also checks that only the emails about notes, replies and accounts use `mail.Transport`. Code that called the relay directly would get past that.

## What's only tested

Most tests run the real page against the real server, on a simulated network and clock. Chromium is the only real browser that has been tried. Besides what's named above, they check these things:

- Each screen shows what it should, at a desk and on a phone, and a superintendent's screens refuse everyone else.
- The form sends the origin, topic and reach that it shows, and only by its button. It holds a note back while an apartment is typed but not picked, and says when the people have changed.
- No answer from the server tells an outsider anything about a thread. The outsiders include a visitor, a diagonal neighbor, a neighbor across a gap, the sender's housemate, someone with no apartment, someone who has just moved in or out, and a former superintendent.
- Other people's threads close to a superintendent who is demoted, and all threads close to an account that's disabled.
- The server accepts valid changes to the building, and explains what it refuses. No two apartments share a place or a name, which the store also checks on every change.
- Accounts, invitations, the board's order and its unread marks work as NOTES.md says. A person's name can't rearrange the text around it.
- Emails are delivered, wait through an outage and a restart, and take turns when they're backed up.
- Nothing is lost or saved twice when a screen is stale, people act at once, an answer is lost or the server crashes.
- A note that an earlier release saved keeps its route, its audience and its words. Opening an earlier release's data, with emails waiting in it, has only been tried by hand.
- The built server copes with the largest building, and with a thread of 1,000 replies. The page has only been tried by hand at that size.

## Changing it

AGENTS.md says how to work here. With `stet run --watch` in place of `stet run`, the page at http://127.0.0.1:8081 follows each edit. To check a change, run `stet prove --thorough`, and then `stet test --thorough --scripts`.

- share/ has what both the page and the server use. The geometry is in reach.stet, and the choices of whom a note is for are in aim.stet.
- src/ has the server. rows.stet and state.stet say what's saved, rules.stet what every change has to keep, and access.stet who may see and do what. Most other files export one feature's calls, and have their tests beside them.
- src/note_mail.stet sends every email about a note. announcement_mail.stet and reply_mail.stet choose the people and the words for the two kinds.
- site/src/ has the page, and its app.stet lists the screens. The form for a note starts in write_screen.stet, and its tests are in src/note_form/.
- src/testing/ has the helpers that the tests share, and the building that they use.

The page uses Stet's look, data table, zoomable, dialogs, menus, tabs, combobox with its MultiSelect, toasts, tooltips and icons. extra/sortable was left out, since it closes up a list as it's reordered, and here an empty position has a meaning. MultiSelect isn't used for an apartment's residents, since it edits a whole list at once, where each move is checked against where that one person lives now.

## Putting it online

For a hosting service, run `stet release --verify --target x86_64-linux-gnu` and then `stet deploy docker`, which adds a Dockerfile and out/backup. Ship everything in out/, and give it these settings. `stet doc DEPLOY BACKUPS` has the rest.
- HOST=0.0.0.0 serves other machines, and PORT is 8080 by default. HOSTS lists the names that people call it by, separated by commas, such as notes.example.com or a router's nas.lan or nas.fritz.box. The server refuses any other, apart from an address or a local name such as localhost.
- STET_BEHIND_PROXY=https says that a proxy in front of it handles TLS. With no proxy, as on a local network, set it to `none`. Passwords and cookies then travel unencrypted.
- DATA is the folder that it saves in, which has to be on a disk that lasts. After the first start, set DATA_THERE=1, so that it won't start empty if that disk is missing. Back it up with `out/backup --from FOLDER --to NEW_FOLDER`, and never with cp. A release from before picked apartments can't read the notes that this one saves, so going back to one takes a backup.
- ADMIN_EMAIL and ADMIN_PASSWORD add a superintendent. Use an address that's yours, since its mail can reset the password. If no superintendent can sign in, a new address adds another. A superintendent can appoint more, and each can read every note, and demote or disable the rest.
- SMTP is the mail relay's HOST:PORT, and SMTP_LOGIN is user:password@HOST if it needs a login. MAIL_FROM is the sender's address, and SITE_URL is where a mail's links lead.
