# Notes

## Open questions about the spec

None.

## Rules that always hold

### Who may see and do what

| Person | Sees | Does |
|-|-|-|
| A visitor | The sign-in form | Joins, signs in, or resets their password |
| Someone with no apartment | The notes that they sent or got while they had one | Replies to those |
| A resident | The building, who lives where, and the notes that they sent or got | Sends notes from their apartment to neighbors or the office, replies, and ticks whether they're affected |
| A superintendent | All of that, every note, and everyone's email address | Enters the apartments, assigns their residents, looks after accounts, writes to the whole building or about picked apartments, and replies to any note |

### The building

- Only a superintendent changes the apartments, or who lives in them. Anyone else who is signed in and opens /building or /people is told "You don't have permission to do that."
- No two apartments have the same floor and position, or the same name.
- Nobody lives in two apartments, or in one that doesn't exist.

### Reach

- Adjoining means directly beside, above or below. It never includes a diagonal neighbor, and never skips an empty position.
- Above and below mean the sender's own position on the other floors, past empty positions too.
- A note is sent in its sender's own name, from the apartment that they live in. Only a superintendent can write from the office instead, to the whole building or about 1 to 20 picked apartments.
- A note about picked apartments reaches each of them, lived in or vacant, and whatever its reach covers from any of them. "Just these homes" covers nothing more. A home that's covered twice counts once.
- Anyone with an apartment can write to "The office only". That reaches no apartment, and is the only note that may have no recipients.
- A note goes to everyone who lives in the reached apartments at that moment, and to nobody else.
- A note goes to the people whom the diagram showed. If they've changed meanwhile, it isn't sent until the sender has seen that. However long ago they changed, the refusal is "The people who would get this have changed. Check the diagram, and send it again.", and what was typed stays. Nor is it sent if a picked apartment has been removed, which has its own message.
- Once a note is sent, its words and its audience never change, whoever moves and however the apartments are rearranged. Nor do the names of its picked apartments.
- There's no limit on how much one person sends, and a note can't be deleted. Disabling the account is the remedy.

### The form for a note

- A note is sent with the origin, topic and reach that the form shows as chosen, after any clicks in any order.
- Only "Send the note" sends it, by click, touch, or keyboard while it has the focus. Enter makes a new line in the details, and picks an apartment in that field.
- While the apartments' field is shown and holds anything but spaces, nothing is sent, whatever else is picked. Leaving the field doesn't clear it. The button is disabled, and beside it the page says "Pick the apartment that you typed, or clear it, to send the note."
- The form never says that someone won't be able to read a note if their present role lets them. On a note from a shared home it says "The people you live with won't.", or, if one of the others is a superintendent, "Someone you live with is a superintendent, and will be able to read it." An open form follows a change of role within about two seconds.

### Threads

- Only the sender, a superintendent, and the people who lived in the reached apartments when a note was sent can read it, its replies or its ticks. Nobody else can tell that it exists. For a note to the office, that leaves just its sender and the superintendents.
- A note has one thread, which its recipients share. A reply can't be taken back from those who've read it, so wherever the reply box is shown, this is right beside it: "The sender, the superintendent and everyone who got this note can read your reply, even if they move out." On a note to the office, it's "Only the sender and the superintendent can read your reply."
- The sender's housemates can't read a note from their apartment, unless they're superintendents.
- Someone who moves out keeps their threads, later replies included, and can reply but not tick.
- A new superintendent reads the earlier notes too.
- Only those who can read a note reply to it, and only in their own name.
- A reply is never reworded. Only its author or a superintendent removes it.
- Only a recipient ticks whether they're affected, only for themselves, and only while they live where they got the note.
- Only its sender or a superintendent settles or reopens a note. A settled note takes no replies or ticks.
- An apartment is shaded exactly when someone who got the note there has ticked that they're affected.
- The totals under a diagram count homes, and not people.
- Beside a reply is where its author lived when the note was sent.

### Email

- Nobody is emailed about a note that they can't read when the email goes out, or about a reply to one. So someone who has been demoted by then gets it only if they sent the note or are a recipient, even if they've replied to it.
- Ticks, removals, settling and reopening email nobody.
- An email waits for a relay that's down, and is given up after failing for three days.

### The email that announces a note

- Those who are superintendents when it's sent are emailed about each note to the office, and each leak from an apartment. That doesn't make them recipients. Before such a leak is sent, the page says "The office is told about every leak."
- Nobody gets it for their own note. Nobody gets it twice, except that it may arrive twice if the relay takes it and its answer is lost, or the server dies at that moment.
- Nothing that a resident types appears in it.
- It says that it's from the office only if the note is. It then begins "The office has sent you a note."
- For a note from an apartment, even a superintendent's, it begins "A neighbor in 3C has sent you a note." That's the sender's apartment when they sent the note, by the name that it had then, however late the email goes out.

### The email about a reply

- When a reply is added to any note, its sender and everyone who has replied to it before are emailed. An earlier reply counts even if it has been removed, or its author has moved.
- Anyone who already has an unread reply in that thread at that moment is left out. As on the board, a removed reply isn't unread, and nor is one's own.
- Nobody is emailed about their own reply, or twice about one reply.
- It has nobody's name, and none of the note's or the reply's words. Its subject is "Re: " and then the subject of the note's own email. It says "There's a new reply to a note that you sent or replied to.", and then has the same link and closing line.
- While it waits for the relay, removing the reply, reading it or settling the note doesn't take it back.

## Other rules that a user would notice

- Disabling an account, or withdrawing an invitation, also moves that person out.
- Someone who has been invited to an apartment counts as living there, and finds its notes waiting when they accept. If the invitation is withdrawn, a later account with that address doesn't get them.
- Inviting an address again before it has accepted sends a new link, and replaces the name. It moves them if an apartment is picked, and otherwise leaves them where they are.
- A superintendent who is demoted keeps only the notes that they sent or got, even if they've replied to others.
- People may take any name, even "Superintendent" or a neighbor's, and a change shows on their old notes too. The page puts their apartment beside it.
- A name is shown on one line, with single spaces, and without control characters or marks that set the direction of text. One that has nothing else is shown as "Unnamed". In an email, an apartment's name is tidied in the same way.
- Floors run from -9 to 150, and positions from 1 to 99.
- Floors are counted without gaps. If a building has no 13th floor, enter 14A on floor 13, or it won't adjoin 12A.
- A note can say when something starts. That can't be more than an hour ago.
- A note that would reach nobody isn't sent, unless it's to the office.
- A superintendent who has an apartment chooses between writing from home and from the office, and starts from home.
- If that superintendent is moved out or demoted while writing, the form goes over to the origin that's left, and refuses the next press if that changes the people. If it happens just as they press, that press is refused too.
- From home, the topic suggests a reach until one is chosen. Clicking the suggested reach chooses it, so a later change of topic leaves it.
- From the office, a note starts out to the whole building. Picking an apartment, on the diagram or by name, changes that to "Just these homes". Choosing the whole building again unpicks them all, but unpicking the last one never chooses the whole building.
- Picking an apartment on the diagram empties the apartments' field if that holds its name. Changing to "From home" empties it too.
- Picks don't outlast a reload, and nor does a click on the suggested reach. What had been typed is then quoted in a notice, and not put back in the form.
- A note about picked apartments and its card say, for example, "About 4C, 2B and 2C · Above and below", from the top floor down and then along the hall. Both diagrams mark those apartments, and show none as the sender's.
- A note to the office has no ticks, totals or list of recipients. Its diagram shows only where it came from.
- On a phone, a note's replies and reply box come before its diagram.
- Each recipient, and each superintendent who is told, is emailed where the note came from, its topic and a link, unless they've turned that off or have yet to accept their invitation. When mail is backed up, senders take turns, and one sender's emails may wait behind their own earlier ones.
- One switch, "Email me when I get a note or a reply", covers both kinds of email. It's looked at when an email is about to go out, and a disabled account gets neither kind.
- Emails about replies wait in a line of their own, where the replies' authors take turns, so they don't hold up the news of a note.
- If the relay takes a reply's email and its answer is lost, the same email is sent again, with the same Message-ID so that a mailbox can drop the copy.
- An unread reply stops further emails about its thread even if it wasn't emailed itself, as when the switch was off. Someone who has the note on their screen is reading its replies, and so is emailed about each.
- A note can't be edited. Its sender corrects it with a reply, or settles it.
- A superintendent's reply is marked "Office", unless they sent the note from their apartment or it reached them there. Then it shows their apartment, even on their own note from the office.
- If two people in one apartment tick differently, it's shaded as affected. A tick stays when its owner moves out.
- A sent note's diagram has the sender's and the reached apartments as they were then, and the rest of the building as it is now. Someone who no longer has an apartment isn't shown the rest.
- An apartment with no residents' accounts is shown as vacant. Only such an apartment can be removed.
- Adding whole floors fills every empty position in them, and adds nothing if one of the new names is taken.
- The board puts the note that was sent or replied to most recently first. Its search takes up to 100 characters, and looks at notes, with the names that their picked apartments had, and not at replies.
