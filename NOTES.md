# Notes

## Open questions about the spec

None.

## Rules that always hold

### Who may see and do what

| Person | Sees | Does |
|-|-|-|
| A visitor | The sign-in form | Joins, signs in, or resets their password |
| Someone with no apartment | The notes that they can read | Replies to those |
| A resident | Those, the building, and who lives where | Also writes from their apartment, to neighbors or the office, and ticks whether they're affected |
| A superintendent | All of that, and everyone's email address | Also writes from the office, and is the only one who changes the apartments, who lives in them, or other people's accounts |

- A note, its replies and its ticks can be read by its sender, its recipients and whoever is a superintendent now. Nobody else can tell that it exists. So someone who moves out keeps their threads, later replies included, and someone who moves in gets none. Living with the sender gives no way in. A new superintendent reads the earlier notes, and one who is demoted loses other people's, even after replying to them.
- Anyone but a superintendent who is signed in and opens /building or /people is told "You don't have permission to do that."

### The building

- No two apartments have the same floor and position, or the same name.
- Nobody lives in two apartments, or in one that doesn't exist.

### Whom a note goes to

- Adjoining means directly beside, above or below. It never includes a diagonal neighbor, and never skips an empty position.
- Above and below mean the same position on the other floors, past empty positions too.
- A note is sent in its sender's own name, from the apartment that they live in or from the office. One from the office is to the whole building, or about 1 to 20 picked apartments.
- A note about picked apartments reaches each of them, lived in or vacant, and whatever its reach covers from any of them. "Just these homes" covers nothing more. A home that's covered twice counts once.
- A note's recipients are everyone who lives in the reached apartments when it's sent, and nobody else. A note that would have none isn't sent, unless it's to "The office only", which reaches no apartment.
- Once a note is sent, its words, its recipients and the names of its apartments never change, whoever moves and however the building is rearranged.

### The form for a note

- A note is sent with the origin, topic and reach that the form shows as chosen, after any clicks in any order.
- Only "Send the note" sends it, by click, touch, or keyboard while it has the focus. Enter makes a new line in the details, and picks an apartment in that field.
- It goes to the people whom the diagram showed. If they've changed, however long ago, the refusal is "The people who would get this have changed. Check the diagram, and send it again.", and what was typed stays. If a picked apartment has been removed, the refusal says that instead.
- While the apartments' field is shown and holds anything but spaces, nothing is sent, whatever else is picked. Leaving the field doesn't clear it. The button is disabled, and beside it the page says "Pick the apartment that you typed, or clear it, to send the note."
- The form never says that someone won't be able to read a note if their present role lets them. On a note from a shared home it says "The people you live with won't.", or, if one of the others is a superintendent, "Someone you live with is a superintendent, and will be able to read it." An open form follows a change of role within about two seconds.

### Threads

- A note has one thread, which its readers share. Wherever the reply box is shown, this is right beside it: "The sender, the superintendent and everyone who got this note can read your reply, even if they move out." On a note to the office, it's "Only the sender and the superintendent can read your reply."
- Any reader of a note may reply, in their own name, and nobody else may. A reply is never reworded. Only its author or a superintendent removes it.
- Beside a reply is the apartment that its author sent the note from or got it in, as it was then. If there's none, it's marked "Office".
- Only a recipient ticks whether they're affected, only for themselves, and only while they live where they got the note.
- An apartment is shaded as affected exactly when someone who got the note there has ticked so, even if a housemate disagrees or they've since moved out. The totals under a diagram count homes, and not people.
- Only its sender or a superintendent settles or reopens a note. A settled note takes no replies or ticks.

### Who is emailed

Only a new note or a new reply causes an email about a thread. Nobody is emailed about what they wrote themselves, and nobody is chosen twice.

- For a note, it's the recipients. For a note to the office or a leak from an apartment, it's also those who are superintendents when it's sent, which doesn't make them recipients. Before such a leak is sent, the page says "The office is told about every leak."
- For a reply, it's the note's sender and everyone who has replied before, even if that reply has been removed. Anyone who already has an unread reply in the thread is left out. As on the board, a removed reply isn't unread, and nor is one's own.
- When an email is about to go out, it's dropped if that person can no longer read the note, is disabled, has yet to accept their invitation, or has turned off "Email me when I get a note or a reply". Removing the reply, reading it or settling the note doesn't take it back.
- An email waits for a relay that's down. README.md's limits say when one is given up, or arrives twice.

### What an email says

- It has nobody's name, and nothing that a resident typed. After its first line come only a link to the note, and a line on turning emails off.
- A note's email has its topic in the subject. It begins "The office has sent you a note." only if the note is from the office. For one from an apartment, even a superintendent's, it begins "A neighbor in 3C has sent you a note.", with the name that the apartment had when the note was sent.
- A reply's email has "Re: " and then that same subject. It begins "There's a new reply to a note that you sent or replied to."

## Other rules that a user would notice

### People

- Disabling an account, or withdrawing an invitation, also moves that person out. Enabling the account doesn't move them back in.
- Someone who has been invited to an apartment counts as living there, and finds its notes waiting when they accept. If the invitation is withdrawn, a later account with that address doesn't get them.
- Inviting an address again before it has accepted sends a new link, and replaces the name. It moves them if an apartment is picked, and otherwise leaves them where they are.
- People may take any name, even "Superintendent" or a neighbor's, and a change shows on their old notes too. The page puts their apartment beside it.
- A name is shown on one line, with single spaces, and without control characters or marks that set the direction of text. One that has nothing else is shown as "Unnamed". In an email, an apartment's name is tidied in the same way.

### Apartments

- Floors run from -9 to 150, and positions from 1 to 99.
- Floors are counted without gaps. If a building has no 13th floor, enter 14A on floor 13, or it won't adjoin 12A.
- Adding whole floors fills every empty position in them, and adds nothing if one of the new names is taken.
- An apartment with no residents' accounts is shown as vacant. Only such an apartment can be removed.

### Writing

- A note can say when something starts. That can't be more than an hour ago.
- A superintendent who has an apartment chooses between writing from home and from the office, and starts from home. If they're demoted while writing from the office, the form goes over to their home, and refuses the next press if that changes the people. If it happens just as they press, that press is refused too. README.md's limits say what happens if they're moved out.
- From home, the topic suggests a reach until one is chosen. Clicking the suggested reach chooses it, so a later change of topic leaves it.
- From the office, a note starts out to the whole building. Picking an apartment, on the diagram or by name, changes that to "Just these homes". Choosing the whole building again unpicks them all, but unpicking the last one never chooses the whole building.
- Picking an apartment on the diagram empties the apartments' field if that holds its name. Changing to "From home" empties it too.
- A reload keeps what was typed and chosen, unless an apartment was picked or the suggested reach was clicked. The form then starts over, and a notice quotes what had been typed.

### Reading, and email

- The board puts the note that was sent or replied to most recently first. Its search takes up to 100 characters, and looks at notes, with the names that their picked apartments had, and not at replies.
- A sent note's diagram has the sender's and the reached apartments as they were then, and the rest of the building as it is now. Someone who no longer has an apartment isn't shown the rest.
- A note about picked apartments and its card say, for example, "About 4C, 2B and 2C · Above and below", from the top floor down and then along the hall. Both diagrams mark those apartments, and show none as the sender's.
- A note to the office has no ticks, totals or list of recipients. Its diagram shows only where it came from.
- On a phone, a note's replies and reply box come before its diagram.
- Someone who has a note on their screen is reading its replies, and so is emailed about each.
- When mail is backed up, senders take turns, and one sender's emails may wait behind their own earlier ones. Emails about replies wait in a line of their own, so they don't hold up the news of a note.
