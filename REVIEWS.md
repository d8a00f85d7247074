# Reviews

## 2027-01-08, of 564031b

The examples use the building in TICKET.md. Ann and Al live in 4C, Flo in 4B, Bo in 2C and Di in 1C, and Sam is the superintendent.

### What was tried

- **The built server, with a real SMTP relay:** a visitor, lost answers, a refused address among good ones, a stop and a kill while mail was going out, ten people replying at once, extreme numbers and dates, odd text, and invitations to disabled and existing accounts. With 500 homes, 1,000 people and 5,300 notes, the board took under 0.2 seconds.
- **The page, in scenes and in Chromium:** all five reaches, from home and from picked apartments, in six random buildings with gaps and basements, against a separate model. Also drafts after a reload, Back, a closed tab and a sign-out, hidden tabs, late and lost calls, and long outages of the relay.

No note opened for anyone whom the rules shut out, and no saved note, reply or tick was lost.

### Bugs, worst first

1. **Enter in the headline sends the note before the diagram has been on the screen.**
   - Input: at 390 by 800 pixels, Ann opens /write, meaning to complain to the office. She picks Noise, types the headline "Flo is too loud", and presses Enter. The details, the reach and the diagram all come after that field. The diagram starts 954 pixels down, and "The office only" is off the screen too.
   - Right: nothing is sent yet. SPEC.md says "A diagram shows who will get the note before it is sent", and a note can't be edited or deleted.
   - Seen: it's sent at once to the adjoining homes, so Flo gets it and is emailed. When Sam does the same, before he has picked an apartment, it goes to the whole building, and all eight residents are emailed.

2. **The page promises that a housemate won't be able to read a note, when they will.**
   - Input: Al is made a superintendent. Ann, who lives with him, chooses "The office only" and sends a note.
   - Right: the page doesn't make that promise. NOTES.md says that housemates can't read a note "unless they're superintendents. The page warns of that before it's sent."
   - Seen: it says "Only you and the superintendent will be able to read it. The people you live with won't." Al is then emailed, and opens the note.

3. **Emails are dropped if the relay is down for over three days, and the thread then stays silent.**
   - Input: Ann's leak has gone out to Bo and Di. The relay goes down, Bo replies, and Ann writes to the office. The relay is back 74 hours later, and a day after that Bo replies again.
   - Right: Ann is emailed about the first reply, and Sam about the note. NOTES.md says "It waits for a relay that's down", and neither it nor the ticket gives a limit.
   - Seen: nobody is emailed at all. Ann isn't told of the second reply either, since the first is unread. After 70 hours, both emails arrive.

4. **A note's email can arrive twice, as two different messages.**
   - Input: Ann writes to everything below. The relay takes each email, and either its answer is lost or the server is killed and restarted before it answers.
   - Right: Bo and Di each see one email. NOTES.md says "Nobody gets it twice for one note", and gives an exception only for a reply's email. If a second copy can't be ruled out, a mailbox should be able to drop it, as it can a reply's.
   - Seen: each gets two, with different Message-IDs. An orderly stop sent no copy. The ticket says that this email "stays as it is", so the owner may prefer to change the rule.

### For the owner to decide

Each of these follows the rules as they're written, or is a gap that they name, and could still hurt someone.

- **Replying and removing the reply gets round "A busy thread mustn't flood anyone".** Bo did that 20 times, and Ann got 20 emails, with nothing to read.
- **A note that's left on a screen counts as being read, with nobody there.** Ten replies in half a minute sent Ann ten emails, and none was left unread for her. With the tab hidden, she got one.
- **One missed email silences a thread.** An unread reply stops later emails even if its own never arrived, as in bug 3, and there's no reminder.
- **A reply's email can be sent twice,** though the ticket says that it must not be. In both cases of bug 4 it was, with the same Message-ID.
- **A resident can look like the office.** Bo named himself "Superintendent in the office", followed by 70 blank characters (U+2800). His note's heading then showed those words, with "in 2C" adrift on a later line. The diagram still showed 2C as the sender.
