# Reviews

## 2027-01-08, of 564031b

The examples use the building in TICKET.md. Ann and Al live in 4C, Flo in 4B, Bo in 2C and Di in 1C, and Sam is the superintendent.

### What was tried

- **The built server, with a real SMTP relay:** a visitor, lost answers, a refused address among good ones, a stop and a kill while mail was going out, ten people replying at once, extreme numbers and dates, odd text, and invitations to disabled and existing accounts. With 500 homes, 1,000 people and 5,300 notes, the board took under 0.2 seconds.
- **The page, in scenes and in Chromium:** all five reaches, from home and from picked apartments, in six random buildings with gaps and basements, against a separate model. Also drafts after a reload, Back, a closed tab and a sign-out, hidden tabs, late and lost calls, and long outages of the relay.

No note opened for anyone whom the rules shut out, and no saved note, reply or tick was lost.

### Bugs, worst first

1. **Enter in the headline sends the note before the diagram has been on the screen.**
   - Input: at 390 by 800 pixels, Ann opens /write, meaning to complain to the office. She picks Noise, types the headline "Flo is too loud", and presses Enter. The details, the reach and the diagram all come after that field. The diagram starts 954 pixels down, and "The office only" is off the screen too.
   - Right: nothing is sent yet. SPEC.md says "A diagram shows who will get the note before it is sent", and a note can't be edited or deleted.
   - Seen: it's sent at once to the adjoining homes, so Flo gets it and is emailed. When Sam does the same, before he has picked an apartment, it goes to the whole building, and all eight residents are emailed.

2. **The page promises that a housemate won't be able to read a note, when they will.**
   - Input: Al is made a superintendent. Ann, who lives with him, chooses "The office only" and sends a note.
   - Right: the page doesn't make that promise. NOTES.md says that housemates can't read a note "unless they're superintendents. The page warns of that before it's sent."
   - Seen: it says "Only you and the superintendent will be able to read it. The people you live with won't." Al is then emailed, and opens the note.

3. **Emails are dropped if the relay is down for over three days, and the thread then stays silent.**
   - Input: Ann's leak has gone out to Bo and Di. The relay goes down, Bo replies, and Ann writes to the office. The relay is back 74 hours later, and a day after that Bo replies again.
   - Right: Ann is emailed about the first reply, and Sam about the note. NOTES.md says "It waits for a relay that's down", and neither it nor the ticket gives a limit.
   - Seen: nobody is emailed at all. Ann isn't told of the second reply either, since the first is unread. After 70 hours, both emails arrive.

4. **A note's email can arrive twice, as two different messages.**
   - Input: Ann writes to everything below. The relay takes each email, and either its answer is lost or the server is killed and restarted before it answers.
   - Right: Bo and Di each see one email. NOTES.md says "Nobody gets it twice for one note", and gives an exception only for a reply's email. If a second copy can't be ruled out, a mailbox should be able to drop it, as it can a reply's.
   - Seen: each gets two, with different Message-IDs. An orderly stop sent no copy. The ticket says that this email "stays as it is", so the owner may prefer to change the rule.

### For the owner to decide

Each of these follows the rules as they're written, or is a gap that they name, and could still hurt someone.

- **Replying and removing the reply gets round "A busy thread mustn't flood anyone".** Bo did that 20 times, and Ann got 20 emails, with nothing to read.
- **A note that's left on a screen counts as being read, with nobody there.** Ten replies in half a minute sent Ann ten emails, and none was left unread for her. With the tab hidden, she got one.
- **One missed email silences a thread.** An unread reply stops later emails even if its own never arrived, as in bug 3, and there's no reminder.
- **A reply's email can be sent twice,** though the ticket says that it must not be. In both cases of bug 4 it was, with the same Message-ID.
- **A resident can look like the office.** Bo named himself "Superintendent in the office", followed by 70 blank characters (U+2800). His note's heading then showed those words, with "in 2C" adrift on a later line. The diagram still showed 2C as the sender.

## 2027-01-08, a second review, of 3760b6d

The code is the same as in the review above, so its four bugs are still open. The building and the people are the same too. Ed lives in 2B, Hal in 1B and Gus in 3A.

### What was tried

- **The form for a note, in Chromium on the built server:** choices made twice and in odd orders, by mouse and by touch, a name that's typed and not picked, presses before the script has loaded, and a sender who is moved or demoted while writing. Also time zones, the days when the clocks change, and dates up to the year 9999.
- **The other screens:** joining with a taken or an invited address, two people editing one apartment, typing while a reply is being sent, quick ticks on a slow line, and bad addresses in the browser's bar. Buildings of 25 by 20 and 40 by 8 were looked at on a phone, and the list of people with 1,000 in it.
- **Accounts and saved data:** two superintendents demoting each other at once, 100 times, and restarts with ADMIN_EMAIL set to a disabled, an invited or a resident's address. The server refused to start on a journal that was cut short, altered or missing.

No note opened for anyone outside its saved audience, and nothing that was saved was lost. In all three bugs the diagram was right, and the rest of the form misled the sender.

### Bugs, worst first

1. **The form can show one reach as chosen, and send the note by another.**
   - Input: Ann opens /write and picks Leak, which suggests "Everything below". She clicks "Everything below", although it's already chosen. She then changes the topic to Noise, types a headline and sends it.
   - Right: the note goes by the reach that's shown as chosen. SPEC.md says that a resident "picks a reach", and a note can't be taken back.
   - Seen: "Everything below, 2 people" stays chosen, but the note goes to the adjoining homes. Flo gets it and is emailed, and Bo and Di get nothing. Clicking "Everything below" again doesn't help, until she has chosen some other reach first. The wrong choice also shows by touch, and in a scene.
   - From the office: Sam clicks "The whole building", which is already chosen, and then 2C on the diagram. "The whole building" stays chosen, even if he clicks it again, and only Bo gets the note.
   - With a private note: Hal is made a superintendent. He chooses "From the office", clicks "Everything below" twice, and goes back to "From home". "The office only" is then shown as chosen, and the note goes to his neighbors, Ed and Di.

2. **An apartment that's typed but not picked is ignored, and the note goes to the whole building.**
   - Input: Sam opens /write and types the headline "Your rent is late". Under "Which apartments is it about?", which says "Type a name", he types "2C". He doesn't press Enter or click the suggestion, and clicks "Send the note".
   - Right: it goes to 2C, or he's told that 2C hasn't been picked. A form shouldn't drop what's in one of its fields without a word, least of all when that widens the audience.
   - Seen: the field still says "2C" as he sends it, and all eight residents get the note and are emailed. Typing "2B, 2C" and pressing Enter picks neither, with the same result. If he picks 2B and only types 2C, it goes to Ed, and Bo is left out.

3. **When the recipients change, the refusal doesn't say so.**
   - Input: Ann is writing to the adjoining homes. Sam moves Gus into 3C, and a few seconds later she clicks "Send the note".
   - Right: she's told that the people who would get it have changed. NOTES.md says of this case and of a removed apartment, "The refusal says which of these happened."
   - Seen: "That wasn't saved, because this has changed since you opened it. Please check it and try again." It mentions neither the people nor the diagram. The words are the same when a superintendent is moved out while writing to "The office only", and the form has switched to "The whole building".

### For the owner to decide

Each of these follows the rules as they're written, or isn't covered by them, and could still hurt someone.

- **Someone who hasn't accepted an invitation looks like anyone else.** Ivy was invited to 3C, right under Ann. Ann's leak showed 3C lit, and then listed Ivy among those who got it, but Ivy wasn't emailed and couldn't sign in. Nothing tells Ann to go and knock.
- **Disabling an account doesn't undo abuse.** Flo sent 200 notes to 4C in a second, which made 400 emails. Once she was disabled, they still filled ten pages of Ann's board. Ann can't settle them, and Sam can only settle them one at a time, which leaves them readable.
- **A basement doesn't adjoin the floor above it, unless it's entered as floor 0.** "Add floors" names floor -1 "B1", as if it were just under floor 1. With Gus in B1C, Di's adjoining homes left him out. NOTES.md says that floors are counted without gaps, but the page doesn't.
- **"Add floors" doesn't ask first, and can't be undone.** Typing 33 for 3 added 121 apartments, each of which has to be opened and removed by itself.
- **Headlines stay in the browser's history.** After Ann signed out, Back showed nothing of her note to the office, but the list of visited pages still had its headline. A housemate who shares the computer can read that.
