# Reviews

## 9 January 2027, at 810907c
Two bugs, both small. I found no way to make two promises for one listed poem clash, to lose a saved move, or to show an editor another's name or fee.

### What I tried
- **The built server, under load.** Ten editors and three callers as the translator made about 18,000 random moves at once, with repeats and four `kill -9`s. A model written apart from the program checked the schedule, the ruled-out lists and the nearest month in 1,300 messages.
- **Strangers and accounts.** The translator's queries as a visitor and as an editor, inviting a member, joining while invited, and giving an editor's address as ADMIN_EMAIL.
- **The page.** Another person's change while accepting, suggesting, revising, removing or deleting. A month that turns while it's open, a message left in a closed dialog, 13 ways of typing a fee, the longest names on a phone, and random clicks in three tabs.
- **Odd text.** Korean, emoji, control characters and mail headers in titles, through to a real SMTP listener. Accented and Korean magazines in the acknowledgments.
- **Size.** With 400 poems, about 4,800 offers and 1,200 records, Desk opens in Chromium in 2 s. Offers, Books, the catalog and a poem with 60 offers each open in under half a second. I didn't repeat README.md's crowd of 600 accounts, or try an upgrade or a backup.

### Bugs
Both start on 1 March 2027, with a book dated 14 March 2028.

**1. Another style of quotes lists a poem twice, so two magazines can be promised it first.**
- **Input:** In Books, add `Song of “Arirang”` by Kim Sowol, and then `Song of ‘Arirang’` by Kim Sowol. Ann offers for one and Bo for the other, each to be first in June 2027 with 3 exclusive months. Accept both.
- **Right answer:** The second listing is refused with "You've already listed this poem". NOTES.md says that "the style of quotes" makes no difference, "since each copy could be promised to a different magazine". Double and single quotes are the American and British styles.
- **What it did:** It listed both, and accepted both offers with no warning.
- **More cases:** It also lists `„Arirang“`, `«Arirang»` and `「Arirang」` beside `"Arirang"`. It lists "Flower" by `Kim Chʻun-su` (U+02BB, as library catalogs write it) beside `Kim Ch'un-su`, though it refuses `Kim Ch’un-su`. In the acknowledgments, `Ch'ŏngju Review` and `Chʻŏngju Review` get a line each.

**2. The form that corrects a record can name that record as the magazine in its own way.**
- **Input:** Accept Granta's offer for June 2027, and record a printing in Azalea for June 2027. Neither is first or has exclusive months. Press Correct on Azalea's record, and tick "It was promised first publication".
- **Right answer:** "Granta has it in June 2027, so this wouldn't be first." NOTES.md says that a clash names the magazine that's in the way.
- **What it did:** The form said "Azalea has it in June 2027, so this wouldn't be first." Saving was rightly refused, naming Granta, and then both sentences were on the form.
- **Another case:** Record Azalea and then Granta, both for June 2027, and give Azalea 2 exclusive months. The form says "Azalea prints it in June 2027, during those exclusive months."

### For the owner to decide
I saw each of these. None breaks a written rule, but each could hurt someone.

1. **Should it ask before a poem is moved into a printed book?** One wrong choice in "Edit this poem" moved "The Road", which had an open offer to be first, into a published book. Nothing warned of it. Moving it back is refused with "This poem has already appeared in…", and its title stays taken, so it can never be offered as a first again.
2. **Should the button decline an offer whose own month still works?** Ann offered September and was suggested March. In April she was declined with "That month has passed. The nearest month that works is April 2027.", beside terms that read "September 2027", which was still free. The ticket asks for this, but the list doesn't tell the translator that taking back the suggestion would save the offer.
3. **Should an offer be stopped if the poem's title changes under it?** While Ann filled in her first offer for "The Road", it was changed to "Flower" by another poet. The heading changed, but her offer went through with no notice, mail or "Formerly".
4. **Should the revising form show an answer that arrives?** While Ann was revising, the translator suggested August, with a message. Her first press was stopped with "Please check it", but the form showed nothing of the message. Her second press ended the suggestion.
5. **Should an editor who has used all 30 offers be told a month that works?** Ann was told November, was shown "Make another offer", and was refused only when she sent it.
6. **May a saved reason outlast the record that caused it?** This is NOTES.md's open question 14. After the record was removed, Ann still read "Another magazine has it exclusively for June to August 2027", though those months were free.

These still work as the owner decided in NOTES.md.
- A printed poem can be promised as a first by saying that its book isn't out (question 7), or that its record was mistaken. If it has had no offer or record, it can also be deleted from a published book and listed again (12).
- Agreeing to a suggestion let a $5 offer rule out a later one of $900 (9).
- The translator can end a coming deal alone, by disabling its editor, cancelling it and enabling them again (5).
