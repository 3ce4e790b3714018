# Reviews

## 9 January 2027, at 810907c
Two bugs, both small. I found no way to make two promises for one listed poem clash, to lose a saved move, or to show an editor another's name or fee.

### What I tried
- **The built server, under load.** Ten editors and three callers as the translator made about 18,000 random moves at once, with repeats and four `kill -9`s. A model written apart from the program checked the schedule, the ruled-out lists and the nearest month in 1,300 messages.
- **Strangers and accounts.** The translator's queries as a visitor and as an editor, inviting a member, joining while invited, and giving an editor's address as ADMIN_EMAIL.
- **The page.** Another person's change while accepting, suggesting, revising, removing or deleting. A month that turns while it's open, a message left in a closed dialog, 13 ways of typing a fee, the longest names on a phone, and random clicks in three tabs.
- **Odd text.** Korean, emoji, control characters and mail headers in titles, through to a real SMTP listener. Accented and Korean magazines in the acknowledgments.
- **Size.** With 400 poems, about 4,800 offers and 1,200 records, Desk opens in Chromium in 2 s. Offers, Books, the catalog and a poem with 60 offers each open in under half a second. I didn't repeat README.md's crowd of 600 accounts, or try an upgrade or a backup.

### Bugs
Both start on 1 March 2027, with a book dated 14 March 2028.

**1. Another style of quotes lists a poem twice, so two magazines can be promised it first.**
- **Input:** In Books, add `Song of “Arirang”` by Kim Sowol, and then `Song of ‘Arirang’` by Kim Sowol. Ann offers for one and Bo for the other, each to be first in June 2027 with 3 exclusive months. Accept both.
- **Right answer:** The second listing is refused with "You've already listed this poem". NOTES.md says that "the style of quotes" makes no difference, "since each copy could be promised to a different magazine". Double and single quotes are the American and British styles.
- **What it did:** It listed both, and accepted both offers with no warning.
- **More cases:** It also lists `„Arirang“`, `«Arirang»` and `「Arirang」` beside `"Arirang"`. It lists "Flower" by `Kim Chʻun-su` (U+02BB, as library catalogs write it) beside `Kim Ch'un-su`, though it refuses `Kim Ch’un-su`. In the acknowledgments, `Ch'ŏngju Review` and `Chʻŏngju Review` get a line each.

**2. The form that corrects a record can name that record as the magazine in its own way.**
- **Input:** Accept Granta's offer for June 2027, and record a printing in Azalea for June 2027. Neither is first or has exclusive months. Press Correct on Azalea's record, and tick "It was promised first publication".
- **Right answer:** "Granta has it in June 2027, so this wouldn't be first." NOTES.md says that a clash names the magazine that's in the way.
- **What it did:** The form said "Azalea has it in June 2027, so this wouldn't be first." Saving was rightly refused, naming Granta, and then both sentences were on the form.
- **Another case:** Record Azalea and then Granta, both for June 2027, and give Azalea 2 exclusive months. The form says "Azalea prints it in June 2027, during those exclusive months."

### For the owner to decide
I saw each of these. None breaks a written rule, but each could hurt someone.

1. **Should it ask before a poem is moved into a printed book?** One wrong choice in "Edit this poem" moved "The Road", which had an open offer to be first, into a published book. Nothing warned of it. Moving it back is refused with "This poem has already appeared in…", and its title stays taken, so it can never be offered as a first again.
2. **Should the button decline an offer whose own month still works?** Ann offered September and was suggested March. In April she was declined with "That month has passed. The nearest month that works is April 2027.", beside terms that read "September 2027", which was still free. The ticket asks for this, but the list doesn't tell the translator that taking back the suggestion would save the offer.
3. **Should an offer be stopped if the poem's title changes under it?** While Ann filled in her first offer for "The Road", it was changed to "Flower" by another poet. The heading changed, but her offer went through with no notice, mail or "Formerly".
4. **Should the revising form show an answer that arrives?** While Ann was revising, the translator suggested August, with a message. Her first press was stopped with "Please check it", but the form showed nothing of the message. Her second press ended the suggestion.
5. **Should an editor who has used all 30 offers be told a month that works?** Ann was told November, was shown "Make another offer", and was refused only when she sent it.
6. **May a saved reason outlast the record that caused it?** This is NOTES.md's open question 14. After the record was removed, Ann still read "Another magazine has it exclusively for June to August 2027", though those months were free.

These still work as the owner decided in NOTES.md.
- A printed poem can be promised as a first by saying that its book isn't out (question 7), or that its record was mistaken. If it has had no offer or record, it can also be deleted from a published book and listed again (12).
- Agreeing to a suggestion let a $5 offer rule out a later one of $900 (9).
- The translator can end a coming deal alone, by disabling its editor, cancelling it and enabling them again (5).

## 9 January 2027, at 32b75ce
This looked where the review above didn't. Two more bugs, both small, and both in what the page says. I found no clash, no lost move and no leak. The code hasn't changed since that review, so its bugs still stand.

### What I tried
- **Upgrades.** Data that was saved by the builds of 56b02bf, 961b630 and 45770d5 kept its offers, deals and sessions. A mail that 56b02bf had left waiting was sent. The old builds refuse data with a record, and the new one refuses two poems that now count as the same, without changing either.
- **The data folder.** A second server on it, a link to it, a missing one with DATA_THERE, and a journal that's cut short, which is refused after a clean stop and logged after a kill.
- **Mail.** A relay that defers or refuses one editor's address, which held up nobody else. No mail settings, and three forms of SITE_URL.
- **Accounts.** Two translators demoting each other at once, 300 times. Invitations that are sent again, promoted, demoted or disabled. Old cookies and reset links after a disabling, guessing who has an account, a demoted translator's open page, and a second editor at a browser with an unsent offer.
- **The page.** A confirmation whose record is renamed, or whose offer is withdrawn and made again, and a suggestion that changes under "Agree". The searches, filters, sorting and totals of the catalog and of Offers. Fees and dates in other languages and another time zone, acknowledgments that change while they're open, and a book ten years ahead.
- **The crowd,** in Chromium: about 600 accounts, each with an offer for 60 poems, though with no messages. See question 4.
- **Not tried:** a backup. `stet release` passes, but `stet deploy docker`, which writes out/backup, needs a tool that wasn't installed.

### Bugs
Both start on 1 March 2027, with "The Road" in a book dated 14 March 2028.

**1. Accepting an offer for this month says that the deal can be undone, though nobody can undo it.**
- **Input:** Ann offers to be first in March 2027, with 12 exclusive months. Press "Accept offer".
- **Right answer:** The confirmation says that this is final, or at least doesn't say otherwise. By NOTES.md's question 5, a deal can only end before its month begins, and this one's has begun.
- **What it did:** It said "Only they can undo this, unless their account is disabled." After accepting, Ann had no Release button, and her release was refused as too late. So was the translator's cancelling, once she was disabled. The poem is then held until the book.

**2. "Only poems I could print first" lists poems that the editor can't make an offer for.**
- **Input:** Ann's offer is declined, and the poem is closed to new offers. In Poems, she turns on that switch.
- **Right answer:** "No poem matches that", since NOTES.md gives her no way to offer again.
- **What it did:** It listed "The Road", with "Closed to new offers." on its card. An offer from her is refused.
- **Another case:** Ann has a deal for September 2027 that needn't be first. The poem is listed, and its card says "You could be first, up to August 2027." Her offer to be first in June is refused with "This offer has been accepted, so it can't be changed."

### For the owner to decide
I saw each of these. None breaks a written rule, but each could hurt someone.

1. **Should disabling a translator end the invitations that they sent?** Pat invited a second address as a translator, and was then disabled. That link still worked, and gave a translator's account, which can read every fee and disable the owner. People lists such an invitation, but not who sent it.
2. **Should "Agree" and "Withdraw" ask first, as "Accept" and "Release" do?** When a suggestion arrived, "Agree to March 2027" appeared over part of where "Revise offer" had been. One press made the deal, which was final since March had begun. One press of "Withdraw" on a closed poem is final too, and nothing says so.
3. **Should the Korean title help to catch a second listing?** "The Road" (길) by `Kim Sowol` and "The Road" (길) by `Kim So-wol` were both listed with no warning, and each was promised first to a different editor for June 2027. NOTES.md says that other spellings differ, but Korean names have many.
4. **Is Desk usable enough in a crowd?** README.md only warns of a poem's screen. One network address made 600 accounts and 36,000 offers in under two minutes. Desk, which is the translator's first screen, then took 14 s to open in Chromium, and over a minute to show that an offer had been withdrawn. With 170 accounts it took 4 s and 3 s. In one run at 590, with mail still going out, I gave up on Desk after 100 s, but that didn't recur. Books, Offers and a poem's screen each opened in under 2 s.
5. **Should "Your offers" name the poet?** Ann offered the same terms for "Self-Portrait" by Yun Dong-ju and by Seo Jeong-ju, and one was accepted. Her two rows differed only in their status, so she has to open one to learn which poem she may print.
