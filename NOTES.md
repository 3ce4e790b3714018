# Notes

## Open questions
The brief leaves these open. Each says what the app does until the owner decides otherwise.

11. **Should an editor see a title that was given up before their own first offer?** They don't. A former title is only kept if somebody had offered, so it would tell them of another's offer that may never have been accepted, and the rule against that comes first. They see each pair that the poem has given up since they first offered. The alternative is to show them all, and accept that hint.
12. **Is deleting a poem a way of moving it out of a printed book?** No. As before, a poem that has had no offer can be deleted or retitled in any book, so that a mistaken listing can be mended. It could then be listed in a later book, and promised as a first. The alternative is to refuse the deletion, and to keep the names of a printed book's poems taken.

## Questions that the owner has decided
1. **When do exclusive months start?** With the publication month, which counts as one of them. Three months for a June issue are June, July and August. Both sides see the months spelled out before they agree.
2. **Is the same month "before" a first publication?** Yes. An offer has a month and no day, so nobody could tell which came first. A magazine that has to be first needs an earlier month than everyone else, the book included.
3. **Does the book have exclusive months of its own?** "That includes the book" certainly binds the book. In case it also protects it, the translator can give a book exclusive months. It has none unless they do.
4. **Who is "another publisher"?** Another account. Anyone can type a magazine's name, so two editors of one magazine count as two publishers. Nothing stops one person from holding an editor's account and a translator's.
5. **Can an acceptance be undone?** Until its month begins, by the editor's release, which needs no consent, or by the translator's cancelling it while that editor is disabled.
6. **What becomes of an editor's offers when they're made a translator?** They stay, and it takes another translator to accept one or suggest a month for it. Their page no longer has an editor's buttons, so to agree, withdraw or release there, they have to be made an editor again. The poem's page calls their own deal "Another magazine".
7. **Can a book be put off once its date has passed?** Only if the translator confirms that it hasn't come out, and never once they've marked it as published.
8. **Can a poem be retitled once it has offers?** Yes, and its poet can be changed too, but the old pair stays its own.
9. **Is a suggestion binding, whatever else has been offered?** Yes, until it's taken back. If the editor agrees, a $5 offer can rule out a $900 one that the translator has never seen.
10. **Should strangers be able to join?** Yes, with any address that they can read. README.md says how many the desk can bear, and how to go to invitations only.

## Rules that must always hold
### The schedule
- Nothing is scheduled before a promised first publication, or in the same month.
- Nothing is scheduled inside another publisher's exclusive months.
- Both rules include the book. No acceptance gets in the book's way, and neither a book nor a poem in it can be moved so that it breaks a promise.
- Nothing is promised for a month that has passed.
- Every accepted offer holds its months, and nothing else but the book holds any.

### Books and poems
- A published book stays published, and its date never changes.
- No poem moves out of a book that's published or whose date has passed.
- No poem takes a title and poet that another has had since its first offer.

### Agreements
- A deal takes both sides, and they're two accounts. Either the translator accepts the editor's terms, or the editor agrees to the translator's month with the rest of their terms unchanged.
- Only its editor can change an offer's terms or reopen one that has ended, and only the translator can suggest a month.
- An accepted offer stays as it is until it ends. It ends only before its month begins: by its editor's release, or by the translator's cancelling it while that editor is disabled.
- A disabled editor's offer isn't accepted or given a suggestion.
- An offer's earlier history never changes.
- Nobody answers an offer that has changed since they saw it. Nor does the translator accept one without having been shown every offer that it rules out. An editor's agreeing to a suggestion can rule out an offer that came after it, or while it was being written, and the desk shows that while the suggestion is open.

### Who sees and does what
- **A visitor** can join or sign in, and sees nothing else.
- **An editor** sees the listed poems, their book dates, the months that are unavailable, and their own offers. They make, revise and withdraw those, agree to a suggested month, and release a poem.
- An editor never sees another editor's name, magazine, fee or messages, and is shown nothing of another's offer until it's accepted, and then only its months.
- **The translator** sees everything. Only they list books and poems, answer offers, cancel deals, and invite, disable or promote people. They don't make offers.

## Other rules that a user would notice
- Whoever joins is an editor. The first translator comes from the server's settings, and can make someone else a translator, who then shares the whole desk. An offer's history doesn't say which translator answered it.
- An editor who has been made a translator can't revise their offers, but can decline one of their own, or take back a suggestion that was made for it.
- The translator's screens mark a disabled editor's offers and deals. Disabling ends nothing: such an offer is still among those to answer and those that others rule out. It can be declined, and a suggestion for it can be taken back.
- Cancelling a deal takes a reason of 1 to 1,000 characters, not all blank. It ends as a released one does, but reads "Cancelled". The reason is in its history, which the editor can read if they're enabled again. They're mailed about it though they're disabled, without the reason.
- An editor has one offer for each poem. Offering again after it was declined, withdrawn, released or cancelled carries on the same history. They can send it up to 30 times, counting revisions.
- An offer for an unavailable month is refused, with the reason. One that's ruled out later stays open, so that it can be moved.
- A suggestion holds no months. If the editor agrees while the month still works, the deal is made at once. Until then the translator can take it back, and the offer counts as one for the suggested month.
- An offer can be for this month or any of the next 35, with up to 36 exclusive months. A magazine that needn't be first can print a poem after the book.
- Each move is mailed to the other side, with a link and the poem's title, but no name, fee or message. A translator isn't mailed until they've accepted their invitation, and mail that's still waiting is dropped if they're demoted or disabled. An editor isn't mailed when someone else's deal rules their offer out, though their page says so.
- A change of title or poet is mailed, with the old pair and the new, to each editor with an open or accepted offer who isn't disabled. Nobody is mailed if the pairs compare as the same.
- Months and dates turn over at midnight UTC.
- A fee is in dollars (US, Canadian or Australian), pounds, euros or whole won, and may be nothing. Currencies are never converted, so a total has a part for each.
- A book's date has to be from today to ten years ahead when it's set. Once its date has passed, which is from the next day, it can only be put off if the translator confirms that it hasn't come out.
- From its date on, the translator can mark a book as published, after confirming that this is final. Its title and exclusive months can still be edited, and poems added to it. Desk and Books ask "Has it come out?" of each unmarked book whose date has passed.
- A poem is in one book. Moving a book warns of the open offers that it would rule out, but moving a poem doesn't.
- The same title by the same poet can't be listed twice, since each copy could be promised to a different magazine. Case, extra spaces, invisible characters, full-width letters and the style of quotes make no difference, but accents and other spellings do. The refusal names the listed poem as it is now. A poem can take back a title and poet of its own, and a pair that it gave up before its first offer is free.
- A poem's page on the desk shows all of its former titles and poets. An editor's shows those given up since their first offer, whatever became of that, and the translator's preview of it shows none.
- A poem that has had an offer can't be deleted, but can be closed to new offers. Only editors who have made one still see it. A book can be deleted once it has no poems.
