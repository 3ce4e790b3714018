# Notes

## Open questions
The brief leaves these open. Each says what the app does until the owner decides otherwise.

15. **Should the tables of offers ignore the style of quotes too?** Their search and their filter of magazines are Stet's own, and go by the marks that were typed, so `Ch'ŏngju Review` and `Chʻŏngju Review` are two choices in the filter. They decide no listing or deal, so they aren't taken to be comparing names.

## Questions that the owner has decided
1. **When do exclusive months start?** With the publication month, which counts as one of them. Three months for a June issue are June, July and August. Both sides see the months spelled out before they agree.
2. **Is the same month "before" a first publication?** Yes. An offer has a month and no day, so nobody could tell which came first. A magazine that has to be first needs an earlier month than everyone else, the book included.
3. **Does the book have exclusive months of its own?** "That includes the book" certainly binds the book. In case it also protects it, the translator can give a book exclusive months. It has none unless they do.
4. **Who is "another publisher"?** Another account. Anyone can type a magazine's name, so two editors of one magazine count as two publishers. So does each record of an outside printing, whatever its name. Nothing stops one person from holding an editor's account and a translator's.
5. **Can an acceptance be undone?** Until its month begins, by the editor's release, which needs no consent, or by the translator's cancelling it while that editor is disabled.
6. **What becomes of an editor's offers when they're made a translator?** They stay, and it takes another translator to accept one or suggest a month for it. Their page no longer has an editor's buttons, so to agree, withdraw or release there, they have to be made an editor again. The poem's page calls their own deal "Another magazine".
7. **Can a book be put off once its date has passed?** Only if the translator confirms that it hasn't come out, and never once they've marked it as published.
8. **Can a poem be retitled once it has offers?** Yes, and its poet can be changed too, but the old pair stays its own.
9. **Is a suggestion binding, whatever else has been offered?** Yes, until it's taken back. If the editor agrees, a $5 offer can rule out a $900 one that the translator has never seen.
10. **Should strangers be able to join?** Yes, with any address that they can read. README.md says how many the desk can bear, and how to go to invitations only.
11. **Should an editor see a title that was given up before their own first offer?** No, since it would tell them of another's offer or of a record. They see each pair that the poem has given up since they first offered.
12. **Is deleting a poem a way of moving it out of a printed book?** No. A poem that has had no offer or record can be deleted or retitled in any book, so that a mistaken listing can be mended, though it could then be listed in a later book.
13. **When a record's months are changed, which offers does it "rule out"?** Each that could be a deal without the record, but not with it in its new months. So the list includes an offer that its old months ruled out too, and the translator isn't led to think that the change frees it.
14. **May a saved reason name months that have since been freed?** Yes. A ruled-out offer's message is saved as it was, so "Another magazine has it exclusively for June to August 2027" stays in that editor's history after the deal ends or the record is removed. It's what their own page said at that moment, and doesn't tell a record from a deal.

## Rules that must always hold
### The schedule
- Nothing is scheduled before a promised first publication, or in the same month.
- Nothing is scheduled inside another publisher's exclusive months.
- Both rules include the book, and cover records as they do deals, even in the past. No acceptance or record gets in the book's way, and neither a book nor a poem in it can be moved so that it breaks a promise.
- No deal is made for a month that has passed.
- Every accepted offer holds its months, as does every record until it's removed, and nothing else but the book holds any.

### Books and poems
- A published book stays published, and its date never changes.
- No poem moves out of a book that's published or whose date has passed.
- No poem moves into such a book unless the translator has confirmed it.
- No two listings differ only in the style of their quotes or apostrophes.
- No poem takes a title and poet that another has had since its first offer or record.

### Agreements
- A deal takes both sides, and they're two accounts. Either the translator accepts the editor's terms, or the editor agrees to the translator's month with the rest of their terms unchanged.
- Only its editor can change an offer's terms or reopen one that has ended, and only the translator can suggest a month.
- An accepted offer stays as it is until it ends. It ends only before its month begins: by its editor's release, or by the translator's cancelling it while that editor is disabled.
- A disabled editor's offer isn't accepted or given a suggestion.
- An offer's earlier history never changes.
- Nobody answers an offer that has changed since they saw it. Nor does the translator accept one without having been shown every offer that it rules out. An editor's agreeing to a suggestion can rule out an offer that came after it, or while it was being written, and the desk shows that while the suggestion is open.
- Declining a poem's ruled-out offers together declines every one that the translator was shown, or none. It's refused if those offers or their messages have changed since they were listed.
- It never declines an offer that could still go ahead, and changes no deal, record or other poem.

### Records of outside printings
- Once its month has begun, a record's month, exclusive months and "first" are never changed, nor is it removed, unless the translator confirms that it was mistaken.
- A record is never deleted, and one that's removed never changes again.
- Each change adds one dated line to a record's history, and the earlier lines never change.
- A record changes no offer, and mails nobody.
- Nobody changes a record that has changed since they saw it. Nor does the translator save one, or change its months, without having been shown every open offer that it rules out.

### Who sees and does what
- **A visitor** can join or sign in, and sees nothing else.
- **An editor** sees the listed poems, their book dates, the months that are unavailable, and their own offers. They make, revise and withdraw those, agree to a suggested month, and release a poem.
- An editor never sees another editor's name, magazine, fee or messages, and is shown nothing of another's offer until it's accepted, and then only its months.
- An editor learns nothing of a record but the months that it holds, which look like another editor's deal. They learn nothing of a removed one.
- **The translator** sees everything. Only they list books and poems, answer offers, cancel deals, keep records, read the acknowledgments, and invite, disable or promote people. They don't make offers.
- Once a translator who has joined is disabled or demoted, no earlier invitation to be a translator still works.

## Other rules that a user would notice
- Whoever joins is an editor. The first translator comes from the server's settings, and can make someone else a translator, who then shares the whole desk. An offer's history doesn't say which translator answered it.
- Disabling or demoting a translator who has joined deletes every unaccepted invitation to be a translator, whoever sent it. That includes one that's disabled, or was raised from an editor's, and it happens even if that translator was already disabled. Editors' invitations and accepted ones stay. Enabling the translator brings none back, but anyone can be invited again.
- An editor who has been made a translator can't revise their offers, but can decline one of their own, or take back a suggestion that was made for it.
- The translator's screens mark a disabled editor's offers and deals. Disabling ends nothing: such an offer is still among those to answer and those that others rule out. It can be declined, and a suggestion for it can be taken back.
- The confirmation for accepting says that it's final if the offer's month has begun. For a later month, it says who can undo the deal, and that they can only until that month begins.
- Cancelling a deal takes a reason of 1 to 1,000 characters, not all blank. It ends as a released one does, but reads "Cancelled". The reason is in its history, which the editor can read if they're enabled again. They're mailed about it though they're disabled, without the reason.
- An editor has one offer for each poem. Offering again after it was declined, withdrawn, released or cancelled carries on the same history. They can send it up to 30 times, counting revisions.
- "Only poems I could print first" lists a poem exactly when an offer to be first from that editor, new or revised, would be taken for some month. So it lists a closed poem while their offer is open. A card in Poems invites no offer that its editor can't make, and says why: the poem is closed, they've sent 30, or they have a deal. For a translator, Poems is a preview of what they'd see as an editor.
- An offer for an unavailable month is refused, with the reason. One that's ruled out later stays open, so that it can be moved.
- While a poem has offers marked "Ruled out", its page on the desk has a button that lists them with their messages, and declines them all. That includes one whose suggested month is ruled out, a disabled editor's, and a promoted translator's own. Each is declined and mailed as it would be by hand.
- Each of those messages says why the offer can't go ahead, and then the nearest month that works, or that none does, or "This poem is closed to new offers." It's worded as on the editor's page, so it says "Another magazine" where the translator's page names one. For a suggested offer, it goes by the suggested month. It never changes once it's saved.
- A suggested offer is declined with the others even if the editor's own month still works, and the list doesn't say that taking back the suggestion would save it.
- An editor who has sent all 30 offers is still told the nearest month that works. The poem's own page still has their buttons to revise or offer again, and they're only refused when they send it.
- "Agree" and "Withdraw" don't ask first, though agreeing to this month is final, and so is withdrawing from a closed poem.
- If the translator answers while an editor is revising, the editor's next press is stopped once, but the form doesn't show the answer. Sending it again ends any suggestion.
- If a poem's title or poet changes while an editor is writing their first offer, the heading changes, but the offer goes through with no notice.
- "Your offers" gives each poem's title but not its poet, so two poems with one title look alike there.
- A suggestion holds no months. If the editor agrees while the month still works, the deal is made at once. Until then the translator can take it back, and the offer counts as one for the suggested month.
- An offer can be for this month or any of the next 35, with up to 36 exclusive months. A magazine that needn't be first can print a poem after the book.
- A record can be for any month from January 1900 to the last that an offer could have, even if the poem is closed to offers. Its magazine, exclusive months, fee and note have the limits of an offer and its message, but it needn't have a fee. A poem can have 20, not counting removed ones.
- A record that clashes is refused, naming a magazine or the book that's in its way. The offers that a record rules out stay open.
- A record's magazine, fee and note can be corrected at any time. It's the saved month that decides whether other changes need confirming, so a coming record can be moved into the past without it. The history says when a mistake was confirmed. A save that changes nothing adds no line.
- The translator's timelines and Books name each record, marked "Outside the desk". Records count in "Poems placed" and "Fees agreed", but aren't in the table of offers or its total. A removed one is only on the poem's page, as "Removed".
- The translator's timelines start at this month, and give the month of an earlier deal or record in words.
- A book's acknowledgments cover each deal and unremoved record of its poems, up to and including the book's month. Each magazine has a line, such as `Granta: “Flower” by Kim Chun-su; “The Road” by Kim Sowol (forthcoming)`. A poem is in a line once, and is forthcoming if none of those printings' months has begun.
- In the acknowledgments, magazines' names are compared as titles are, and spelled as in the earliest printing that's covered. Of several in that month, the first in Unicode's order wins, so "Azalea" beats "azalea". Lines are alphabetical by magazine, and poems by current title and then poet, ignoring case. An accented letter sorts with its plain one, and extra spaces and line breaks are left out.
- Each move is mailed to the other side, with a link and the poem's title, but no name, fee or message. A translator isn't mailed until they've accepted their invitation, and mail that's still waiting is dropped if they're demoted or disabled. An editor isn't mailed when someone else's deal rules their offer out, though their page says so.
- A change of title or poet is mailed, with the old pair and the new, to each editor with an open or accepted offer who isn't disabled. Nobody is mailed if the pairs compare as the same.
- Months and dates turn over at midnight UTC.
- A fee is in dollars (US, Canadian or Australian), pounds, euros or whole won, and may be nothing. Currencies are never converted, so a total has a part for each.
- A book's date has to be from today to ten years ahead when it's set. Once its date has passed, which is from the next day, it can only be put off if the translator confirms that it hasn't come out.
- From its date on, the translator can mark a book as published, after confirming that this is final. Its title and exclusive months can still be edited, and poems added to it. Desk and Books ask "Has it come out?" of each unmarked book whose date has passed.
- A poem is in one book. Moving a book warns of the open offers that it would rule out, but moving a poem doesn't.
- An edit that moves a poem into a book that's published, or whose date has passed, asks first. The question names the book, and says that a poem can't be moved out of a printed book. Without a yes, none of the edit is saved, even if the book came out while the form was open. An edit that would be refused anyway doesn't ask, and nor does adding a poem.
- The same title by the same poet can't be listed twice, since each copy could be promised to a different magazine. Case, extra spaces, invisible characters and full-width letters make no difference, but accents and other spellings do. The Korean title isn't compared, so it doesn't catch `Kim Sowol` and `Kim So-wol`. The refusal names the listed poem as it is now. A poem can take back a title and poet of its own, unless an earlier version let another have them too, in other quotes. A pair that it gave up before its first offer or record is free.
- Where titles, former titles, poets or magazines are compared, and in the search of Poems, every quotation mark and apostrophe is the same mark. That includes Korean title brackets (「」『』〈〉《》, or ≪≫) and what's typed for an apostrophe, such as ʻ, ´ or ′, but not < and >.
- A poem's page on the desk shows all of its former titles and poets. An editor's shows those given up since their first offer, whatever became of that, and the translator's preview of it shows none.
- A poem that has had an offer or a record can't be deleted, but can be closed to new offers. Only editors who have made one still see it. A book can be deleted once it has no poems.
