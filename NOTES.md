# Notes
No question about the spec is open.

README.md says what a deal and a record are. An open offer is *ruled out* if its month can't be promised. A book is *printed* if it's marked as published or its date has passed.

## Rules that must always hold
### The schedule
- Nothing is scheduled before a promised first publication or in the same month, or inside another publisher's exclusive months. Those begin with the publication month.
- Each account, each record and the book count as a publisher, whatever the magazine's name. The rule covers past months too, and no book or poem can be moved so that it breaks a promise.
- Every deal holds its months, as does every record until it's removed. Nothing else but the book holds any.
- No deal is made for a month that has passed.

### Books and poems
- A published book stays published, and its date never changes.
- No poem moves out of a printed book, or into one unless the translator has confirmed it.
- No two listings have the same title and poet, whatever the style of their quotes or apostrophes. Nor does a poem take a title and poet that another has had since its first offer or record.

### Offers
- A deal takes both sides, and they're two accounts. Either the translator accepts the editor's terms, or the editor agrees to the translator's month with the rest of their terms unchanged.
- Only its editor can change an offer's terms or reopen one that has ended, and only the translator can suggest a month.
- A deal stays as it is until it ends. It ends only before its month begins: by its editor's release, which needs no consent, or by the translator's cancelling it while that editor is disabled.
- A disabled editor's offer isn't accepted or given a suggestion.
- Declining a poem's ruled-out offers together declines every one that the translator was shown, or none if those offers or their messages have changed. It never declines an offer that could still go ahead, and changes no deal, record or other poem.

### Records
- Once its month has begun, a record's month, exclusive months and "first" are never changed, nor is it removed, unless the translator confirms that it was mistaken.
- A removed record never changes again.
- A record changes no offer, and mails nobody.

### Offers and records alike
- Neither is ever deleted. Each change adds one dated line to its history, and the earlier lines never change.
- Nobody answers or changes one that has changed since they saw it.
- The translator doesn't accept an offer, save a record or change its months without having been shown every open offer that this rules out.

### Who sees and does what
- **A visitor** can join or sign in, and sees nothing else.
- **An editor** sees the listed poems, their book dates, the months that are unavailable, and their own offers. They make, revise and withdraw those, agree to a suggested month, and release a poem.
- An editor never sees another's name, magazine, fee or messages. They learn only the months that a deal or a record holds, and not which of the two it is. They learn nothing of any other offer, or of a removed record.
- **The translator** sees everything. Only they list books and poems, answer offers, cancel deals, keep records, read the acknowledgments, and invite, disable or promote people. They don't make offers.
- Once a translator who has joined is disabled or demoted, no earlier invitation to be a translator still works.

## Other rules that a user would notice
### People
- Whoever joins is an editor. Translators share the whole desk, and an offer's history doesn't say which of them answered it.
- An editor who is made a translator keeps their offers. They can decline one, or take back a suggestion that was made for it, but have to be made an editor again to revise, agree, withdraw or release on the page. For a translator, Poems is a preview of what an editor sees, which calls their own deal "Another magazine".
- The invitations that end with a translator are deleted, whoever sent them. That includes one that's disabled or was raised from an editor's, and it happens even if the translator was already disabled. Editors' invitations and accepted ones stay. Enabling the translator brings none back, but anyone can be invited again.
- The translator's screens mark a disabled editor's offers and deals. Disabling ends nothing: such an offer is still among those to answer and those that others rule out. It can be declined, and a suggestion for it can be taken back.

### Offers
- An offer can be for this month or any of the next 35, with up to 36 exclusive months. A magazine that needn't be first can print a poem after the book. Months and dates turn over at midnight UTC.
- A fee is in dollars (US, Canadian or Australian), pounds, euros or whole won, and may be nothing. Currencies are never converted, so a total has a part for each.
- An editor has one offer for each poem, and offering again after it has ended carries on the same history. They can send it 30 times, counting revisions. After that the poem's page still has its buttons and the nearest month, and sending is refused.
- An offer for an unavailable month is refused, with the reason. One that's ruled out later, by a deal, a record or the book, stays open so that it can be moved.
- While a month is being suggested, the offer counts as one for that month. The suggestion ends if the translator takes it back or the editor revises. If the editor agrees while the month still works, the deal is made at once, even if it rules out a better offer that the translator has never seen.
- The confirmation for accepting says that it's final if the offer's month has begun. For a later month, it says who can undo the deal, and until when.
- Cancelling a deal takes a reason of 1 to 1,000 characters, not all blank. The deal then reads "Cancelled", and the reason is in its history, which the editor can read if they're enabled again.
- A poem's page on the desk has a button that lists its ruled-out offers with their messages, and declines them all as it would by hand. That includes a disabled editor's, a promoted translator's own, and one whose suggested month is ruled out though its own still works.
- Each of those messages says why the offer can't go ahead, and then the nearest month that works, or that none does, or "This poem is closed to new offers." It says "Another magazine" where the translator's page names one. It stays as it was saved, even once those months are freed.
- "Only poems I could print first" lists a poem exactly when an offer to be first from that editor, new or revised, would be taken for some month. A card in Poems invites no offer that its editor can't make, and says why: the poem is closed, they've sent 30, or they have a deal.

### Records
- A record can be for any month from January 1900 to the last that an offer could have, even if the poem is closed to offers. Its magazine, exclusive months, fee and note have the limits of an offer and its message, but it needn't have a fee. A poem can have 20, not counting removed ones.
- A record that clashes is refused, naming a magazine or the book that's in its way.
- A record's magazine, fee and note can be corrected at any time. It's the saved month that decides whether other changes need confirming, so a coming record can be moved into the past without it. The history says when a mistake was confirmed. A save that changes nothing adds no line.
- A change to a record's months rules out each offer that could be a deal without the record, but not with its new months. That includes one which its old months ruled out too.
- The translator's timelines and Books name each record, marked "Outside the desk". The timelines start at this month, and give an earlier deal's or record's month in words. Records count in "Poems placed" and "Fees agreed", but aren't in the table of offers or its total. A removed one is only on the poem's page, as "Removed".

### Books and poems
- A book's date has to be from today to ten years ahead when it's set. It has no exclusive months unless the translator gives it some. Once its date has passed, which is from the next day, Desk and Books ask "Has it come out?", and it can only be put off if the translator confirms that it hasn't.
- From its date on, the translator can mark a book as published, after confirming that this is final. Its title and exclusive months can still be edited, and poems added to it.
- A poem is in one book. Moving a book warns of the open offers that it would rule out, but moving a poem doesn't.
- The question before a poem moves into a printed book names the book, and says that the poem can't be moved out. Without a yes, none of the edit is saved, even if the book came out while the form was open. An edit that would be refused anyway doesn't ask, and nor does adding a poem.
- A poem that has had an offer or a record can't be deleted, but can be closed to new offers, and then only editors who have made one see it. Any other poem can be deleted, even from a printed book. A book can be deleted once it has no poems.
- A poem's title and poet can be changed at any time. It can take back a pair of its own, unless an earlier version let another poem have it too, in other quotes. A pair that it gave up before its first offer or record is free. The refusal of a taken pair names the listed poem as it is now.
- A poem's page on the desk shows all of its former titles and poets. An editor's shows those given up since their first offer, whatever became of that, and the translator's preview of it shows none.

### Comparing names
- Case, extra spaces, invisible characters and full-width letters make no difference to a title, a poet or a magazine in the acknowledgments, but accents and other spellings do. The Korean title isn't compared, so it doesn't catch `Kim Sowol` and `Kim So-wol`.
- There, and in the search of Poems, every quotation mark and apostrophe is the same mark. That includes Korean title brackets (「」『』〈〉《》, or ≪≫) and what's typed for an apostrophe, such as ʻ, ´ or ′, but not < and >. The search and the filter in the tables of offers go by the marks as typed.

### Acknowledgments
- A book's acknowledgments cover each deal and unremoved record of its poems, up to and including the book's month. Each magazine has a line, such as `Granta: “Flower” by Kim Chun-su; “The Road” by Kim Sowol (forthcoming)`. A poem is in a line once, and is forthcoming if none of those printings' months has begun.
- A magazine is spelled as in its earliest printing that's covered. Of several in that month, the first in Unicode's order wins, so "Azalea" beats "azalea". Lines are alphabetical by magazine, and poems by current title and then poet, ignoring case. An accented letter sorts with its plain one, and extra spaces and line breaks are left out.

### Mail
- Each move on an offer is mailed to the other side, with a link and the poem's title, but no name, fee or message. An editor isn't mailed when their offer is ruled out, though their page says so.
- A change of title or poet is mailed, with the old pair and the new, to each editor with an open offer or a deal. Nobody is mailed if the pairs compare as the same.
- A disabled editor is only mailed that their deal is cancelled. A translator isn't mailed until they've accepted their invitation, and mail that's still waiting is dropped if they're demoted or disabled.
