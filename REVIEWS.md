# Reviews

## 2027-01-08, at dc17339
I read the server and the page, and tried the built program by its calls and in Chromium. Léa is a lead, and the others are engineers.

These went right:
- 100 races of two last sign-ons, and 100 of retiring a source while two leads reinstate what derives from it. Exactly one call succeeded each time.
- A verdict that was begun before a revision and a move, whether the tab stayed open, was reloaded or came back, or the item was retired and reinstated meanwhile. Two leads editing one item. A source that was typed and not picked.
- Imports with stray quotes, a repeated first row and odd identifiers and names. A download of awkward text imported as unchanged.
- 5,000 items with 60 reviewers each, which took about a second to import. 5,000 under one source, with signing on to it, moving it and disabling their last reviewer, all from the page.
- A stranger's calls, a kill during an import (all of it was saved, or none), and a data file cut short (the server wouldn't start, and said why).

I didn't try an earlier release's data, a mail relay or a real spreadsheet program.

### Bugs, worst first
**1. An import drops apostrophes that are part of a title or a location, which can cost an item its approval.** Léa lists HLR-1 by the form, titled `'0' means no stall`, and Bruno approves it. She imports this, as the team's other tool would write it:

    Item;Kind;Title;Location;Qualified
    HLR-1;Requirement;'0' means no stall;;
    HLR-2;Test;'28 V' bus is monitored;'3 Interfaces'!B2;Anne

- *Right:* HLR-1 is unchanged and stays Verified, and HLR-2 is listed as written. Only a ' that the download puts before a cell is no part of its value, and the download puts none before `0' means no stall`.
- *Seen:* HLR-1 is retitled `0' means no stall`, and goes to Awaiting review. HLR-2 gets `28 V' bus is monitored`, at `3 Interfaces'!B2`. The preview shows the damaged text, but as if the file had it.
- It also happens before a sign, even inside a cell: `Accept the keys '+','-' and '='` is saved as `Accept the keys '+',-' and '='`. `'ON' is shown` is kept whole.

**2. A heading that's wrapped onto two lines isn't recognized, so items are listed without their source.** Anne has signed on to SYS-1. Léa imports a file with a line break in a heading, as Alt+Enter makes:

    Item;Kind;Title;"Derives
    from";Qualified
    TC-1;Test;Onset;SYS-1;Anne, Bruno

- *Right:* TC-1 derives from SYS-1, and only Bruno is independent. NOTES.md says that a line break in a cell becomes a space.
- *Seen:* TC-1 has no source. Anne approves it, and it's Verified, after which it can't be removed or given its source. The preview does warn, but puzzlingly: "These columns are ignored, so nothing in them comes in: Derives from." A no-break space in the heading gets the column ignored too.

### For the owner to decide
1. **One sign-on can make a retired item impossible to reinstate, with no warning.** LLR-1 derives from SYS-1, Bruno alone is qualified for it, and it's retired. He signs on to SYS-1. His dialog says "This bars you from reviewing the items below", and lists only SYS-1. Léa then can't reinstate LLR-1 or what derives from it, qualify another reviewer by form or import, remove it, or list it again. That's the dead end that the ticket set out to remove, and NOTES.md's first open question. If the last reviewer is disabled instead, that dialog doesn't warn either, and the only way back is to let the leaver sign in again for a while.
2. **A request for changes can lapse while its item is retired.** Bruno requests changes to HLR-8, Léa retires it, and Anne revises its source for some other reason. HLR-8 is reinstated as Awaiting review, though its own text hasn't changed. That follows the rule for revisions, but the dialog says that an unanswered request will still need its answer.
3. **Retiring a Verified item by mistake costs its approval,** even if it's reinstated at once. That's NOTES.md's second open question. The Retire dialog doesn't say so, and only the Reinstate dialog does.
4. **An item's history doesn't show that its source was revised.** TC-2 goes from Verified to Awaiting review, and its newest entry is still "Bruno approved TC-2". Only the note under the verdict explains it. A move of the source does get an entry.
5. **An item that nobody has used can't be retired from its screen,** unless someone has signed on to its source. Manage offers only Remove, so a requirement that's dropped early has to be typed in again when it comes back.
6. **Names that read alike can belong to two accounts.** With a Cyrillic А, a second "Anne" approved what Anne wrote, and the download shows Anne as both contributor and approver. README.md admits that. "Yann Le Goff" and "Yann LeGoff" are also two people, and an import can't use one for the other. A test asks for that, but NOTES.md says that spacing and punctuation make no difference.
7. **An identifier that a spreadsheet takes for a date can come back as a new item.** The download doesn't mark DEC-01. With that cell changed to 01-Dec, as Excel may save it, the preview offers a new item 01-DEC, with no error. That limit was accepted before downloads could be imported.

## 2027-01-08, a second review, at fcab5b9
**I found no new bug.** The code hasn't changed since the review above, so its two bugs are still open. I looked where it didn't, using the built program by its calls and in Chromium, and scenes for the network's faults.

These went right:
- Data from three earlier releases (75642f8, 05dad35 and 02b477b), with four random registers from each. Every status, verdict and history entry was kept, the download imported as unchanged, retired items could be reinstated, and a pending invitation still worked.
- A stand-in mail relay that refused, deferred, hung up or hung, with a kill meanwhile, and 60 invitations in a row. A bad address held up no other mail.
- Inviting someone again with another name or role, a reset link after its owner was disabled, two admins demoting each other at once, and ADMIN_EMAIL set to an engineer's, an invitee's or a leaver's address.
- Two accounts in one browser, and being disabled or demoted with a screen open. Nothing was saved in the wrong name, or shown to the wrong person.
- A revision, a verdict and an import whose reply was lost, whose request was late, or that were sent offline. None was saved twice, and no approval landed on a newer revision.
- Back under an open dialog or a half-written verdict, reloading a half-filled form, the register's filters, sorting and odd addresses, the matrix while people join and leave, and paging the history while it grows.
- 30,000 items with 40-character identifiers, where no call took much over a second. Twelve open tabs on 5,000 items. A write that failed for lack of room, which lost nothing that had been accepted, and a second server on the same data, which wouldn't start.

I didn't try a real spreadsheet program, or `stet deploy docker` and its backups, since this machine lacks the tools.

### For the owner to decide
1. **Importing an older download undoes what others have changed since.** Léa downloads the register to replace Chloé, as README.md suggests. Admin then corrects HLR-1's title, and takes Anne off its reviewers. Léa imports her file, which puts the old title back and qualifies Anne again. The preview lists both changes, but doesn't tell them from her own, which may run to thousands at ten a page. The item's form would have stopped her.
2. **Revising a source clears a request for changes on what derives from it.** Chloé requests changes to TC-1, and Anne revises its source for some other reason. TC-1 is Awaiting review, Bruno approves it, and it's Verified with nothing in it changed. It leaves Chloé's desk too. That's the rule in NOTES.md, and it isn't confined to retired items, as in case 2 above.
3. **A supplier's item can be stuck at Changes requested.** Nobody has signed on to SUP-1. Denis requests changes, and then leaves. The supplier mends it, Léa gives its new location, and Chloé approves it, but it's still Changes requested. Only a revision answers Denis, so someone has to sign on for good to an item that they didn't write. Meanwhile nobody's desk has it as work to do.
4. **A disabled admin's invitations still work.** Xavier invites a second address as an admin, and is then disabled. The link still makes its holder an admin. Nothing shows who sent an invitation, and the Disable dialog doesn't mention it.
5. **The download can mislead an auditor.**
   - An item that Bruno approved and Chloé objected to has "Approved by" Bruno, and no column names Chloé. Only Status shows the objection.
   - A retired item keeps its "Approved by" after its source has been moved.
   - If "Roux, Anne" writes an item and Anne approves it, Contributors has `Roux, Anne`, which reads as two people, one of them the approver. Only Qualified leaves the comma out.
6. **A list of names without quotes can be cut to its first name.** Under `Item,Qualified,Notes,Owner`, the row `HLR-2,Anne, Bruno, Chloé` leaves only Anne qualified. It would be an error without the two ignored columns. The preview does show the new list, and warns of one reviewer.
7. **Nothing marks an undeserved Verified from an earlier release.** In data from 05dad35, an item that was retitled after its approval is still Verified, and so is one whose objector then signed on. Where Admin and Bruno were qualified, Bruno can still sign on, and Admin then verify his work. An earlier ticket asked that such data stay as it was, but a lead has no list of these items.
8. **A full desk is slow.** With 5,000 items to review, as after a first import, My desk took 6 to 8 seconds to open, and about 3 to show each verdict that a colleague recorded. It has no pages and no search.
9. **A lead isn't told when an invitation can't be delivered.** The relay refused one address outright, and couldn't take `léa@example.com`. Both invitations were accepted, and only the server's log said that it had given up.
