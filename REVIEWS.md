# Reviews

## 2027-01-08, at dc17339
I read the server and the page, and tried the built program by its calls and in Chromium. Léa is a lead, and the others are engineers.

These went right:
- 100 races of two last sign-ons, and 100 of retiring a source while two leads reinstate what derives from it. Exactly one call succeeded each time.
- A verdict that was begun before a revision and a move, whether the tab stayed open, was reloaded or came back, or the item was retired and reinstated meanwhile. Two leads editing one item. A source that was typed and not picked.
- Imports with stray quotes, a repeated first row and odd identifiers and names. A download of awkward text imported as unchanged.
- 5,000 items with 60 reviewers each, which took about a second to import. 5,000 under one source, with signing on to it, moving it and disabling their last reviewer, all from the page.
- A stranger's calls, a kill during an import (all of it was saved, or none), and a data file cut short (the server wouldn't start, and said why).

I didn't try an earlier release's data, a mail relay or a real spreadsheet program.

### Bugs, worst first
**1. An import drops apostrophes that are part of a title or a location, which can cost an item its approval.** Léa lists HLR-1 by the form, titled `'0' means no stall`, and Bruno approves it. She imports this, as the team's other tool would write it:

    Item;Kind;Title;Location;Qualified
    HLR-1;Requirement;'0' means no stall;;
    HLR-2;Test;'28 V' bus is monitored;'3 Interfaces'!B2;Anne

- *Right:* HLR-1 is unchanged and stays Verified, and HLR-2 is listed as written. Only a ' that the download puts before a cell is no part of its value, and the download puts none before `0' means no stall`.
- *Seen:* HLR-1 is retitled `0' means no stall`, and goes to Awaiting review. HLR-2 gets `28 V' bus is monitored`, at `3 Interfaces'!B2`. The preview shows the damaged text, but as if the file had it.
- It also happens before a sign, even inside a cell: `Accept the keys '+','-' and '='` is saved as `Accept the keys '+',-' and '='`. `'ON' is shown` is kept whole.

**2. A heading that's wrapped onto two lines isn't recognized, so items are listed without their source.** Anne has signed on to SYS-1. Léa imports a file with a line break in a heading, as Alt+Enter makes:

    Item;Kind;Title;"Derives
    from";Qualified
    TC-1;Test;Onset;SYS-1;Anne, Bruno

- *Right:* TC-1 derives from SYS-1, and only Bruno is independent. NOTES.md says that a line break in a cell becomes a space.
- *Seen:* TC-1 has no source. Anne approves it, and it's Verified, after which it can't be removed or given its source. The preview does warn, but puzzlingly: "These columns are ignored, so nothing in them comes in: Derives from." A no-break space in the heading gets the column ignored too.

### For the owner to decide
1. **One sign-on can make a retired item impossible to reinstate, with no warning.** LLR-1 derives from SYS-1, Bruno alone is qualified for it, and it's retired. He signs on to SYS-1. His dialog says "This bars you from reviewing the items below", and lists only SYS-1. Léa then can't reinstate LLR-1 or what derives from it, qualify another reviewer by form or import, remove it, or list it again. That's the dead end that the ticket set out to remove, and NOTES.md's first open question. If the last reviewer is disabled instead, that dialog doesn't warn either, and the only way back is to let the leaver sign in again for a while.
2. **A request for changes can lapse while its item is retired.** Bruno requests changes to HLR-8, Léa retires it, and Anne revises its source for some other reason. HLR-8 is reinstated as Awaiting review, though its own text hasn't changed. That follows the rule for revisions, but the dialog says that an unanswered request will still need its answer.
3. **Retiring a Verified item by mistake costs its approval,** even if it's reinstated at once. That's NOTES.md's second open question. The Retire dialog doesn't say so, and only the Reinstate dialog does.
4. **An item's history doesn't show that its source was revised.** TC-2 goes from Verified to Awaiting review, and its newest entry is still "Bruno approved TC-2". Only the note under the verdict explains it. A move of the source does get an entry.
5. **An item that nobody has used can't be retired from its screen,** unless someone has signed on to its source. Manage offers only Remove, so a requirement that's dropped early has to be typed in again when it comes back.
6. **Names that read alike can belong to two accounts.** With a Cyrillic А, a second "Anne" approved what Anne wrote, and the download shows Anne as both contributor and approver. README.md admits that. "Yann Le Goff" and "Yann LeGoff" are also two people, and an import can't use one for the other. A test asks for that, but NOTES.md says that spacing and punctuation make no difference.
7. **An identifier that a spreadsheet takes for a date can come back as a new item.** The download doesn't mark DEC-01. With that cell changed to 01-Dec, as Excel may save it, the preview offers a new item 01-DEC, with no error. That limit was accepted before downloads could be imported.
