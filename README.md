# Second Regard

A verification register for avionics software. Every requirement and test has to be checked by someone who helped write neither it nor its *source*, the item that it directly derives from. A quality lead lists the items and who is qualified to review each, engineers sign on before they contribute, and reviewers record verdicts. The register shows who is still independent, warns when only one person is left, and won't let that person sign on.

It also has a desk for each person, a matrix of items against people, revisions that send an item back for review, a history, a spreadsheet for auditors, and an import from one. A lead can retire an item, and later reinstate it from its screen. NOTES.md has the rules and the open questions.

## Starting it
With Node 22.15 or later:

    ADMIN_EMAIL=you@example.com ADMIN_PASSWORD=a-long-password stet run --watch

Sign in at http://127.0.0.1:8081, and invite a quality lead and some engineers under People. Nobody can join uninvited. The Admin account can't be qualified or sign on, so invite yourself by name if you do either. Until mail is set up (below), each invitation's link is printed in the terminal. Any admin can demote or disable another.

## Importing a spreadsheet
A lead or an admin chooses Import on the register's screen, picks a CSV file, reads its preview and confirms it. For example:

    Item;Kind;Title;Location;Derives from;Qualified
    SYS-1;Requirement;Stall warning;;;Anne, Bruno, Chloé
    HLR-1;Requirement;"Warn; then shake";SRD 4.2;SYS-1;Anne, Bruno
    TC-1;Test;Shaker onset;;HLR-1;Bruno, Chloé

- The first row names the columns, in any order and case. Only Item is required, and other columns are ignored.
- A new identifier lists an item, and needs a kind, a title and qualified reviewers. Its source may be in the register or anywhere in the file.
- A listed identifier updates that item's title, location and qualified reviewers. Qualified replaces the whole list, and a blank cell leaves its detail as it is.
- The file may have semicolons or commas, in UTF-8 or Windows-1252, with up to 5,000 items and 5 MB (5,000,000 bytes).

The register's download has all of these columns. So to replace a leaver, download it, replace their name in Qualified, and import it.

## What's proved
For every mutation, including any that's added later (src/state.stet, with rules.stet and harms.stet):
- Signing on never leaves that item, or one in use that's derived directly from it, without an independent reviewer. Nor is an item listed or reinstated, or its qualified reviewers changed, so that it has none.
- The only way that an item in use loses its last reviewer is that they're disabled, and only a lead or an admin can disable or enable someone.
- Signing on is permanent, and nobody does it in someone else's name.
- Once someone is barred from an item, it stays listed and they stay barred.
- A verdict is recorded in its caller's own name, while they're independent, and on the current revisions of the item and its source. It's never edited, removed or backdated, and a request for changes has a comment.
- Nothing but a newly recorded approval turns an item Verified.
- A change to an item's title or location leaves no approval on it that counts. A change of location does the same to the items in use that derive directly from it.
- A verdict that's void stays void, and one that's out of date stays out of date.
- A new item's source is in use, and was listed before it, if only earlier in the same import. A listed item's kind and source never change, though an unused one can be removed and listed again with others until anyone signs on to its source.
- An item with a contributor, a verdict or a derived item is never removed. A retired one is never removed, and changes only by being reinstated.
- No item comes to be in use while its source is retired, whether by listing, retiring or reinstating.
- A reinstated item has the details, revision and contributors that it had. No approval on it counts, and every request for changes that counted still does.
- Reinstating an item changes no other item, nor its history, who is independent for it or which of its verdicts count.
- Only a lead or an admin changes what's listed, which includes retiring and reinstating, and they can only qualify someone who has joined and isn't disabled. Only a contributor issues a revision.
- An account that's marked as added by ADMIN_EMAIL keeps that mark, is never newly qualified, and never signs on. Marking it, including in an earlier release's data, is only tested.
- Someone who has joined is never removed or renamed, and nobody is given a name that someone has. Which spellings count as the same name is only tested, and a lookalike letter from another alphabet isn't noticed.
- Every change to an item, and every verdict, adds to that item's history, with the caller and the time. No entry is edited or removed. What an entry says was done is only tested.
- Every source is listed, nobody is qualified twice for an item, and no verdict is about a revision that hasn't been issued, or from a round of review that hasn't begun (src/invariants.stet).

For the functions that decide (src/independence.stet and src/verification.stet):
- Someone is independent exactly when they're qualified, are recorded as having joined and not being disabled, and have signed on to neither the item nor its source.
- The test for a last reviewer refuses a sign-on only when nobody else would be left.
- A verdict is void exactly when its reviewer has signed on to the item or its source. Otherwise it counts exactly when it's their latest, and is about the current revisions, and isn't an approval that has since been put out of date.
- An item in use is verified exactly when an approval counts and no request for changes does.

For what the server sends (src/register.stet, src/people.stet and src/listing.stet):
- The register has every item, with the names of those who are independent for it, and the status that its saved verdicts give it. For an item in use, it warns "One left" exactly when one person is independent, and "Nobody left" exactly when nobody is.
- A request to disable someone is refused unless it names every item in use that only that person can review. That the lead's dialog showed those items is only tested.
- An edit is refused unless it names every item in use that it would strip of its approvals. That the lead was shown those items is only tested.

For an import that's saved (src/importing.stet), compared with the preview that its confirmation sent:
- That preview had no errors.
- The new items are just those in the preview, with the kind, title, location and source that it gave.
- A listed item's title or location changes just as the preview said, from the old value to the new. Its qualified reviewers change only if the preview had a change to them.
- The items in use that lose their approvals are just those that the preview named.
- It only lists and edits items. It signs nobody on, records no verdict, retires, reinstates and removes nothing, and changes no person.

Reading the file, finding its errors, which people the names stand for, the counts, the warning of one reviewer, and that the page shows the preview that it sends are only tested. So is that a fresh download changes nothing.

## Where the proofs stop
- They take Stet's word for its store and its accounts, including who the caller is and what role they have.
- "Joined" and "disabled" are the register's own record of each account. Keeping that in step with the account is only tested.
- The rules are proved of this release's changes. Of rows that another release saved, only the facts in src/invariants.stet are checked, at run time: the server won't start if one is false. The proofs of the warnings, including those before disabling, editing and importing, of when a verdict stops counting or an item turns Verified, and of what reinstating does to verdicts, reviewers and other items, rest on those facts.
- They don't say that a mutation accepts a valid request, or saves what was asked for. Both are tested.

## What's only tested
Everything else, including the whole page, the spreadsheet, who may see what, and two people acting at once.
- src/model.tests compares the server with a plain model, over eight random runs that list, retitle, move, retire, reinstate and remove items, change who is qualified, import files, sign on, review, revise, disable people and restart the server. It checks what's accepted and refused, and after each step the register with its warnings, the spreadsheet, the matrix, the accounts, the history, what a lead is told before an edit or an import, that the download would import as unchanged, and one person's desk and preview of signing on.
- src/access.tests checks that no reply to a visitor or a leaver depends on what's in the register, and that none to an engineer depends on a colleague's email address.
- src/listing.tests and src/people.tests change the register under an open form or dialog, and check that what's saved is what the lead chose.
- src/importing.tests does that under a preview, and races an import with a sign-on. src/spreadsheet.tests reads back generated text as the download writes it.
- src/reviews.tests checks that a verdict is refused if it was begun before an edit, even one that was undone.
- src/retiring.tests races reinstating an item with retiring its source, and with its last reviewer signing on to that. It also checks what the lead is told when reinstating is refused.
- src/state.tests breaks each rule on purpose.
- test/large.sh runs the built server with 3,000 items, and imports the largest file that's allowed. The page loads the whole register, so one that's many times larger would need paging on the server.

To run the proofs and the tests:

    stet prove --thorough
    stet test --thorough --scripts

## Limits
- The register only knows what people tell it. It can't notice someone who writes without signing on, or who has two accounts.
- A spreadsheet program may show an identifier such as DEC-01 as a date. Only those that look like numbers are marked as text, as in '007.
- An import can't clear a location, since a blank cell leaves it as it is. A download that's over an import's limits has to be split first, and a row of more than 16,384 cells, which is the most that Excel has, can't be read.
- The page is in English.

## The code
src/records.stet has the saved rows, and src/state.stet their rules. The tables are private, and src/access.stet gives out their rows only to a signed-in user. src/outdating.stet puts an item's approvals out of date, by beginning a new *round* of review. An import goes through src/spreadsheet.stet, planning.stet, previewing.stet and applying.stet, which calls the same functions as the forms. The other files in src/ export what the screens in site/src/ call. After changing a saved type, run `stet accept`.

The page uses Stet's look, data tables, dialogs, menus, comboboxes, toasts, tooltips, avatars, icons, and uploads' button and drop zone. It leaves out tree_view, since each item needs several columns and a bar reaches only one step, which an item's screen draws. It leaves out relative_time, since an audit needs exact times, and diff_view, since the register doesn't hold an item's wording, and an import's old and new values each fit in a cell. It leaves out uploads' queue, since a preview is a query, which takes no upload, and tabs, which would hide a preview's warnings.

## Putting it online
Stet's pages are experimental, and `stet doc KNOWN.pages` lists their known bugs.

For a hosting service, run `stet release --verify --target x86_64-linux-gnu` and then `stet deploy docker`, which adds a Dockerfile and out/backup. Ship everything in out/, and give it these settings. `stet doc DEPLOY BACKUPS` has the rest.
- HOST=0.0.0.0 serves other machines, and PORT is 8080 by default. HOSTS lists the names that people call it by, separated by commas, such as notes.example.com or a router's nas.lan or nas.fritz.box. The server refuses any other, apart from an address or a local name such as localhost.
- STET_BEHIND_PROXY=https says that a proxy in front of it handles TLS. With no proxy, as on a local network, set it to `none`. Passwords and cookies then travel unencrypted.
- DATA is the folder that it saves in, which has to be on a disk that lasts. After the first start, set DATA_THERE=1, so that it won't start empty if that disk is missing. Back it up with `out/backup --from FOLDER --to NEW_FOLDER`, and never with cp.
- ADMIN_EMAIL and ADMIN_PASSWORD add an admin, who can't be qualified or sign on. Use an address that's yours, since its mail can reset the password. If no admin can sign in, a new address adds another.
- SMTP is the mail relay's HOST:PORT, and SMTP_LOGIN is user:password@HOST if it needs a login. MAIL_FROM is the sender's address, and SITE_URL is where a mail's links lead.
