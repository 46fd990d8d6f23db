# Second Regard

A verification register for avionics software. Every requirement and test has to be checked by someone who helped write neither it nor its *source*, the item that it directly derives from. A quality lead lists the items and who is qualified to review each, engineers sign on before they contribute, and reviewers record verdicts. The register shows who is still independent, warns when only one person is left, and won't let that person sign on.

It also has a desk for each person, a matrix of items against people, revisions that send an item back for review, a history, a spreadsheet for auditors, and an import from one. A lead can retire an item, and later reinstate it from its screen, with other reviewers if need be. NOTES.md has the rules.

## Starting it
With Node 22.15 or later:

    ADMIN_EMAIL=you@example.com ADMIN_PASSWORD=a-long-password stet run --watch

Sign in at http://127.0.0.1:8081, and invite a quality lead and some engineers under People. Nobody can join uninvited. The Admin account can't be qualified or sign on, so invite yourself by name if you do either. Until mail is set up (below), each invitation's link is printed in the terminal. Any admin can demote or disable another.

Disabling or demoting someone withdraws the unaccepted invitations that they were the last to send. Earlier releases didn't record the sender, so an invitation from one of those still works, whatever becomes of whoever sent it. You can withdraw it under People.

## Importing a spreadsheet
A lead or an admin chooses Import on the register's screen, picks a CSV file, reads its preview and confirms it. For example:

    Item;Kind;Title;Location;Derives from;Qualified
    SYS-1;Requirement;Stall warning;;;Anne, Bruno, Chloé
    HLR-1;Requirement;"Warn; then shake";SRD 4.2;SYS-1;Anne, Bruno
    TC-1;Test;Shaker onset;;HLR-1;Bruno, Chloé

- The first row names the columns, in any order and case. Only Item is required, and other columns are ignored. In a heading, any run of spaces, no-break spaces, tabs or line breaks counts as one space.
- A new identifier lists an item, and needs a kind, a title and qualified reviewers. Its source may be in the register or anywhere in the file.
- A listed identifier updates that item's title, location and qualified reviewers. Qualified replaces the whole list, and a blank cell leaves its detail as it is.
- The file may have semicolons or commas, in UTF-8 or Windows-1252, with up to 5,000 items and 5 MB (5,000,000 bytes).

The register's download has all of these columns. So to replace a leaver, download it, replace their name in Qualified, and import it.

## What's proved
The rules in these first four lists hold for every change that the server saves, including kinds that are added later (src/state.stet, with rules.stet, harms.stet and invariants.stet).

Keeping a reviewer:
- Signing on never leaves that item, or one in use that's derived directly from it, without an independent reviewer. Nor is an item listed or reinstated, or its qualified reviewers changed, so that it has none.
- An item in use loses its last reviewer only if they're disabled. A retired item has no such protection, and is only reinstated with someone qualified who can review it.
- Signing on is permanent, and nobody does it in someone else's name.
- Once someone is barred from an item, it stays listed and they stay barred.

Verdicts:
- A verdict is recorded in its reviewer's own name, while they're independent. It's never edited, removed or backdated, and a request for changes has a comment.
- It's recorded against the current revisions of the item and its source. That the reviewer was looking at those revisions, and at the current title and location, is only tested.
- Nothing but a newly recorded approval turns an item Verified.
- After an item's title or location changes, none of its approvals counts. A change of location does the same to the items in use that derive directly from it.
- After an item is revised, none of its approvals counts, and nor do those on the items in use that derive directly from it.
- A request for changes stops counting only if the item itself is revised, or its reviewer gives another verdict on it or becomes barred from it. So revising its source never clears one.
- A verdict that's void or out of date never counts again.

Items:
- Only a lead or an admin lists, edits, retires, reinstates or removes an item. Only a contributor issues a revision.
- An item's source is in the register, and was listed before it. Its kind and source never change while it's listed, though an unused item can be removed and listed again with others.
- An item is never removed if it's retired, if it has a contributor, a verdict or a derived item, or if anyone has signed on to its source.
- Nothing leaves an item in use under a retired source: not listing it, reinstating it or retiring the source.
- While an item is retired, its details, revision, contributors and qualified reviewers stay as they are. It comes back with them, except that who is qualified may change as it's reinstated. The verdicts that counted go on counting, unless a reviewer signs on to its source.
- Once an item is reinstated, none of its old approvals counts. A request for changes that counted just before still does.
- Reinstating an item changes no other item, nor that item's history, who is independent for it or which of its verdicts count.
- Every change to an item, and every verdict on it, adds to its history, with who did it and when. No entry is edited or removed. What an entry says was done is only tested, and a revision of an item's source is only in the item's own history if it cost it an approval.

People:
- Only a lead or an admin disables or enables someone, or qualifies them. Someone who is newly qualified has joined and isn't disabled, and nobody is qualified twice for an item.
- A new invitation records who sent it. Disabling someone leaves none of theirs waiting in the register. The call that changes someone's role removes just their invitees, if it lowers it. That their links then stop working, that none is saved as its sender is being disabled or demoted, and what the admin is told, are only tested.
- An account that's marked as added by ADMIN_EMAIL keeps that mark, is never newly qualified, and never signs on. Marking it, including in an earlier release's data, is only tested.
- Someone who has joined is never removed or renamed, and nobody is given a name that someone has. Which spellings count as the same name is only tested. "Le Goff" and "LeGoff" count as two, and a lookalike letter from another alphabet isn't noticed.

How the server decides (src/independence.stet and verification.stet):
- Someone is independent exactly when they're qualified, have joined, aren't disabled, and have signed on to neither the item nor its source.
- The check for a last reviewer refuses a sign-on only when nobody else would be left.
- A verdict is void exactly when its reviewer has signed on to the item or its source. Otherwise it counts exactly when it's their latest, is about the item's current revision, wasn't put out of date by its source's revision under an earlier release, and isn't an approval that has been put out of date.
- An item in use is Verified exactly when an approval counts and no request for changes does.

Statuses and warnings (src/register.stet, people.stet and listing.stet):
- The register that the server sends has every item, with the status that its verdicts give it and the names of those who are independent for it. An item in use is marked "One left" exactly when one person is independent, and "Nobody left" exactly when nobody is.
- Nobody is disabled unless the lead's confirmation lists every item in use that only that person can review.
- No edit is saved unless the lead's confirmation lists every item in use that would lose its approvals.

An import that's saved, compared with the preview that the lead confirmed (src/importing.stet):
- That preview had no errors.
- The new items are just those in the preview, with the kind, title, location and source that it gave.
- A listed item's title or location changes just as the preview said. Its qualified reviewers change only if the preview had a change to them.
- The items in use that lose their approvals are just those that the preview named.
- It only lists and edits items. It signs nobody on, records no verdict, retires, reinstates and removes nothing, and changes no person.

The rest of importing is only tested: that the preview says what the file does, that the reviewers who are saved are those that it named, its errors, counts and warning of one reviewer, and that a fresh download changes nothing.

## Where the proofs stop
- They're about the server. That the page shows what the server sent, and that a confirmation lists just what the lead was shown, are only tested.
- They don't say that a valid request is accepted, or that a form saves what was typed. Both are tested.
- They take Stet's word for its store and its accounts, including who is signed in and what role they have.
- "Joined" and "disabled" are the register's own record of each account. Keeping that in step with the account is only tested.
- They cover the changes that this release makes. An earlier release's data is only checked for a few facts that the proofs rest on, and the server won't start if one is false: every source is listed, nobody is qualified twice for an item, no verdict is on a missing item, and nothing refers to a revision or a round of review that's still to come (src/invariants.stet). That such data opens with every status as it was is only tested.

## What's only tested
Everything else, including the whole page, the spreadsheet, who may see what, and two people acting at once.
- src/model.tests compares the server with a plain model, over eight random runs that list, retitle, move, retire, reinstate and remove items, change who is qualified, import files, sign on, review, revise, disable people and restart the server. It checks what's accepted and refused, and after each step the register with its warnings, the spreadsheet, the matrix, the accounts, the history, what a lead is told before an edit or an import, that the download would import as unchanged, and one person's desk and preview of signing on.
- src/access.tests checks that no reply to a visitor or a leaver depends on what's in the register, and that none to an engineer depends on a colleague's email address.
- src/listing.tests and src/people.tests change the register under an open form or dialog, and check that what's saved is what the lead chose.
- src/importing.tests does that under a preview, and races an import with a sign-on. src/spreadsheet.tests reads back generated text, both as the download writes it and as a person does.
- src/invitations.tests runs random histories of inviting, accepting, disabling and giving roles, and checks which links work. src/people.tests races an invitation with its sender being disabled or demoted.
- src/reviews.tests checks that a verdict is refused if it was begun before an edit, even one that was undone.
- src/retiring.tests races reinstating an item with retiring its source, and with its last reviewer signing on to that. It also checks what the lead is told when reinstating is refused, and that there's a way back whichever reviewers have left or been barred.
- src/state.tests breaks each rule on purpose.
- test/large.sh runs the built server with 3,000 items, and imports the largest file that's allowed. The page loads the whole register, so one that's many times larger would need paging on the server.

To run the proofs and the tests:

    stet prove --thorough
    stet test --thorough --scripts

## Limits
People:
- The register only knows what people tell it. It can't notice someone who writes without signing on, or who has two accounts. Nor does it notice a name that has a lookalike letter from another alphabet.
- Promoting an invitee isn't sending their invitation, so their link still works, with its higher role, after whoever promoted them is disabled. An invitation from an earlier release has no known sender, and works whatever becomes of them. You can withdraw either under People.
- The history doesn't show who was disabled.
- A lead isn't told of an invitation that couldn't be delivered. Only the server's log has that.

Items:
- An item has one source at most. That can't be corrected once the item has been used, or once anyone has signed on to that source.
- Only an item's own revision answers a leaver's request for changes, even on a supplier's item. Someone then has to sign on to it for good, so as to revise it.
- An unused item usually can't be retired from its screen, which offers only to remove it.
- Nothing marks an item that was Verified under an earlier release's looser rules.
- A desk has no pages, so one with thousands of items is slow. The page also loads the whole register, and is only in English.

Spreadsheets:
- Importing an older download undoes the changes that have been made since. The preview lists those among the file's own.
- Replacing a leaver in a retired item's row is an error, so delete that row from the file.
- In a file with commas between its cells, a list of names that has no quotes can be cut short when ignored columns follow it.
- A spreadsheet program may take an identifier such as DEC-01 for a date, and it can then come back as a new item. The download marks only those that look like numbers as text, as in '007.
- The download puts a ' before text that a spreadsheet would take for a number or a formula, even after a comma. An import drops apostrophes only from a cell that's exactly what the download would write for the rest, and never from one that's the item's saved text. So a new `'007` comes in as `007`, and `Accept '+','-'` as `Accept '+',-'`. The preview shows that, and you can enter such text by the form.
- An import can't clear a location, since a blank cell leaves it as it is. A download that's over an import's limits has to be split first, and a row of more than 16,384 cells can't be read.
- The download doesn't name whoever requested changes. Outside its Qualified column, a name such as "Roux, Anne" reads as two people.

## The code
src/records.stet has the saved rows, and src/state.stet their rules. The tables are private, and src/access.stet gives out their rows only to a signed-in user. src/outdating.stet puts an item's approvals out of date, by beginning a new *round* of review. An import goes through src/spreadsheet.stet, planning.stet, previewing.stet and applying.stet, which calls the same functions as the forms. The other files in src/ export what the screens in site/src/ call. After changing a saved type, run `stet accept`.

The page uses Stet's look, data tables, dialogs, menus, comboboxes, toasts, tooltips, avatars, icons, and uploads' button and drop zone. It leaves out tree_view, since each item needs several columns and a bar reaches only one step, which an item's screen draws. It leaves out relative_time, since an audit needs exact times, and diff_view, since the register doesn't hold an item's wording, and an import's old and new values each fit in a cell. It leaves out uploads' queue, since a preview is a query, which takes no upload, and tabs, which would hide a preview's warnings.

## Putting it online
Stet's pages are experimental, and `stet doc KNOWN.pages` lists their known bugs.

For a hosting service, run `stet release --verify --target x86_64-linux-gnu` and then `stet deploy docker`, which adds a Dockerfile and out/backup. Ship everything in out/, and give it these settings. `stet doc DEPLOY BACKUPS` has the rest.
- HOST=0.0.0.0 serves other machines, and PORT is 8080 by default. HOSTS lists the names that people call it by, separated by commas, such as notes.example.com or a router's nas.lan or nas.fritz.box. The server refuses any other, apart from an address or a local name such as localhost.
- STET_BEHIND_PROXY=https says that a proxy in front of it handles TLS. With no proxy, as on a local network, set it to `none`. Passwords and cookies then travel unencrypted.
- DATA is the folder that it saves in, which has to be on a disk that lasts. After the first start, set DATA_THERE=1, so that it won't start empty if that disk is missing. Back it up with `out/backup --from FOLDER --to NEW_FOLDER`, and never with cp.
- ADMIN_EMAIL and ADMIN_PASSWORD add an admin, who can't be qualified or sign on. Use an address that's yours, since its mail can reset the password. If no admin can sign in, a new address adds another.
- SMTP is the mail relay's HOST:PORT, and SMTP_LOGIN is user:password@HOST if it needs a login. MAIL_FROM is the sender's address, and SITE_URL is where a mail's links lead.
