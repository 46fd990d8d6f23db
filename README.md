# Second Regard

Second Regard is a web app for a team that writes avionics software. Every requirement and test, which it calls an *item*, has to be checked by someone who helped write neither it nor its *source*, the item that it directly derives from. On a small team, it's easy to use up the last such person without noticing, and this register prevents that.

A quality lead lists the items, and says who is qualified to review each. An engineer *signs on* to an item before contributing to it, which bars them for good from reviewing it or anything derived directly from it. The register shows who is still *independent* for each item, warns when only one person is left, and won't let that person sign on. Reviewers record *verdicts*, and an item is Verified when an approval counts and no request for changes does.

The app also has a desk of work for each person, a matrix of items against people, a history, and a spreadsheet to download or import. A contributor can issue a revision, which sends an item back for review, and a lead can retire an item and reinstate it. NOTES.md has the rules.

## A first run
You need Stet, and Node 22.15 or later. Start the server in this folder, and wait until it prints `ready 8080`. It saves what you enter in data/.

    ADMIN_EMAIL=admin@example.com ADMIN_PASSWORD=a-long-password stet run

1. Open http://127.0.0.1:8080, and sign in with that address and password. You're now Admin, who can do all that a lead can, but can't review or sign on.
2. Nobody can join uninvited, so choose **People**. Invite `Anne` at `anne@example.com` and `Bruno` at `bruno@example.com`, both as engineers.
3. No mail is set up yet, so the terminal prints each invitation with its link. Open each link, and set a password such as `a-long-password`. After the second, choose **Sign in with it**, and sign in as Admin again.
4. Choose **List an item**. Give it the identifier `SYS-1` and the title `Stall warning`, pick Anne and Bruno as its qualified reviewers, and choose **Add to the register**.
5. Sign out, and sign in as Anne. Open **SYS-1**, choose **Sign on to contribute**, and then **Sign on for good**. The screen now warns:

   > Bruno is the last independent reviewer of this item, and so can't sign on to it.

6. Sign out, and sign in as Bruno. Open **SYS-1**, and choose **Sign on to contribute**. He's refused:

   > You can't sign on, since nobody would be left to review SYS-1. Ask a quality lead to qualify another reviewer first.

7. Choose **Cancel**, so that he reviews it instead. Choose **Approve**, and then **Record verdict**. SYS-1 is now **Verified**.

Press Ctrl+C to stop the server, and delete data/ if you want to start afresh. For real use, invite a quality lead under People, and invite yourself by name if you write or review.

## Importing a spreadsheet
A lead or an admin chooses Import on the register's screen, picks a CSV file, reads its preview and confirms it. Everyone whom it names has to have joined. This file works after the run above:

    Item;Kind;Title;Location;Derives from;Qualified
    SYS-1;Requirement;Stall warning;;;Anne, Bruno
    HLR-1;Requirement;"Warn; then shake";SRD 4.2;SYS-1;Anne, Bruno
    TC-1;Test;Shaker onset;;HLR-1;Anne, Bruno

- The first row names the columns, in any order and case. Only Item is required, and other columns are ignored.
- A new identifier lists an item, and needs a kind, a title and qualified reviewers. Its source may be in the register or anywhere in the file.
- A listed identifier updates that item's title, location and qualified reviewers. Qualified replaces the whole list, and a blank cell leaves its detail as it is.
- The file may have semicolons or commas, in UTF-8 or Windows-1252, with up to 5,000 items and 5 MB (5,000,000 bytes).

The register's download has all of these columns. So to replace a leaver, download it, replace their name in Qualified, and import it.

## What's proved
Stet's prover shows that these hold for every change that the server saves, including kinds that are added later:
- An item in use loses its last independent reviewer only if that person is disabled. No item is listed or reinstated without one.
- Signing on is permanent. Once someone is barred from an item, it stays listed and they stay barred.
- People sign on and record verdicts only in their own names, and record a verdict only while they're independent. A verdict that's void or out of date never counts again.
- Nothing but a newly recorded approval turns an item Verified. No approval outlasts the item's revision, its reinstatement, or a change to its title or location. For an item in use, none outlasts its source's revision or change of location.
- A request for changes counts until the item itself is revised, or its reviewer gives another verdict on it or becomes barred from it.
- Only a lead or an admin lists, edits, retires, reinstates or removes an item, or disables someone. Only a contributor issues a revision.
- An item is never removed if it's retired, or has a contributor, a verdict or a derived item. Nothing leaves an item in use under a retired source, and reinstating an item changes no other.
- Every change to an item adds to its history, with who made it and when. No entry or verdict is edited, removed or backdated.
- Someone who is newly qualified has joined and isn't disabled. An account that's marked as added by ADMIN_EMAIL is never newly qualified, and never signs on.
- Someone who has joined is never removed or renamed. Disabling someone leaves no invitation in the register that's recorded as theirs.

It also shows these of particular calls:
- The register that the server sends has every item, with the status that its verdicts give it and just those who are independent for it. An item in use is marked "One left" or "Nobody left" exactly when that's so.
- The check for a last reviewer refuses a sign-on only when nobody else would be left.
- Nobody is disabled unless the lead's confirmation lists every item in use that only they can review. Nor is an item's form saved unless the confirmation lists every item in use that would lose its approvals.
- An import is saved only if its preview had no errors, and it only lists and edits items. The new items, the new titles and locations, and the items that lose their approvals are just those that the preview gave.

The proofs are about the server, and they take Stet's word for its store and for who is signed in with what role. They cover the changes that this release makes. An earlier release's data is only checked for the few facts that they rest on (src/invariants.stet), and the server won't start if one is false.

## What's only tested
Everything else is only tested, including these:
- The page shows what the server sent, a valid request is accepted, and a form saves what was typed.
- Visitors and leavers see nothing of the register, and engineers see no colleague's email address.
- Two people who act at once get the right answers, and a verdict is refused if its item changed while it was being written.
- The register's record of who has joined, is disabled or was added by ADMIN_EMAIL follows their account, and a withdrawn invitation's link stops working.
- Different spellings of one name are recognized, and each entry in the history says what was really done.
- The download is right, and importing it changes nothing. An import reads its file correctly, finds its errors, and saves the reviewers that its preview named.
- An earlier release's rows keep their statuses.

src/model.tests compares the server with a plain model over eight random runs, and src/state.tests breaks each rule of src/state.stet on purpose. src/first_run.tests follows the steps above. test/large.sh runs the built server with 3,000 items, and imports the largest file that's allowed.

These commands run the proofs and the tests:

    stet prove --thorough
    stet test --thorough --scripts

## Limits
People:
- The register only knows what people tell it. It can't notice someone who writes without signing on, or who has two accounts. Nor does it notice a name that has a lookalike letter from another alphabet.
- Promoting an invitee isn't sending their invitation, so their link still works, with its higher role, after whoever promoted them is disabled. An invitation from an earlier release has no known sender, and works whatever becomes of them. You can withdraw either under People.
- The history doesn't show who was disabled.
- A lead isn't told of an invitation that couldn't be delivered. Only the server's log has that.

Items:
- An item has one source at most. That can't be corrected once the item has a contributor, a verdict or a derived item, or once anyone has signed on to that source.
- Only an item's own revision answers a leaver's request for changes, even on a supplier's item. Someone then has to sign on to it for good, so as to revise it.
- An unused item usually can't be retired from its screen, which offers only to remove it.
- Nothing marks an item that was Verified under an earlier release's looser rules.
- A desk has no pages, so one with thousands of items is slow. The page also loads the whole register, and is only in English.

Spreadsheets:
- Importing an older download undoes the changes that have been made since. The preview lists those among the file's own.
- Replacing a leaver in a retired item's row is an error, so delete that row from the file.
- In a file with commas between its cells, a list of names that has no quotes can be cut short when ignored columns follow it.
- A spreadsheet program may take an identifier such as DEC-01 for a date, and it can then come back as a new item. The download marks only those that look like numbers as text, as in '007.
- The download puts a ' before text that a spreadsheet would take for a number or a formula, even after a comma. An import drops apostrophes only from a cell that's exactly what the download would write for the rest, and never from one that's the item's saved text. So a new `'007` comes in as `007`, and `Accept '+','-'` as `Accept '+',-'`. The preview shows that, and you can enter such text by the form.
- An import can't clear a location, since a blank cell leaves it as it is. A download that's over an import's limits has to be split first, and a row of more than 16,384 cells can't be read.
- The download doesn't name whoever requested changes. Outside its Qualified column, a name such as "Roux, Anne" reads as two people.

## The code
The server is in src/, and the page is in site/src/. While you work on either, start it with `stet run --watch`, and open http://127.0.0.1:8081.

- Begin with src/records.stet, which has the saved rows, and src/state.stet, which has their rules and says what each of its parts is for. The tables are private, and src/access.stet gives out their rows only to a signed-in user.
- src/contributing.stet has all that signing on does, and src/outdating.stet explains how a verdict goes out of date.
- An import goes through src/spreadsheet.stet, planning.stet, previewing.stet and applying.stet, which calls the same functions as the forms.
- Most other files in src/ export what the screens call. The tests' shared helpers are in src/crew.tests.
- After changing a saved type, run `stet accept`.

The page uses Stet's look, data tables, dialogs, menus, comboboxes, toasts, tooltips, avatars, icons, and uploads' button and drop zone. It leaves out tree_view, since each item needs several columns and a bar reaches only one step, which an item's screen draws. It leaves out relative_time, since an audit needs exact times, and diff_view, since the register doesn't hold an item's wording, and an import's old and new values each fit in a cell. It leaves out uploads' queue, since a preview is a query, which takes no upload, and tabs, which would hide a preview's warnings.

## Putting it online
Stet's pages are experimental, and `stet doc KNOWN.pages` lists their known bugs.

For a hosting service, run `stet release --verify --target x86_64-linux-gnu` and then `stet deploy docker`, which adds a Dockerfile and out/backup. Ship everything in out/, and give it these settings. `stet doc DEPLOY BACKUPS` has the rest.
- HOST=0.0.0.0 serves other machines, and PORT is 8080 by default. HOSTS lists the names that people call it by, separated by commas, such as notes.example.com or a router's nas.lan or nas.fritz.box. The server refuses any other, apart from an address or a local name such as localhost.
- STET_BEHIND_PROXY=https says that a proxy in front of it handles TLS. With no proxy, as on a local network, set it to `none`. Passwords and cookies then travel unencrypted.
- DATA is the folder that it saves in, which has to be on a disk that lasts. After the first start, set DATA_THERE=1, so that it won't start empty if that disk is missing. Back it up with `out/backup --from FOLDER --to NEW_FOLDER`, and never with cp.
- ADMIN_EMAIL and ADMIN_PASSWORD add an admin, who can't be qualified or sign on. Use an address that's yours, since its mail can reset the password. If no admin can sign in, a new address adds another.
- SMTP is the mail relay's HOST:PORT, and SMTP_LOGIN is user:password@HOST if it needs a login. MAIL_FROM is the sender's address, and SITE_URL is where a mail's links lead.
