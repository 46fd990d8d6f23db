# Notes

## Open questions
- **How is a leaver's request for changes answered on an item that nobody on the team wrote?** Only the item's own revision answers it, and only a contributor issues one. So for a supplier's item, someone has to sign on for good to what they didn't write.
- **Should giving an invitee a higher role count as sending their invitation?** It doesn't. If Xavier makes Léa's invitee an admin and is then disabled, that link still makes its holder an admin, just as anyone else whom he promoted stays one.

## Rules that always hold
An item's *source* is the one that it directly derives from, and it has one at most. Someone is *independent* for an item if they're qualified for it, can sign in, and have signed on to neither it nor its source.

1. Nobody records a verdict on an item unless they're independent for it.
2. Signing on is permanent. Nobody can take it back, not even an admin.
3. Signing on voids that person's verdicts on the item and on those derived directly from it. A void verdict stays on record, and never counts again.
4. Signing on is refused if the item, or one derived directly from it, would have nobody independent, even when two people try at once.
5. No item is listed or reinstated, or has its qualified reviewers changed, so that nobody is independent for it.
6. Nobody signs on or records a verdict in someone else's name.
7. A bar can't be lifted: once someone is barred from an item, nothing that anyone does lets them review it. So while an item is listed, its identifier, kind and source never change, and it's never removed once anyone has signed on to its source. The lead is told why, and can retire it instead.
8. An item that anyone has signed on to, reviewed or derived another from is never removed.
9. Only a contributor issues a revision of an item.
10. Verdicts and the history are never edited or removed, and every change to an item is in the history.
11. Only a quality lead or an admin lists, edits, retires, reinstates or removes an item, or says who's qualified for it.
12. Only people who were invited see the register. Each of them sees all of it, but only leads and admins see email addresses.
13. Nothing but a newly recorded approval ever turns an item Verified.
14. No approval counts for a title or a location that the item was given after it.
15. An account that ADMIN_EMAIL added is never newly qualified for an item, and never signs on to one.
16. An import saves exactly what its preview showed, or nothing.
17. An import does nothing that the lead couldn't have done by hand, one item at a time. It never signs anyone on, records a verdict, or retires, reinstates or removes an item.
18. Importing a fresh, unedited download changes nothing.
19. No item in use derives from a retired one, even when two people act at once.
20. Reinstating an item changes no other item.
21. Nobody joins by an invitation whose known sender has since been disabled or demoted.
22. A revision of an item's source never stops a request for changes on that item from counting.

## Other rules
- Engineers, quality leads and admins can all sign on, and review what they're qualified for. Leads also invite and disable engineers. Admins also give roles.
- An account that ADMIN_EMAIL added isn't offered as a reviewer, and its sign-on dialog says to use an account in one's own name. It keeps its other powers, and whatever it had recorded or been qualified for under an earlier release. So it may review those items, and counts as independent for them, until a lead takes it off.
- Earlier releases marked those accounts only by name. So in their data, anyone who had joined as exactly "Admin", "Admin 2" and so on is taken for one, even if they were invited.
- A bar reaches one step down. It doesn't cover an item's source, its siblings or what derives from it indirectly. It does cover derived items that are listed later.
- Someone can be qualified once they've accepted their invitation, and not while they're disabled.
- A leaver can always be disabled. That's the only way an item can be left with nobody. It's then flagged, and nobody can sign on to it or to its source until a lead qualifies someone.
- Disabling someone, or lowering their role at all, withdraws each unaccepted invitation that they were the last to send. Whoever does it is then told the names and addresses. Enabling or promoting them again brings none back. Changing an invitee's role doesn't change who sent their invitation.
- Before disabling someone, a lead is shown each item that would be left with nobody. If another has come to depend on that person meanwhile, the lead has to confirm again.
- An item is *verified* if a verdict that counts approves it and none that counts asks for changes. A request for changes has to say what to change.
- A reviewer's latest verdict on an item replaces their earlier ones.
- A new revision of an item makes all the verdicts on it out of date. It also makes the approvals out of date on the items in use that derive directly from it. Requests for changes on those still count, and a retired item's verdicts stay as they were. A verdict that was begun before a revision of its item, or of that item's source, is refused.
- Under earlier releases, a source's revision made every verdict on its derived items out of date. Those verdicts stay so.
- If a sign-on voids a request for changes that counted on an item in use, the approvals already on that item go out of date. Other people's requests still count, and a new approval from anyone independent can verify it again. Any other sign-on leaves other people's verdicts alone.
- Any change to an item's title or location makes the approvals on it out of date, and a change of location does the same to the items in use that derive directly from it. Requests for changes still count, changing the text back restores nothing, and revision numbers stay as they are. A verdict that was begun before such an edit is refused, even if the edit has been undone.
- Before such an edit is saved, the lead is shown each item that would lose an approval that counts. If another has been approved meanwhile, the lead has to confirm again.
- When an item loses an approval by a sign-on, an edit, its source's revision or being reinstated, its history says why.
- Changing who is qualified affects no verdict. One still counts after its reviewer is disabled or taken off the qualified list, since they were independent when they gave it. So a leaver's request for changes holds until a revision of the item itself answers it, however many others approve.
- Listing an item isn't contributing to it, since the register never holds its wording. A lead who helps write one signs on like anyone else.
- An item can be reviewed before anyone has signed on to it, as when a supplier wrote it.
- Retiring an item waits until those derived from it are retired. Until it's reinstated, it keeps its record, needs no reviewer, takes no more changes, and is left out of the totals.
- A reinstated item is in use like any other, with the identifier, details, revision and contributors that it had. Those derived from it stay retired until each is reinstated.
- As they reinstate an item, a lead or an admin may change who is qualified for it, by the usual rules. Both are saved, each with its entry in the history, or neither is.
- Reinstating an item makes the approvals on it out of date, so it never comes back Verified, and its dialog says so. A request for changes that counted still does.
- Reinstating is refused, with the reason, if the item is already in use, if its source is retired, if nobody would be independent for it, or if someone else has changed it or its reviewers since the lead saw it.
- The history gives each item as it was listed, with its kind, source and location. Entries from the first release have only its title and who was qualified.
- Identifiers are saved in capitals, so `hlr-1` and `HLR-1` are the same item.
- Nobody is given a name that someone already has, since verdicts and the history show only names. Case, spacing, punctuation and invisible characters make no difference, but accents do. An admin who is added by ADMIN_EMAIL is called Admin, or if that's taken, Admin 2 and so on.
- Someone's name can be corrected, by inviting them again, until they've joined. After that it never changes, and they're never removed.

## Importing
README.md has the file's columns and limits.
- A row is an error if the forms would refuse it, if it gives a listed item another kind or source, or if it changes a retired item. So is each row of an identifier that's in the file twice, and each new item in a circle of sources. While there's an error, nothing can be saved.
- A row isn't an error just because its source's row has one. A column that's named twice is an error in the first row, unless it's one that's ignored.
- A row that has something beyond the first row's last cell is an error, since that's usually a list of names that was split at its commas. A column with a blank name is ignored, and is listed by its number if it has anything in it.
- The preview saves nothing. It has the counts, each new item, each change with its old and new value, each item that would lose an approval that counts, each new or changed item that would have one independent reviewer, the ignored columns and every error. Rows are numbered as a spreadsheet shows them.
- The preview stays as it is until the lead confirms. If it would then be different in any way, nothing is saved and they get the new one. Nothing else stops an import.
- An import makes its edits in the file's order, and then lists its new items, each after its source. Each entry in the history is the one that the form would add, and says that it came from an import. An unchanged item gets none.
- A title or a location that differs from the saved one only in the spaces around it is unchanged. So are the same reviewers in another order.
- The spaces around a cell don't stop it from being what the download would write, so ` '007 ` is read as `007`.
- A line break in a cell becomes a space, since the forms' fields have one line.
- The download writes the names in Qualified without their own commas, so "Roux, Anne" is "Roux Anne", which is the same name. A file has to write it that way too.
- If an earlier release let two people share a name, a file can't use that name to change who is qualified. The item's form still can.
