# Notes

## Rules that always hold
An item's *source* is the one that it directly derives from. Someone is *barred* from an item once they've signed on to it or to its source. They're *independent* for it if they're qualified for it, can sign in, and aren't barred.

The code cites these numbers beside their checks, starting from `State.rules` in src/state.stet.

People:

1. Only people who were invited see the register. Each of them sees all of it, but only leads and admins see email addresses.
2. Nobody joins by an invitation whose known sender has since been disabled or demoted.
3. An account that ADMIN_EMAIL added is never newly qualified for an item, and never signs on to one.

Items:

4. Only a quality lead or an admin lists, edits, retires, reinstates or removes an item, or says who's qualified for it.
5. No item in use derives from a retired one, even when two people act at once.
6. An item that anyone has signed on to, reviewed or derived another from is never removed.
7. Reinstating an item changes no other item.

Independence:

8. Nobody signs on or records a verdict in someone else's name.
9. Signing on is permanent, and nobody can lift a bar, not even an admin. So while an item is listed, its identifier, kind and source never change, and it's never removed once anyone has signed on to its source.
10. Signing on is refused if the item, or one in use that's derived directly from it, would have nobody independent, even when two people try at once. Nor is an item listed or reinstated, or its qualified reviewers changed, so that it has nobody.

Verdicts:

11. Nobody records a verdict on an item unless they're independent for it.
12. Becoming barred from an item voids that person's verdicts on it. A void verdict stays on record, and never counts again.
13. Only a contributor issues a revision of an item.
14. Nothing but a newly recorded approval ever turns an item Verified.
15. No approval counts for a title or a location that the item was given after it.
16. A revision of an item's source never stops a request for changes on that item from counting.
17. Verdicts and the history are never edited or removed, and every change to an item is in the history.

Importing:

18. An import saves exactly what its preview showed, or nothing.
19. An import does nothing that the lead couldn't have done by hand, one item at a time. It never signs anyone on, records a verdict, or retires, reinstates or removes an item.
20. Importing a fresh, unedited download changes nothing.

## Other rules

### People
- Engineers, quality leads and admins can all sign on, and review what they're qualified for. Leads also invite and disable engineers. Admins also give roles.
- An account that ADMIN_EMAIL adds is called Admin, or if that's taken, Admin 2 and so on. It isn't offered as a reviewer, and its sign-on dialog says to use an account in one's own name.
- Nobody is given a name that someone already has, since verdicts and the history show only names. Two names are the same if they have the same words, whatever their case, their invisible characters, and the spaces or punctuation between the words. So "le-goff" is "Le Goff", but "LeGoff" is another person. Accents make a difference.
- Someone's name can be corrected, by inviting them again, until they've joined.
- A leaver can always be disabled, though the lead is first shown each item that would be left with nobody, and has to confirm again if another has been added meanwhile. Such an item is flagged, and nobody can sign on to it or to its source until a lead qualifies someone.
- Disabling someone, or lowering their role at all, withdraws each unaccepted invitation that they were the last to send. Whoever does it is then told the names and addresses. Enabling or promoting them again brings none back.

### Items
- Identifiers are saved in capitals, so `hlr-1` and `HLR-1` are the same item.
- Listing an item isn't contributing to it, since the register never holds its wording. An item can be reviewed before anyone has signed on to it, as when a supplier wrote it.
- A bar covers derived items that are listed later. A lead who tries to remove such an item is told why it stays, and can retire it instead.
- Retiring an item waits until those derived from it are retired. Until it's reinstated, it keeps its record, needs no reviewer, takes no more changes, and is left out of the totals.
- A reinstated item has the identifier, details, revision and contributors that it had. The lead may change who is qualified at the same time, and then both changes are saved, each with its entry in the history, or neither is.
- Reinstating is refused, with the reason, if the item is already in use, if its source is retired, if nobody would be independent for it, or if someone else has changed it or its reviewers since the lead saw it.
- The history gives each item as it was listed, with its kind, source and location.

### Verdicts
- A request for changes has to say what to change.
- A reviewer's latest verdict on an item replaces their earlier ones.
- A verdict still counts after its reviewer is disabled or taken off the qualified list, since they were independent when they gave it.
- A revision of an item puts every verdict on it *out of date*, so that it no longer counts. Each of the following does that to just the approvals on an item in use, and its history then says why. Requests for changes still count, its revision number stays, and undoing the change restores nothing.
  - Its title or its location changes.
  - Its source is revised, or its source's location changes.
  - A sign-on voids a request for changes that counted on it.
  - It's reinstated, as that dialog warns.
- Before an edit is saved, the lead is shown each item that would lose an approval that counts. If another has been approved meanwhile, the lead has to confirm again.
- A verdict is refused if, since it was begun, the item has been revised or had its title or location changed, or its source has been revised or had its location changed. That holds even if the edit has been undone.

### Importing
README.md has the file's columns and limits.
- A row is an error if the forms would refuse it, if it gives a listed item another kind or source, or if it changes a retired item. So is each row of an identifier that's in the file twice, and each new item in a circle of sources. While there's an error, nothing can be saved.
- A row isn't an error just because its source's row has one. A column that's named twice is an error in the first row, unless it's one that's ignored.
- A row that has something beyond the first row's last cell is an error, since that's usually a list of names that was split at its commas. A column with a blank name is ignored, and is listed by its number if it has anything in it.
- The preview saves nothing. It has the counts, each new item, each change with its old and new value, each item that would lose an approval that counts, each new or changed item that would have one independent reviewer, the ignored columns and every error. Rows are numbered as a spreadsheet shows them.
- The preview stays as it is until the lead confirms. If it would then be different in any way, nothing is saved and they get the new one. Nothing else stops an import.
- An import makes its edits in the file's order, and then lists its new items, each after its source. Each entry in the history is the one that the form would add, and says that it came from an import. An unchanged item gets none.
- The spaces around a cell are ignored, so ` '007 ` is read as `007`, and a title or a location that differs from the saved one only in those is unchanged. So are the same reviewers in another order.
- A line break in a cell becomes a space, since the forms' fields have one line. In a heading, any run of spaces, no-break spaces, tabs or line breaks counts as one space.
- The download writes the names in Qualified without their own commas, so "Roux, Anne" is "Roux Anne", which is the same name. A file has to write it that way too.

### An earlier release's data
- Anyone who had joined as exactly "Admin", "Admin 2" and so on is taken for an account that ADMIN_EMAIL added, even if they were invited. Such an account keeps whatever it had recorded or been qualified for, so it's independent for those items until a lead takes it off.
- A source's revision used to put every verdict on its derived items out of date. Those verdicts stay so.
- The first release's entries for listing an item have only its title and who was qualified.
- If two people share a name, a file can't use that name to change who is qualified. The item's form still can.
