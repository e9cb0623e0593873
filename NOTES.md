# Notes

## Rules that must always hold
1. No packet holds an application with which its reader has a declared conflict. What can't be traced is left
   where it is, and the staff are told where to look, within the limits that README.md gives. `status` never
   exits with 0 while a reader's own visible file is in a folder named for an application barred to them.
2. A connection that is whole, neighboring words of a party is a conflict. Commas in a reader's connections
   never hide one that would show if they were all semicolons.
3. Each application gets exactly the required number of different readers, or is reported short. It's only
   short when every other reader has a conflict with it, has withdrawn or has no room for it.
4. No reader joins a round under two spellings of one name.
5. A finished review is never reassigned to improve the balance or to meet a limit.
6. Once a plan is applied, a reader who is above their limit holds only finished reviews. A limit never costs
   them a review that fits beside those that they keep.
7. When someone withdraws, nobody else loses an application because of it. A move changes who holds that one
   review, and no other.
8. Nothing that a reader has written is ever deleted or overwritten.
9. Only the documents meant for reviewers are copied into a packet, under whatever name.
10. When `status` exits with 0, each reader has been given the current version of every shared document of
    every application that they hold. The one exception is an earlier release's round, as below.
11. A preview changes nothing, and nor does a move that's refused.

## Other rules

### The lists
- Every application needs a row, a folder, at least one shared document, and 1 to 1,000,000 pages. The pages
  aren't counted from the documents. Once its row and folder are gone, its reviews are set aside, finished or not.
- Connections and subjects match whatever their case, accents, spacing and punctuation. A word ends at a space,
  punctuation or a symbol, but not at an invisible mark such as a soft hyphen. `&` is the word `and`.
- Any line break in a cell counts as a semicolon. Full-width, ideographic and Arabic commas and semicolons
  count as plain ones. A stray comma beside a name changes nothing.
- A placeholder such as `none` or `-` is a name like any other, so it's a conflict if both lists have it. A bare
  `?` among a reader's connections is only a placeholder if they have no other.
- Text in a column that has no heading is refused.
- A reader who withdrew and holds no review may be taken off the list. If their name changes by more than its
  spelling, as from `Ben` to `Ben Ray`, they're a new reader, who hasn't withdrawn.
- Patterns in share.txt ignore the case of A to Z, and start at the application's folder. Neither `*` nor `**`
  matches a hidden file. A link that matches is refused, but a pattern that matches nothing isn't.

### Dealing
- The same files give the same plan, so `--apply` does what the preview showed unless they've changed.
- A deal that leaves an application short is still applied, with the readers that it does have.
- Even loads come before subjects, so an application may get nobody who knows its subject. But a difference
  that's small beside the average application is let stand. So one of 1,000 pages, among eight of 5, can leave
  an expert with 35 pages and someone else with 5.
- A review is finished only when `finish` says so, and still counts toward its reader's load.
- A repair goes above the slack only where spreading the work over everyone would too. The average leaves out
  readers whose limits hold them below it, and their pages, unless their finished reviews alone reach it.
- Lowering `--readers` only takes reviews away, and leaves the loads less even. It drops those without notes
  first, starting with readers who are above their limit. It's refused if it would drop a finished one.

### Limits
- Whatever has to leave for another reason leaves before a limit takes anything, though `status` counts every
  listed application in the packet. `finish` and `reopen` are never refused for a limit.
- Where a limit leaves a choice, reviews that someone else has room for go first. Among those, the shortest
  that's enough goes, or the longest if none is.
- A review isn't marked `over limit` if lowering `--readers` drops it, or if it fits but `rebalance` moves it.
  One that `move` takes is marked `moved`, even if that mends a limit or a late conflict.
- `rebalance`, and a `deal` that changes `--readers`, spread what a limit takes back over everyone.
- Scarce room goes first to applications that would otherwise be short, ahead of subjects and balance. Only
  `rebalance` moves a review to make room, and only one that's unfinished and has no notes.
- If there isn't room for everything, the longest applications tend to get all their readers, and the shortest
  may get none. No application loses a seat so that another can have one.
- A move that's refused over a short application only advises `deal --apply` if the same reader could take that
  application both before and after the move.

### Copies
- Every plan, even a move, brings every packet's documents up to date, and replaces any that a reader lost. So
  a withdrawn reader's finished reviews stay in their packet, and still get new documents.
- A document that's no longer shared is set aside, marked or not.
- An exact copy of a document that's barred or no longer shared is set aside, under any name and from anywhere
  in the packet. It stays if it's empty, can't be read, or is also a document that the reader may see. Nothing
  else is taken from outside the applications' folders.
- A folder in packets/ is only a packet if it's named for a reader who is listed or has withdrawn.
- A link in place of an application's folder counts as notes, and is set aside as the folder would be.
- If a file, folder or link is in the way of a copy, or its name would be too long, `--apply` makes every other
  copy and lists that one as not copied. A preview doesn't foresee this.

### Second copies
- Writing on the current version brings no second copy. Nor does a document's going back to a version that the
  reader still has, with their writing on it. A clean second copy of the other version is then set aside.
- The label goes before the name's last extension. It's `(new 2)`, and so on, if a file, folder, link or shared
  document has taken the name.
- A second copy is a copy like any other. The document takes its own name again once that's free, and the
  second copy stays until the next revision, which sets it aside if it's clean.

### Warnings
- When a plan takes a review away for a conflict, `CHECK BY HAND` lists whatever is at the top of that reader's
  packet and isn't an application's folder, even a file or a link that has an application's name. It also lists
  each folder in packets/ that is no reader's. It leaves out hidden names, and what's being set aside.
- A folder below the top of a packet is listed if it has a barred application's exact name, and holds a file, at
  any depth, that isn't hidden, being set aside or an unchanged document in its own place. A link, or a file or
  folder that can't be read, counts as such a file. All that's in a hidden folder is hidden. A folder inside one
  that's listed is left out. In `status` this section comes last.
- The warning of a misfiled document leaves out empty files, and takes the same contents in three or more
  applications for a standard form. It doesn't affect the exit code, and `status` doesn't give it.

### Interrupted runs and old rounds
- The next `--apply` sets aside the hidden, half-written copy that a killed run may leave. If that run hadn't
  done its filing, the one that finishes it gives its `CHECK BY HAND`.
- A reader who writes on a copy that an interrupted run made, before the next `--apply`, gets a second copy,
  since nothing shows which version they wrote on.
- If deal.json is damaged, or is missing while there are packets, every command refuses to run.
- In a round that an earlier release saved, a changed file with a document's name gets a second copy, once, if
  the document has had several versions. Otherwise it's taken for a marked copy, though it may be the reader's
  own file that kept the document out.
- Such a round only opens with two spellings of a reader while each holds a review or has withdrawn. After
  that, the spare row has to go. A command takes the spelling that differs only in case from what's typed, and
  refuses a third, as it could mean either.
