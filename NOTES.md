# Notes

## Rules that must always hold
1. No packet holds an application with which its reader has a declared conflict. What can't be traced
   is left where it is. The staff are told where to look as a review is taken away for a conflict, and on
   every run of a folder that has a barred application's name. Other marked copies, zipped packets and an
   application's former name can go unreported.
2. Each application gets exactly the required number of different readers, or is reported short.
   It's only short when every other reader has a conflict with it, has withdrawn or has no room for it.
3. A finished review is never reassigned to improve the balance.
4. Nothing that a reader has written is ever deleted or overwritten.
5. Only the documents meant for reviewers are copied into a packet, under whatever name.
6. When someone withdraws, nobody else loses an application because of it.
7. A preview changes nothing, and nor does a move that's refused.
8. Commas in a reader's connections never hide a conflict that would show if they were all semicolons.
9. No reader is dealt an application that has one of their connections as whole, neighboring words
   of a party.
10. When `status` exits with 0, each reader has been given the current version of every shared document
    of every application that they hold. The one exception is an earlier release's round, as below.
11. Once a plan is applied, a reader who is above their limit holds only finished reviews.
12. A limit never costs a reader a finished review, or one that fits beside those that they keep.
13. A move changes who holds that one review, and no other.
14. `status` never exits with 0 while a packet has its reader's own visible file in a folder named for an
    application barred to them.
15. No reader joins a round under two spellings of one name.

## Other rules
- A conflict that's declared after a review is finished still wins. The review stops counting, its
  folder leaves the packet, and someone else reads the application.
- A withdrawn reader's finished review still counts, and stays in their packet.
- The next reader doesn't see the notes of one who withdrew. They're kept for the staff.
- Page counts are as the staff list them, and aren't counted from the documents.
- Connections and subjects match whatever their case, accents, spacing and punctuation, so `St Marks`
  matches the party `St. Mark's Church`. A symbol ends a word as punctuation does, but an invisible mark
  such as a soft hyphen doesn't. `&` is the word `and`.
- Any line break in a cell counts as a semicolon. Full-width, ideographic and Arabic commas and
  semicolons count as plain ones. A blank beside a stray comma in a party, a connection or a subject is
  ignored.
- A placeholder such as `none` or `-` is a name like any other, so it's a conflict if both lists have it.
  A bare `?` among a reader's connections is only a placeholder if they have no other.
- A list's other columns are ignored, but text in a column that has no heading is refused.
- Subjects are a preference. Even loads come first, so an application may get nobody who knows its subject.
  But a difference that's small beside the average application is let stand. So one of 1,000 pages,
  among eight of 5, can leave an expert with 35 pages and someone else with 5.
- A reader's load includes the reviews that they've finished.
- Where a limit leaves a choice, reviews that someone else has room for go first. Among those, the
  shortest that's enough goes, or the longest if none is.
- Lowering `--readers` takes reviews from those above their limit first. Such a review isn't marked
  `over limit`, and nor is one that `rebalance` moves though it fits beside those that its reader keeps.
- `rebalance`, and a `deal` that changes `--readers`, spread what a limit takes back over everyone.
- `rebalance` may move a review that has no notes to make room for a short application.
- If there isn't room for everything, the longest applications tend to get all their readers, and the
  shortest may get none. No application loses a seat so that another can have one.
- A reader whose finished reviews alone reach the average counts toward it, whatever their limit.
- `status` counts all the listed applications in a packet against a limit, even those that must leave.
- A move may itself be the repair, as when FROM has a late conflict or is over their limit. FROM's line
  then still says `moved`.
- A move that would give FROM room for a short application is refused. Rule 2 has no exception for it.
- Like any plan, a move brings every packet's documents up to date.
- The same files give the same plan, so `--apply` does what the preview showed unless they've changed.
- A deal that leaves an application short is still applied, with the readers that it does have.
- A repair goes above the slack only where spreading the work over everyone would too.
- A review is finished only when `finish` says so. It has notes when its folder has an added or
  changed file that isn't hidden.
- The required number of readers is remembered. Lowering it drops reviews without notes first, and is
  refused if it would drop a finished one.
- Every application needs a row, a folder and at least one shared document, and 1 to 1,000,000 pages.
  Once both its row and its folder are gone, its reviews are set aside, finished or not.
- A reader who holds any review has to stay in readers.csv under the same name. One who withdrew
  and holds none may be taken off it, but is refused if only their case, accents, spacing or
  punctuation changes. Any other new name is a new reader.
- In a round that has two spellings of a reader, a command that gives a third is refused, as it could mean
  either. Once one of the two holds no review and isn't withdrawn, its row has to go.
- Patterns in share.txt ignore the case of A to Z, and start at the application's folder. `*` doesn't
  enter subfolders, and `**` only does as a whole part of the path, as in `letters/**/*.txt`. Neither matches
  a hidden file. A link that matches is refused, but a pattern that matches nothing isn't.
- A revised document replaces the clean copies. A document that's no longer shared is set aside, marked
  or not, and so is a reader's own file of that name. One that a reader lost is copied again.
- A document takes its own name again once that's free. Its second copy stays until the next revision,
  which sets it aside if it's clean.
- If a document goes back to a version that the reader still has, with their writing on it, they get no
  copy. A clean second copy of the other version is set aside.
- A reader who writes on a copy that an interrupted run made, before the next `--apply`, gets a second
  copy, since nothing shows which version they wrote on.
- In a round that an earlier release saved, a changed file with a document's name is taken for a marked
  copy if the document has had only one version. It gets no second copy, though it may be the reader's
  own file that kept the document out.
- A second copy's label goes before the name's last extension. A file, folder, link or shared document
  can take its name. If the name would be too long, it's listed as not copied.
- If a file, folder or link in a packet is in the way of a copy, it stays. `--apply` makes every other
  copy, lists that one as not copied, and exits with 3. A preview doesn't foresee this.
- The hidden, half-written copy that a killed run may leave is set aside by the next `--apply`.
- A link in place of an application's folder counts as notes, and is set aside as the folder would be.
- An exact copy of a document that's barred or no longer shared is set aside, under any name and from
  anywhere in the packet. It stays if it's empty, can't be read, or is also a document that the reader
  may see. Anything else outside the applications' folders is left alone.
- A folder in packets/ is left alone unless it's named for a reader who is listed or has withdrawn.
- `CHECK BY HAND` lists a file or a link that has an application's name, unless it's set aside. In
  packets/ itself it lists only folders.
- A folder with a barred application's name is listed for a link in it, or for a file or folder that can't
  be read. One that's itself inside a folder that can't be read isn't found. All that's in a hidden folder
  counts as hidden.
- If deal.json is damaged, or is missing while there are packets, every command refuses to run.
