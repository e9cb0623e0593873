# Reviews

## 2027-01-08, at 2e34a4c

Tried on the built program:
- 400 drawn rounds of 14 commands each, with limits, late conflicts, notes, revisions and moves. Each
  preview matched its `--apply`, no note was lost, and a move changed just its review. A move that was
  previewed or refused changed nothing.
- 150 pairs of commands at once, 53 of them with one killed. `deal --apply` always put the packets right.
- Spellings in several scripts, odd CSV, `share.txt` patterns, odd file names, links, pipes, files cut
  short, and a document of 1.1 GB.
- Rounds built from a known answer, and sizes up to 2,000 applications and 200 readers (11 s to apply).

Nothing panicked or was slow. There are three bugs. The first two start from a copy of `example/`, after
`deal --apply`. There Ben holds `senior-meals` and `pantry-freezer`.

### Bug 1: a conflict that's declared after the review has left gets no warning
1. Move `packets/Ben/senior-meals` to `packets/Ben/reading/senior-meals`, and add a line to its
   `proposal.txt`.
2. Run `move senior-meals Ben Ada --apply`. `withdraw Ben --apply` does as well.
3. Add `senior-meals` to Ben's connections. Run `deal --apply`, and then `status`.

**Right:** `packets/Ben/reading` is listed under `CHECK BY HAND`, with exit 3. SPEC.md says that no packet
holds a barred application, and rule 1 of NOTES.md that the staff are told where to look for what can't be
traced. They are told if the connection is added before step 2.

**Seen:** every command exits with 0, and none mentions the folder. Ben's packet keeps the whole proposal.
It's the same if he leaves his folder alone, and saves a marked copy as `packets/Ben/senior-meals marked.txt`.

### Bug 2: a barred application inside another one's folder gets no warning
1. Move `packets/Ben/senior-meals` into `packets/Ben/pantry-freezer/`, and add a line to its
   `proposal.txt`.
2. Add `senior-meals` to Ben's connections. Run `deal --apply`, and then `status`.

**Right:** the staff are told where to look, with exit 3, by the same two rules. README.md describes a list
that only covers the top of the packet, but rule 1 has no such exception.

**Seen:** the plan takes the review from Ben, but sets nothing aside and has no `CHECK BY HAND`. Both
commands exit with 0, and `packets/Ben/pantry-freezer/senior-meals/proposal.txt` stays.

### Bug 3: a reader who is listed twice, with different spacing, counts as two people
The applications are `clinic,5,,Ruth Okafor` and `choir,5,,`. Run `deal --readers 1` with these readers.
The second has two spaces, and a no-break space or a hyphen does as well.

    reader,subjects,connections
    Mary Jo,,Ruth Okafor
    Mary  Jo,,

**Right:** it's refused as listed twice, as `mary jo` is. NOTES.md says that names are compared whatever
their case, accents, spacing and punctuation.

**Seen:** exit 0, and the second row is dealt `clinic`, with which Mary Jo has declared a conflict. With no
conflict, both rows count among an application's three different readers. Accents go the same way: after
`José` withdraws, a row `Jose` beside his is dealt applications. And `finish` and `move` say that `Jose`
isn't in a list that has just `José`.

### For the owner to decide
README.md or NOTES.md names each of these, or the rule behind it. Each was tried, and could hurt someone.
1. **A declared connection can bar less than was meant, with no warning.** `Ruth Okafor (sister)?` bars
   nothing. `Dr. Ruth Okafor` is accepted if one application has that party, and misses another's
   `Ruth Okafor`. `Valley Clinic` likewise misses an application named `Valley Clinic van` that lists no
   parties. `Boys & Girls` misses `Boys + Girls`, and `王伟` misses `王伟博士`.
2. **`CHECK BY HAND` is only shown until the plan is applied.** Then `status` exits with 0, though the marked
   copy is still in the packet.
3. **Renaming an application forgets its finished reviews,** even from `senior-meals` to `Senior-Meals`. The
   notes are set aside, and the plan doesn't say that any review was finished.
4. **Correcting a document doesn't recall renamed copies of the old version.** If the clinic's proposal was
   filed under `senior-meals` by mistake, Carmen's exact copy of it stays after the correction, though she
   has a conflict with the clinic. So would a copy of a version that had to be redacted.
5. **A reader who withdrew is dealt applications again under a new name,** as when `Ben` is corrected to
   `Ben Ray`.
6. **A limit under another heading, such as `page limit`, is ignored** with no warning.
7. **A small shortage of room can leave many applications with no reader.** With limits that were 5% short,
   11 of 80 had none. README.md's `--readers` 1, 2, then 3 gave each at least two. But where there's room
   for everything, those steps can cause a shortage. With ten readers limited and two not, they left 6 to 9
   of 80 short, where a direct deal left none. `rebalance` then filled them.
8. **A move is refused if it would give FROM room for a short application.** That's the open question in
   NOTES.md. It would stop Ada from taking one of Ben's when he's at his limit and falling behind.
9. **A line of `share.txt` can miss the file that it spells out.** `x [final].pdf` withholds that file and
   shares `x f.pdf`. `résumé.pdf` misses a name whose accents are stored as separate marks. Only the
   `Documents` section shows it.
10. **Small rounds with conflicts can be uneven.** The worst that was drawn had loads of 33, 10, 10 and 10
    pages, where 23, 20, 10 and 10 was possible.

## 2027-01-08, a second review, at 289125a

The code is as it was for the review above. Tried on the built program:
- 3,000 drawn histories of 40 steps, in which documents are revised, put back or taken away, and a reader
  marks, renames and deletes copies. No note was lost, and one `deal --apply` always finished the filing.
  A current document was only ever missing after a reader had renamed files, as in gap 13.
- 6,000 small rounds, for rules that aren't proved. `rebalance` never cost an application a seat that `deal`
  would have kept, `--slack` never changed how many were filled, and a second run moved nothing.
- Balance in 120 rounds of 80 applications, as readers join or are replaced and `--readers` is lowered.
- Tight limits with up to 600 applications (7 s), and 48,000 copies (15 s to make, and 24 s to take back).
- Spreadsheet exports, byte-order marks, names that aren't UTF-8, empty lists, odd options, one packet or
  application inside another, and a round that was saved by a build of 96d2d66.
- A reader who keeps saving notes during 200 runs. Four stopped with exit 1, naming the editor's temporary file.

Nothing panicked. There are two bugs. Each case below starts from a copy of `example/`, after `deal --apply`,
and the numbers go on from those above.

### Bug 4: two more ways for a barred application to stay in a packet with no warning
These break the same rule as bugs 1 and 2, but a cure for just those could miss them. README.md's list of what
`CHECK BY HAND` misses has neither.

The reader never held it:
1. Add a line to `packets/Ben/pantry-freezer/proposal.txt`. Ada has a conflict with that application.
2. Run `mv packets/Ben packets/Ada`, as a slip in a file browser would.
3. Run `deal --apply`, and then `status`.

The application is renamed as the conflict is declared:
1. Save a marked copy of Ben's `senior-meals/proposal.txt` as `packets/Ben/marked.txt`.
2. Rename the application's row and folder to `senior-meals-2027`, and add `Meals for Elders` to Ben's
   connections.
3. Run `deal --apply`, and then `status`.

**Right:** the staff are told to look at `packets/Ada/Ben` or `packets/Ben/marked.txt`, with exit 3. SPEC.md
says that no packet holds a barred application, and rule 1 of NOTES.md that the staff are told where to look
for what can't be traced. Without the renaming, the second case does that.

**Seen:** every command exits with 0, and none mentions either path. Ada's packet keeps the whole proposal with
Ben's writing on it, and Ben is given clean copies. In the second case Ben keeps `marked.txt`.

### Bug 5: `**` doesn't enter subfolders when an extension follows it
1. Add `applications/clinic-van/letters/board/chair.txt`.
2. In `share.txt`, change `letters/*` to `letters/**.txt`. Run `deal --apply`, and then `status`.

**Right:** the letter is shared, or the pattern is refused. NOTES.md says that "`*` doesn't enter subfolders,
`**` does". It's a small bug, and the owner may prefer to correct that sentence.

**Seen:** both exit with 0, and no reader gets the letter. Only its `withheld` line under `Documents` shows it.
`**.txt` likewise misses `letters/mayor.txt`. `letters/**` and `letters/**/*.txt` work.

### For the owner to decide
README.md or NOTES.md allows each of these. Each was tried, and could hurt someone.

11. **The program itself delivers a barred application that's misfiled inside another.** Copy
    `clinic-van/proposal.txt` into `applications/senior-meals/letters/`. Carmen, who has a conflict with the
    clinic, is given its whole proposal, and `deal --apply` and `status` exit with 0. Nothing says that two
    applications have the same document. It's the same for a copy of the whole folder, with `**/proposal.txt`.
12. **Taking back a confidential document brings no `CHECK BY HAND`.** Share `bank-details.txt`, let Ben save a
    marked copy beside it as `bank-details marked.txt`, and stop sharing it. The plan shows his copy leaving and
    exits with 0, but the marked one stays. If he had marked the document and renamed its folder, the plan
    doesn't mention him at all.
13. **Whatever is saved over a copy counts as the current version.** Ben has a proposal open while a revision
    replaces it, and then saves the old text with his notes. His packet no longer has the revision, no second
    copy comes, and `status` exits with 0. It's the same if the copy is emptied, or another document is renamed
    over it.
14. **Lowering `--readers` is much less even than it has to be.** From 3 to 2, with 80 applications and no
    notes, the worst of 120 rounds had loads of 344 to 575 pages. Taking other reviews away, with no transfers,
    gives 369 to 397. In the middle round the heaviest load was 19% above the lightest, where 3% was possible.
    `rebalance` mended the worst, by 14 transfers that disturbed all 12 packets.
15. **A name that was once shared keeps taking readers' own files.** Share an application's `notes.txt` by
    mistake, and take it back. A review that's later written as `notes.txt` in that folder is set aside by the
    next `--apply`, even if it's finished and its reader never had the document. The plan does list it.
16. **`rebalance` can misjudge who has started.** Windows' `desktop.ini` counts as notes, so with one in every
    folder a new reader is given nothing. And a marked folder that's renamed `senior-meals (in progress)`
    doesn't count, so the review can go to someone else with no mention of the notes.
17. **A reader who withdrew is still sent documents** for the reviews that they finished, including ones that
    arrive later. If the staff take that packet away, `status` exits with 3 until `deal --apply` makes it again.
18. **`packets/Ben.zip` isn't listed after Ben's late conflict,** though a packet that was zipped for sending
    still holds the application. The plan exits with 0.
