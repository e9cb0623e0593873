# Reviews

## 2027-01-08, at 2e34a4c

Tried on the built program:
- 400 drawn rounds of 14 commands each, with limits, late conflicts, notes, revisions and moves. Each
  preview matched its `--apply`, no note was lost, and a move changed just its review. A move that was
  previewed or refused changed nothing.
- 150 pairs of commands at once, 53 of them with one killed. `deal --apply` always put the packets right.
- Spellings in several scripts, odd CSV, `share.txt` patterns, odd file names, links, pipes, files cut
  short, and a document of 1.1 GB.
- Rounds built from a known answer, and sizes up to 2,000 applications and 200 readers (11 s to apply).

Nothing panicked or was slow. There are three bugs. The first two start from a copy of `example/`, after
`deal --apply`. There Ben holds `senior-meals` and `pantry-freezer`.

### Bug 1: a conflict that's declared after the review has left gets no warning
1. Move `packets/Ben/senior-meals` to `packets/Ben/reading/senior-meals`, and add a line to its
   `proposal.txt`.
2. Run `move senior-meals Ben Ada --apply`. `withdraw Ben --apply` does as well.
3. Add `senior-meals` to Ben's connections. Run `deal --apply`, and then `status`.

**Right:** `packets/Ben/reading` is listed under `CHECK BY HAND`, with exit 3. SPEC.md says that no packet
holds a barred application, and rule 1 of NOTES.md that the staff are told where to look for what can't be
traced. They are told if the connection is added before step 2.

**Seen:** every command exits with 0, and none mentions the folder. Ben's packet keeps the whole proposal.
It's the same if he leaves his folder alone, and saves a marked copy as `packets/Ben/senior-meals marked.txt`.

### Bug 2: a barred application inside another one's folder gets no warning
1. Move `packets/Ben/senior-meals` into `packets/Ben/pantry-freezer/`, and add a line to its
   `proposal.txt`.
2. Add `senior-meals` to Ben's connections. Run `deal --apply`, and then `status`.

**Right:** the staff are told where to look, with exit 3, by the same two rules. README.md describes a list
that only covers the top of the packet, but rule 1 has no such exception.

**Seen:** the plan takes the review from Ben, but sets nothing aside and has no `CHECK BY HAND`. Both
commands exit with 0, and `packets/Ben/pantry-freezer/senior-meals/proposal.txt` stays.

### Bug 3: a reader who is listed twice, with different spacing, counts as two people
The applications are `clinic,5,,Ruth Okafor` and `choir,5,,`. Run `deal --readers 1` with these readers.
The second has two spaces, and a no-break space or a hyphen does as well.

    reader,subjects,connections
    Mary Jo,,Ruth Okafor
    Mary  Jo,,

**Right:** it's refused as listed twice, as `mary jo` is. NOTES.md says that names are compared whatever
their case, accents, spacing and punctuation.

**Seen:** exit 0, and the second row is dealt `clinic`, with which Mary Jo has declared a conflict. With no
conflict, both rows count among an application's three different readers. Accents go the same way: after
`José` withdraws, a row `Jose` beside his is dealt applications. And `finish` and `move` say that `Jose`
isn't in a list that has just `José`.

### For the owner to decide
README.md or NOTES.md names each of these, or the rule behind it. Each was tried, and could hurt someone.
1. **A declared connection can bar less than was meant, with no warning.** `Ruth Okafor (sister)?` bars
   nothing. `Dr. Ruth Okafor` is accepted if one application has that party, and misses another's
   `Ruth Okafor`. `Valley Clinic` likewise misses an application named `Valley Clinic van` that lists no
   parties. `Boys & Girls` misses `Boys + Girls`, and `王伟` misses `王伟博士`.
2. **`CHECK BY HAND` is only shown until the plan is applied.** Then `status` exits with 0, though the marked
   copy is still in the packet.
3. **Renaming an application forgets its finished reviews,** even from `senior-meals` to `Senior-Meals`. The
   notes are set aside, and the plan doesn't say that any review was finished.
4. **Correcting a document doesn't recall renamed copies of the old version.** If the clinic's proposal was
   filed under `senior-meals` by mistake, Carmen's exact copy of it stays after the correction, though she
   has a conflict with the clinic. So would a copy of a version that had to be redacted.
5. **A reader who withdrew is dealt applications again under a new name,** as when `Ben` is corrected to
   `Ben Ray`.
6. **A limit under another heading, such as `page limit`, is ignored** with no warning.
7. **A small shortage of room can leave many applications with no reader.** With limits that were 5% short,
   11 of 80 had none. README.md's `--readers` 1, 2, then 3 gave each at least two. But where there's room
   for everything, those steps can cause a shortage. With ten readers limited and two not, they left 6 to 9
   of 80 short, where a direct deal left none. `rebalance` then filled them.
8. **A move is refused if it would give FROM room for a short application.** That's the open question in
   NOTES.md. It would stop Ada from taking one of Ben's when he's at his limit and falling behind.
9. **A line of `share.txt` can miss the file that it spells out.** `x [final].pdf` withholds that file and
   shares `x f.pdf`. `résumé.pdf` misses a name whose accents are stored as separate marks. Only the
   `Documents` section shows it.
10. **Small rounds with conflicts can be uneven.** The worst that was drawn had loads of 33, 10, 10 and 10
    pages, where 23, 20, 10 and 10 was possible.
