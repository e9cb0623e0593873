# Grant reading packet dealer

Deals grant applications into reviewers' packets. It evens out the pages, prefers readers who know
the subject, avoids conflicts of interest, and repairs the deal when someone withdraws.

## Try it

    stet build
    cp -r example tmp/round
    tmp/main tmp/round deal                     # preview the packets
    tmp/main tmp/round deal --apply             # copy the documents in
    tmp/main tmp/round finish Ben senior-meals  # record a finished review
    tmp/main tmp/round withdraw Ben             # preview the transfers
    tmp/main tmp/round withdraw Ben --apply
    tmp/main tmp/round status

| Command | What it does |
|-|-|
| `deal [--readers N]` | Finds N readers (3 at first) for each application. Run it again after any change to the lists or the documents. It only moves what has to move. |
| `withdraw READER...` | Passes their unfinished reviews to a few others. Record any finished ones first. |
| `rebalance` | Evens out the loads, as after a reader joins. Reviews that are finished or have notes stay. |
| `move APPLICATION FROM TO` | Passes that one review from the reader FROM to the reader TO. |
| `finish READER APPLICATION...` | Records finished reviews. `reopen` undoes it. |
| `rejoin READER` | Lets a reader who withdrew be dealt applications again. |
| `status` | Lists each packet, and anything that needs attention. |

A command finds a reader whatever the case, accents, spacing or punctuation, so `finish Jose` finds `José`.
A name that differs only in case comes first. An application's name may differ only in case.

The first four only preview, until you add `--apply`. To spare other packets, `withdraw` and a later
`deal` let a few go up to 10% above the average load. `--slack 25` disturbs fewer, and `--slack 0`
spreads the work evenly. If a run is interrupted, run it again. If that refuses a `move` because TO
already has the review, `deal --apply` finishes it.

The exit code is 1 for a failure and 2 for a wrong command line. It's 3 if the command worked but
an application is short of readers, something in a packet was in the way of a copy, there's
something to check by hand, or `status` found something to do.

## A round's folder

You provide these. [example/](example) has each.

| Name | Contents |
|-|-|
| `applications/NAME/` | Each application's documents. |
| `applications.csv` | The columns `application` (its folder's name), `pages`, `subjects` and `parties` (the groups and people behind it). |
| `readers.csv` | The columns `reader`, `subjects` and `connections` (applications or parties). It may also have `limit`. |
| `share.txt` | The documents meant for reviewers, one pattern to a line, such as `proposal.pdf` or `letters/*`. |

In a pattern, `**` only enters subfolders as a whole part of the path, as in `letters/**/*.txt`. Neither
`letters/*` nor `letters/**.txt` enters them.

Put semicolons between the items in a cell. In both lists, a comma separates subjects just as a
semicolon does.

Readers whose names differ only in case, accents, spacing or punctuation, such as `Mary Jo` and `Mary-Jo`,
are refused by every command as `listed twice`. A round that an earlier release saved still opens while its
deal has both, each holding a review or having withdrawn. **They then count as two readers, each with their
own conflicts.** To mend that, put all the connections in both rows, and withdraw one of them.

A connection matches an application's whole name, or any run of whole, neighboring words within one
party. Words end at spaces and punctuation. So `Ann Lee` matches `Dr. Ann Lee` and `Ann Lee and Bob Ray`,
but neither `Joann Lee` nor `Ann Leeson`. It doesn't work the other way around: the connection
`Dr. Ruth Okafor` doesn't match the party `Ruth Okafor`, so declare the bare name.

A connection that matches nothing is refused as a likely typo, unless it ends in a question mark, as
`Rotary Club?` does. That still counts if the club applies. But a connection that ends in a question
mark and is worded differently from the party, such as `Ruth Okafor (sister)?`, bars nothing. So check
the conflicts that the preview lists.

A comma in a connection may separate two names or be part of one, and the program doesn't guess. If
any of its comma-separated parts would bar the reader from an application that their connections as
written don't, every command refuses to run, question mark or not. Put semicolons between names, or
leave out the comma if it's one name. So the listed party `Acme, Inc.` is accepted as a connection
unless another application's party also has the word `Acme` or `Inc`, and `Acme Inc.` matches it
either way. A stray comma beside a name changes nothing, so `Tom Reyes,?` acts as `Tom Reyes?` does.

After `Documents`, a plan lists each set of identical, nonempty shared documents that spans exactly two
applications, under `The same document in two applications: check that neither is misfiled`. **It's only a
warning.** The documents are still copied, whatever the conflicts, and the exit code and `status` don't
change. The same contents in three or more applications are taken for a standard form, and aren't listed.

The program makes these.

| Name | Contents |
|-|-|
| `packets/READER/APPLICATION/` | The copies. Readers can add notes here, or write on the documents. |
| `set-aside/READER/APPLICATION/N/` | Whatever has left a packet, with its notes. It's for the staff. |
| `deal.json` | Who reads what, who has finished or withdrawn, and which versions each reader was given. |

A revision replaces the clean copies at the next `--apply`. If a reader wrote on an earlier version, or
has a file of their own with a document's name, their file stays. The document is copied beside it as
`proposal (new).txt`, or `proposal (new 2).txt` if that's taken, and the plan lists it under
`New versions, beside the readers' own files`. From then on it's a copy like any other. Writing on the
current version brings no second copy. In a round that an earlier release saved, a marked document that
has had several versions gets one, once.

A conflict that's declared late leaves the packet at the next `--apply`. Until then `status` reports it.
Copies that a reader has renamed or moved within their packet leave too, unless they've also changed
them. Those can't be traced, and nor can a packet that has been renamed.

So a plan that takes a review away for a conflict says where to look, under `CHECK BY HAND`. It lists
whatever is at the top of that reader's packet and isn't an application's folder, and each folder in
`packets/` that is no reader's. It leaves out hidden names, and what it sets aside. **Once that plan is
applied, nothing repeats those lines,** so keep the list. If the run is interrupted before its filing is
done, the one that finishes it gives the warning.

Every plan, and `status` as its last section, also lists there each folder below the top level of a packet
that has the exact name of an application with which that reader has a conflict, such as
`packets/Ben/pantry-freezer/senior-meals`. It has to hold a file, at any depth, that isn't hidden, isn't
being set aside, and isn't an unchanged document in its own place. A folder inside one that's listed is
left out. These lines come on every run, with exit code 3, until you move the folder out of the packet.
**Other marked copies, zipped packets and an application's former name can go unreported.**

## Limits

A reader's `limit` is the most pages that they'll take, finished reviews included. It's a whole number
from 0 to 1,000,000, or blank for no limit. No plan gives them an application that would take them above
it, whatever `--slack` is. The average behind `--slack` leaves out the readers whose limits hold them
below it, and their pages.

If a limit is lowered or a page count corrected, `status` lists the reader under `OVER THEIR LIMIT`. The
next `deal`, `withdraw` or `rebalance` takes reviews back, marks them `over limit` and passes them on.
- Whatever has to leave for another reason leaves first.
- Finished reviews stay, even above the limit. `finish` and `reopen` are never refused for a limit.
- A review with notes only goes if it doesn't fit beside the finished ones and those with notes that
  stay. Its notes are set aside.
- Any other only goes if it doesn't fit beside all that stay.

Raising or removing a limit only lets `deal` fill empty seats. Run `rebalance` to even out the loads.

Scarce room goes first to applications that would otherwise be short, ahead of subjects and balance.
**The search may not find the best packing,** so an application can be short where another deal would
have fitted everything in. Its line then names those whom only their limit keeps from it, as in
`no room: Ada, Ben`. `deal` and `withdraw` never take a review from someone just to make room, but
`rebalance` may move one that's unfinished and has no notes.

**A first deal with too little room can leave applications with no reader at all,** while others get all
of theirs. To share the shortage out, apply `deal --readers 1`, then `deal --readers 2`, then
`deal --readers 3`.

## Moving a review by hand

`move` gives TO fresh copies, and sets FROM's folder aside with any notes. It doesn't mind about subjects
or even loads. From then on it's a review like any other, so a plain `deal` leaves it, but `rebalance`
may move it again.

A move is refused, with exit code 1 and nothing changed, if:
- a name isn't listed, FROM doesn't hold the application, or TO already does.
- TO has a conflict with it, has withdrawn, or has no room for it.
- FROM has finished it, and has no conflict with it. `reopen` it first.
- some other review would still have to change hands, as after a late conflict, a lowered limit or a new
  application. Run `deal --apply` first.
- it would give FROM room for an application that's short, since none is ever left short while someone
  could take it. Lower FROM's limit first, if they shouldn't take that one.

For a short application, the refusal only advises `deal --apply` if the same reader could take it both
before and after the move.

## What's proved

The proofs start from the lists, the saved deal and the packets' files as the program read them. They
end where it asks for a file to be saved, copied or moved. A reader here is one row of `readers.csv`, so
someone who is listed as both `Ben` and `Ben Ray` counts as two readers, each with their own conflicts.

**Every deal that `deal`, `withdraw`, `rebalance` or `move` saves** keeps these rules:
- Nobody holds an application with which they have a conflict.
- Each application has exactly the required number of different readers, or has fewer and is on the
  list of short ones. It only has fewer if every other reader has a conflict with it, has withdrawn or
  has no room for it.
- A reader who is above their limit holds only finished reviews, and has been given nothing new.
- A finished review of a listed application stays with its reader, unless they have a conflict.
- A reader who withdrew holds only reviews that they had finished.
- It only has two readers whose names differ just in case, accents, spacing or punctuation if the deal
  before it had both.
- Only `--readers` changes the required number. Only `withdraw` changes who has withdrawn, and it adds
  just the readers that it names.

**`deal` and `withdraw` take no review away, and `rebalance` takes none that has notes,** unless:
- its reader has withdrawn or has a conflict with it, or its application is no longer listed.
- its application had more readers than are now required. Unfinished reviews without notes go first.
- it doesn't fit within its reader's limit, beside the reviews that they keep. If it has notes, only the
  ones that are finished or have notes count against it.

A review has notes if its folder has any file but hidden ones and unchanged documents, under the names
that they were given. Once the round's files are read, these three commands always find a plan, unless a
name fits no listed reader or more than one, or an application has more readers than are required.

**`move`** passes the review that it names from FROM to TO, unfinished, and changes no other. The rules
for every deal are checked on each move, which is refused if it would break one. Once its names are
found, it's only refused for that, or because FROM doesn't hold the application or TO does. A move that's
refused for any of these saves, copies and moves nothing.

**`finish`, `reopen` and `rejoin`** save the change that they're given, and no other. They never change
who holds what, or finish a review that has a conflict.

**In the packets:**
- Every file that's put in is an exact copy of a document that matches a pattern of `share.txt`. It goes
  to a reader who holds its application, and has no conflict with it.
- When `--apply` runs to its end, each `packets/READER/APPLICATION` that it found has been moved out if
  that reader has a conflict with that application. Whatever is moved goes to `set-aside/`.
- An unchanged copy of a barred document is recognized under any name, and in any version that was
  shared. That leaves out an empty file, and one that was also shared for an application that the reader
  may read. Finding these copies and moving them out is only tested.
- The program never deletes or replaces a file, other than to save `deal.json`.
- A preview and `status` save, copy and move nothing.

**It isn't proved that a packet has nothing of a barred application.** A copy that a reader has written on
and put elsewhere in their packet stays. Unless it's in a folder that has the application's present name,
`CHECK BY HAND` can miss it.

**`status` only finds nothing to do** if each review's folder has the current version of every shared
document. A copy still counts once its reader has changed it. For a round that an earlier release saved,
the version of a changed copy is a guess, which NOTES.md describes. Nor does `status` pass while a folder
that's named for a barred application, at any depth of a packet, has a visible file other than an unchanged
document in its own place. Finding those files, and the names of the folders that they're in, is only
tested, and nothing is found inside a folder that can't be read. That `status` reports other conflicts,
shortages and readers above their limits is only tested too.

**Every command refuses to run** if `readers.csv` lacks someone who holds a review. It also does if
someone who withdrew is only listed with different case, accents, spacing or punctuation. Any other change
to their name, such as `Ben` to `Ben Ray`, makes a new reader, who hasn't withdrawn.

**If the lists are accepted,** each reader is barred from every application that one of their connections
matches, or that a comma-separated part of one does. To match, it has to be the application's whole name,
or a run of neighboring words in one party. A bare `?` beside a name doesn't count as a connection or a part.

## What's only tested

- Splitting the lists into rows, cells, names and words, reading the limits, and matching the spellings
  of names.
- Reading the command line, and that `finish`, `reopen` and `rejoin` are given the change that it asks for.
- That `move` finds every name that's listed, and that a plain `deal` doesn't undo it.
- What's printed, the exit codes, and that `deal.json` reads back as it was saved.
- That a comma is refused only where it may hide a conflict, that a stray one changes nothing, and that a
  valid `finish`, `reopen` or `rejoin` is accepted.
- Reading `share.txt`, and which paths its patterns match.
- Finding the folders and files in the packets, that notes stay in place or are set aside with their
  review, and that the files end up matching the plan. One test draws readers writing, renaming,
  copying and deleting files between the staff's commands. Others add a crash, a power cut or two runs
  at once.
- What a second copy is called, that it's only made when it's needed, and that an earlier release's
  round opens.
- That every file in a packet is compared, and that renamed copies, half-written ones and documents
  that are no longer shared really leave.
- What's listed under `CHECK BY HAND`, `The same document in two applications`, `OVER THEIR LIMIT` and
  `no room`, and which reviews are marked `over limit`.
- Which reviews a limit takes back where there's a choice, and that scarce room goes to applications that
  would be short. On test rounds of 80 applications, none is short if the limits have 1% to spare.
  That raising `--readers` one at a time shares out a shortage is tested on one small round.
- How even the loads are, and how few packets a repair disturbs. The search doesn't promise the best
  answer. On test rounds of 80 applications and 12 readers, a first deal's loads are within 3% of the
  average, and a withdrawal adds to at most 6 of the other 11 packets. With three readers limited to
  half a load, the other nine start within 3% of their own average, and a withdrawal adds to at most 6
  of the 8 who are left. Lowering `--readers` only takes reviews away, and leaves the loads less even.

## What's checked at run time

Before each copy, the program checks that the document hasn't changed since the run began.
