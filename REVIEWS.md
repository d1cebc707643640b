# Reviews

## 2027-01-07, at 920cda3

Two bugs, both where a rename meets a drop. Each case starts with examples/mine.txt as revision 1, and A and B are two connections to the built server. A `;` separates lines.

### Bug 1. A commit puts a crew in the wrong tunnel, or drops another planner's new one

    B: BEGIN; AREA night ug2 5
    A: BEGIN; RENAME TUNNEL ug2 ug2-old; COMMIT
    A: BEGIN; TUNNEL ug2 level-1 return-1 30; COMMIT
    A: BEGIN; DROP AREA ug2-crew; DROP TUNNEL ug2-old; COMMIT
    B: COMMIT

**Right answer:** `ERR conflict`. B's crew is in the lower stope, which A has dropped. NOTES.md says that a tunnel declared under a name that a rename has freed is new, and that a new area conflicts with the dropping of its airway. Its exception for a name "that was dropped in an earlier commit" doesn't apply, since nothing called `ug2` was dropped, and the drop came last. The server does give `ERR conflict` if A's first two commits are one, or if B sends `REFRESH` before A's third.

**What it did:** `OK revision=5`, and `supply` has `night ug2 5 8.340433`. That's the air in A's new tunnel on the upper level. So a crew whose stope is gone is passed as having air, and nobody is told. If A's third commit also has `RENAME TUNNEL ug2 pump-bay`, the row is `night pump-bay 5 8.340433`.

It can also undo a confirmed commit unseen, against rule 3:

    B: BEGIN; DROP TUNNEL crosscut
    A: BEGIN; RENAME TUNNEL crosscut old; COMMIT
    A: BEGIN; TUNNEL crosscut level-1 return-1 0.4; DOOR crosscut 400; DROP TUNNEL old; COMMIT
    B: COMMIT

Both dropped the old airway, so A's new `crosscut` should stay. B gets `OK revision=4`, and the mine has no `crosscut`. Where the new tunnel differs from the old, B gets `ERR conflict` instead, though the two agree.

### Bug 2. A rename that's taken back can leave a plan that can never commit, or hide a reversal

    B: BEGIN; DROP TUNNEL crosscut; RENAME TUNNEL merensky crosscut
    A: BEGIN; DOOR crosscut 500; COMMIT
    B: COMMIT                                  (ERR conflict, rightly)
    B: RENAME TUNNEL crosscut merensky; TUNNEL crosscut level-1 return-1 0.4; DOOR crosscut 400
    B: REFRESH

**Right answer:** `OK revision=2`. B did what README.md says for a conflict, "Put yours back, and `REFRESH`", and B's plan is exactly revision 1 again. NOTES.md says that renaming an airway and renaming it back isn't a change, and that a tunnel that's dropped and declared again under the same name is the same airway. Without the two renames, it gives `OK revision=2`.

**What it did:** `ERR conflict another planner has changed the airway crosscut`. It's the same if B had replaced `crosscut` with a new tunnel and renamed that, and there neither copying A's door nor dropping the tunnel again helped. With no savepoint, the only way out that I found is `ROLLBACK`, which loses the rest of the plan.

The same steps hide a reversal:

    A: BEGIN; TUNNEL link return-1 level-1 100; COMMIT          (link carries -3.965894)
    A: BEGIN; DROP TUNNEL link; RENAME TUNNEL crosscut link; RENAME TUNNEL link crosscut
    A: TUNNEL link return-1 level-1 100; FAN link 0:3000 40:0; CHECK; COMMIT

`CHECK` gives `reversed=0`, the `reversed` view is empty, and it commits. Without the two renames, the view has `link return-1 level-1 3.263900 was=-3.965894`.

NOTES.md also says that a tunnel declared under a name that a rename has freed is new, and that could be read to cover these. If the owner wants that reading, README.md's advice on conflicts is wrong here, and a planner still needs a way out.

### For the owner to decide

NOTES.md allows each of these, but they could hurt.

- **A reused name takes over a crew, even with no rename.** B sends `BEGIN; AREA night crosscut 1`. A commits `DROP TUNNEL crosscut`, and then commits `TUNNEL crosscut level-2 return-2 100`. B's commit succeeds, with the crew on the other level. So it does if A declares that tunnel as `d` and renames it to `crosscut` in the same commit. Should these conflict?
- **A rename can double a tunnel.** A and B each declare `TUNNEL new1 level-1 return-1 100`. A commits, and then commits `RENAME TUNNEL new1 east`. B's commit succeeds, and the mine has both. Without the rename, the two would count as the same change.
- **A restated area can be left out.** B sends `AREA ug2-crew ug2 33`, as it already is, and A drops that area. B's commit succeeds without the crew. The owner has accepted this before, and also that two crews who each need 33 m³/s pass in one airway that carries 35.

### What else was tried, with no fault

- 2,500 drawn merges of renames, drops, new tunnels and areas, one to five commits behind, against a model that knows which airway is which. Twelve differed: eleven as in bug 1, and one by a reused name, as above.
- About 100,000 drawn mines of up to 75 airways, with resistances over the whole range, before and after shuffling all their names. All settled, though a sixth were refused as off-curve under both sets of names. No flow or fresh air moved by over a millionth.
- Six planners racing 26,000 commits of renames, through five kills of the server. No confirmed commit was lost.
- A data folder reached through a link, a second server on it (refused), and a journal cut in half (refused as damaged).
- A `CHECK` and a `COMMIT` while eight other planners ran `risks` on meshes of 9,942 airways. Both were answered at once.
- Odd numbers, tabs, CRLF, bytes that aren't UTF-8, the longest names and lines, and airways called `surface` and `open`.
