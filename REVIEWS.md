# Reviews

## 2027-01-07, at 920cda3

Two bugs, both where a rename meets a drop. Each case starts with examples/mine.txt as revision 1, and A and B are two connections to the built server. A `;` separates lines.

### Bug 1. A commit puts a crew in the wrong tunnel, or drops another planner's new one

    B: BEGIN; AREA night ug2 5
    A: BEGIN; RENAME TUNNEL ug2 ug2-old; COMMIT
    A: BEGIN; TUNNEL ug2 level-1 return-1 30; COMMIT
    A: BEGIN; DROP AREA ug2-crew; DROP TUNNEL ug2-old; COMMIT
    B: COMMIT

**Right answer:** `ERR conflict`. B's crew is in the lower stope, which A has dropped. NOTES.md says that a tunnel declared under a name that a rename has freed is new, and that a new area conflicts with the dropping of its airway. Its exception for a name "that was dropped in an earlier commit" doesn't apply, since nothing called `ug2` was dropped, and the drop came last. The server does give `ERR conflict` if A's first two commits are one, or if B sends `REFRESH` before A's third.

**What it did:** `OK revision=5`, and `supply` has `night ug2 5 8.340433`. That's the air in A's new tunnel on the upper level. So a crew whose stope is gone is passed as having air, and nobody is told. If A's third commit also has `RENAME TUNNEL ug2 pump-bay`, the row is `night pump-bay 5 8.340433`.

It can also undo a confirmed commit unseen, against rule 3:

    B: BEGIN; DROP TUNNEL crosscut
    A: BEGIN; RENAME TUNNEL crosscut old; COMMIT
    A: BEGIN; TUNNEL crosscut level-1 return-1 0.4; DOOR crosscut 400; DROP TUNNEL old; COMMIT
    B: COMMIT

Both dropped the old airway, so A's new `crosscut` should stay. B gets `OK revision=4`, and the mine has no `crosscut`. Where the new tunnel differs from the old, B gets `ERR conflict` instead, though the two agree.

### Bug 2. A rename that's taken back can leave a plan that can never commit, or hide a reversal

    B: BEGIN; DROP TUNNEL crosscut; RENAME TUNNEL merensky crosscut
    A: BEGIN; DOOR crosscut 500; COMMIT
    B: COMMIT                                  (ERR conflict, rightly)
    B: RENAME TUNNEL crosscut merensky; TUNNEL crosscut level-1 return-1 0.4; DOOR crosscut 400
    B: REFRESH

**Right answer:** `OK revision=2`. B did what README.md says for a conflict, "Put yours back, and `REFRESH`", and B's plan is exactly revision 1 again. NOTES.md says that renaming an airway and renaming it back isn't a change, and that a tunnel that's dropped and declared again under the same name is the same airway. Without the two renames, it gives `OK revision=2`.

**What it did:** `ERR conflict another planner has changed the airway crosscut`. It's the same if B had replaced `crosscut` with a new tunnel and renamed that, and there neither copying A's door nor dropping the tunnel again helped. With no savepoint, the only way out that I found is `ROLLBACK`, which loses the rest of the plan.

The same steps hide a reversal:

    A: BEGIN; TUNNEL link return-1 level-1 100; COMMIT          (link carries -3.965894)
    A: BEGIN; DROP TUNNEL link; RENAME TUNNEL crosscut link; RENAME TUNNEL link crosscut
    A: TUNNEL link return-1 level-1 100; FAN link 0:3000 40:0; CHECK; COMMIT

`CHECK` gives `reversed=0`, the `reversed` view is empty, and it commits. Without the two renames, the view has `link return-1 level-1 3.263900 was=-3.965894`.

NOTES.md also says that a tunnel declared under a name that a rename has freed is new, and that could be read to cover these. If the owner wants that reading, README.md's advice on conflicts is wrong here, and a planner still needs a way out.

### For the owner to decide

NOTES.md allows each of these, but they could hurt.

- **A reused name takes over a crew, even with no rename.** B sends `BEGIN; AREA night crosscut 1`. A commits `DROP TUNNEL crosscut`, and then commits `TUNNEL crosscut level-2 return-2 100`. B's commit succeeds, with the crew on the other level. So it does if A declares that tunnel as `d` and renames it to `crosscut` in the same commit. Should these conflict?
- **A rename can double a tunnel.** A and B each declare `TUNNEL new1 level-1 return-1 100`. A commits, and then commits `RENAME TUNNEL new1 east`. B's commit succeeds, and the mine has both. Without the rename, the two would count as the same change.
- **A restated area can be left out.** B sends `AREA ug2-crew ug2 33`, as it already is, and A drops that area. B's commit succeeds without the crew. The owner has accepted this before, and also that two crews who each need 33 m³/s pass in one airway that carries 35.

### What else was tried, with no fault

- 2,500 drawn merges of renames, drops, new tunnels and areas, one to five commits behind, against a model that knows which airway is which. Twelve differed: eleven as in bug 1, and one by a reused name, as above.
- About 100,000 drawn mines of up to 75 airways, with resistances over the whole range, before and after shuffling all their names. All settled, though a sixth were refused as off-curve under both sets of names. No flow or fresh air moved by over a millionth.
- Six planners racing 26,000 commits of renames, through five kills of the server. No confirmed commit was lost.
- A data folder reached through a link, a second server on it (refused), and a journal cut in half (refused as damaged).
- A `CHECK` and a `COMMIT` while eight other planners ran `risks` on meshes of 9,942 airways. Both were answered at once.
- Odd numbers, tabs, CRLF, bytes that aren't UTF-8, the longest names and lines, and airways called `surface` and `open`.

## 2027-01-07, at c526f64

No new bug. This review looked where the last one didn't. The code hasn't changed, so the two bugs above still stand. Cases start with examples/mine.txt as revision 1, as above.

### For the owner to decide

NOTES.md or README.md allows each of these, but they could hurt.

- **A mistyped edit that begins like another request doesn't hold up a commit.** Commit `DOOR crosscut open; FAN haulage 0:1500 40:1100 80:0`. Then `BEGIN; CLOSE DOOR crosscut; COMMIT` gives `ERR bad write CLOSE cursor`, and `OK revision=3`, with the door still open. `SHUT DOOR crosscut` does make the plan incomplete. Two lines that are run together, as in `CHECK AREA night ug2 50`, also let it commit, without the crew. That fits the list in NOTES.md of what makes a plan incomplete, and a test asks for it. But rule 8 says that a mistyped command never lets a script commit without that line. Should every `ERR bad` hold a plan back, or should rule 8 promise less?
- **Splitting a tunnel hides its reversal.** Commit `TUNNEL link return-1 level-1 100`, which carries -3.965894. After `FAN link 0:3000 40:0`, the `reversed` view lists it. Now put a junction in its middle, by `TUNNEL link return-1 mid 50; TUNNEL link2 mid level-1 50`. The air still runs the other way, at 3.263900, but `CHECK` gives `reversed=0`, and it commits. An airway with one end moved counts as new. Should it be compared at the end that stayed?
- **Many `risks` at once hold up commits for minutes, even after their planners have left.** The mine was the mesh of 9,942 airways from test/largest.py, with 900 doors, on four cores. A `CHECK` or a `COMMIT` takes 0.3 s alone, and took about 2 s beside 8 `risks`, and 12 to 29 s beside 16. Then 40 planners each asked for `risks` and disconnected. One commit with no edits took 41 s, and the one behind it took 357 s. A small plan's `CHECK` was still answered at once. There are no quotas, but should a `risks` stop when its planner leaves?
- **Moving a tunnel takes another planner's new crew with it.** B sends `BEGIN; AREA night crosscut 1`, and A commits `TUNNEL crosscut level-2 return-2 0.4`. B's commit succeeds, with the crew on the other level. Should that conflict, as dropping the tunnel does?
- **An old revision isn't balanced again when it's read.** The build at 9d0d600 wrongly commits the three level fans of the ticket in a35d8cd, with a crew that needs 0.025 and gets 0.018257. Today's build opens that data with the crew in it. The planner finds out only from a view or a refused commit.

### What else was tried, with no fault

- **Settling.** About 36,000 drawn mines of up to 9,000 airways: levels, bord and pillar, ladders, trees and tangles, with up to 40 boosters. Also 250,000 small ones whose fans' curves are nearly vertical, down to a millionth wide. None was unsettled, and none took over 5 s.
- **Accuracy.** 35,000 drawn meshes of up to 17 junctions and four fans, against a separate solver with 70 digits. Every flow was within a millionth, all fresh air within four millionths, and every `off-curve` was right.
- **Three planners.** 3,500 drawn runs, with 116,000 tries at a commit and 77,000 refreshes, among savepoints, doors, fans, upsets and renames. The verdicts and views matched a model that knows which airway is which. To stay clear of bugs 1 and 2, a run either dropped tunnels or reused names, and never both.
- **A crowd.** 1,000 planners each committed a new area at once. The 998 that fitted were kept, and two got `ERR limit`.
- **The largest mine,** with 10,000 renamed airways, each with a door and the longest curve, through 200 commits and a kill. Memory and disk stayed level. Dense recirculating tangles committed within 10 s.
- **Saved data** from four earlier builds opened unchanged, and those builds refused the newer data without harming it. A write that failed gave `ERR unsaved`, and the commit worked later. With the folder removed or replaced while in use, no commit was confirmed.
- **A damaged last commit.** The server refuses to start if a byte of it is changed, or if it's cut short after a clean stop. Cut short after a kill, it's dropped as a torn write, and the log says so.
- **A script whose sender closes its side** gets all its replies. A last line with no newline isn't run, and gets no reply.
