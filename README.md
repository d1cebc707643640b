# Mine airflow change sessions

This is a server where mine planners try out doors, fans and new tunnels before anyone relies on them. Opening one door can take the fresh air from a distant crew, so each planner works on a private copy of the mine, called a *plan*. The server works out the plan's airflow by the Hardy Cross method, and lists the working areas that would be short of air and the airways whose air would turn around.

Committing a plan makes it the next *revision* of the mine, which everyone shares. The server first merges the plan with all that others have committed. It refuses the commit if the flows then don't settle, if an area is short of air, if the mine fails one of its [upsets](#upsets-and-risks), or if air turns around in a way that the planner couldn't see. [What's proved](#whats-proved) and [what's only tested](#whats-only-tested) are at the end, and NOTES.md has the finer rules.

## Running it

In the project's folder, build the server and start it:

    stet build
    tmp/main --port 7000

It keeps running, so open a second terminal in the same folder. Any client that sends lines will do. In bash, this one loads the sample mine from examples/mine.txt, and then passes on what you type:

    exec 3<> /dev/tcp/127.0.0.1/7000; cat <&3 & cat examples/mine.txt - >&3

It prints an `OK` for each command in the file, and the last is `OK revision=1`. Now type the lines that are marked `>`, without that mark. Opening a door on the upper level starves the crew on the lower one, and a booster fan mends that:

    > BEGIN
    OK revision=1
    > DOOR crosscut open
    OK
    > CURSOR short starved
    OK rows=1
    > FETCH short 10
    OK rows=1 left=0
    ug2-crew ug2 33 26.065259
    > COMMIT
    ERR starved ug2-crew would be short of air
    > FAN haulage 0:1500 40:1100 80:0
    OK
    > CHECK
    OK starved=0 reversed=0
    > CURSOR air supply
    OK rows=2
    > FETCH air 10
    OK rows=2 left=0
    merensky-crew merensky 25 25.087932
    ug2-crew ug2 33 37.590768
    > COMMIT
    OK revision=2

To stop, press Ctrl-C in both terminals. The committed mine stays in the folder `data`, and the server opens it again the next time. So to go back to the sample mine, start the server on a folder that doesn't exist yet, as in `tmp/main --port 7000 --data tmp/second`, and run the client's line again.

`--max-rounds N` sets how many rounds of corrections a calculation gets, which is 10,000 by default. The server listens only on 127.0.0.1. It has no sign-in, so any planner may change or drop anything, even an area's need or an upset.

## Upsets and risks

Doors get left open, and fans trip. The `risks` view tries each such slip by itself, against full needs. An *upset* names one that the mine has to survive, with the percent of its need that each area must still get. Once it's committed, everyone's commits are held to it.

This example starts from the sample mine as it's first loaded, without the changes above:

    > BEGIN
    OK revision=1
    > CURSOR slips risks
    OK rows=2
    > FETCH slips 10
    OK rows=2 left=0
    crosscut:open starved 1 ug2-crew 33 26.065259
    raise:off starved 2 merensky-crew 25 0.000000
    > UPSET ajar 80 crosscut:open
    OK
    > COMMIT
    ERR exposed ajar would fail
    > CURSOR why exposed
    OK rows=1
    > FETCH why 10
    OK rows=1 left=0
    ajar starved ug2-crew 26.4 26.065259
    > UPSET ajar 75 crosscut:open
    OK
    > CHECK
    OK starved=0 reversed=0 exposed=0
    > COMMIT
    OK revision=2

Each upset or risk takes one more calculation, and they're done one after another. Other planners are served meanwhile, though commits still take turns, and many `risks` at once can hold them up for minutes. These times were measured on a machine with four cores:

| Mine | `CHECK`, `COMMIT` or `exposed`, with 16 upsets | `risks` |
|-|-|-|
| A mesh of 314 airways | 0.03 s | 0.14 s for 77 tries |
| A mesh of 1,014 airways | | 11 s for 1,000 tries |
| A mesh of 9,942 airways | 6 s | 6 minutes for 1,000 tries |
| A ladder of 9,999 airways, with 128 doors | 43 s | |

## Renaming a tunnel

This example also starts from the sample mine as it's first loaded:

    > BEGIN
    OK revision=1
    > RENAME TUNNEL ug2 ug2-stope
    OK
    > CURSOR crews areas
    OK rows=2
    > FETCH crews 10
    OK rows=2 left=0
    merensky-crew merensky 25
    ug2-crew ug2-stope 33

Renaming all 10,000 airways of a full mine takes about 0.2 s, and merging that with another plan about 0.05 s.

## Which airway is which

The server follows each airway itself, and not its name, when it compares flows or merges plans.

- **A renamed airway is still the same airway,** whoever renamed it and however often. Areas and upsets that other planners put in it meanwhile stay with it. If you rename it back, your plan is as if you had sent neither line.
- **A tunnel that you drop and declare again is the same airway,** if you declare it under the name that it was dropped under. That holds even if another airway borrowed the name, or you sent `REFRESH`, in between. If you dropped several committed airways under one name, they come back last first.
- **Any other tunnel that you add is new,** even if it gets a name that a rename has freed.
- **Once a commit has dropped or renamed an airway, any other tunnel that gets its name is a different airway.** That holds for every session, however far behind it is, and whatever becomes of the first airway.

## Reversed flows

An airway is *reversed* if its air runs the other way from before. `CHECK` and the `reversed` view compare your plan with the revision that it's built on. A flow of 0.01 m³/s or less is still air, and isn't a reversal. Swapping an airway's ends or renaming it doesn't reverse it either. In the view, `was=` gives the earlier flow, signed for the airway as it's now declared.

An airway that you move or split is compared at the junction that it keeps. It's reversed if its air ran toward that junction and now runs away from it, or the other way round. One that keeps neither junction counts as new, and so does the other half of a split tunnel. An airway that's new, or whose air was still, is reversed if its air runs against its declared direction.

A commit compares the merged mine with the latest revision. It may only reverse airways that your own view lists, with their air running from the same junction to the same junction. You needn't have opened that view, but one that would be refused as unsettled or off-curve lists nothing.

## When plans conflict

`COMMIT` and `REFRESH` merge your changes with those that others have committed. They give `ERR conflict` in these cases, whichever of you commits first:

- You both changed the same airway, area or upset, in different ways. An airway's name, ends, resistance, door and fan all count as one thing, and dropping it is a change too. Renaming an airway doesn't change the areas and upsets that are in it.
- One of you dropped an airway, a door or a fan that the other's area or upset relies on.
- You gave one name to different airways. Two equal new tunnels count as one airway if they have the same name when the plans merge, and as two once one of them is renamed.
- Just one of you put an area in an airway, and just the other moved that airway away from both its junctions. It makes no difference if the mover put another area there. An area that was there already goes along with the airway, even if its need has changed.

After a conflict, undo your own change and send `REFRESH`. `ROLLBACK TO` a savepoint from before the change always undoes it exactly. By hand, you can rename an airway back, or declare a dropped tunnel again, with its door and fan. If you renamed `a` to `b` and then dropped it, declare `b`, and rename that to `a`. If you dropped several under one name, rename each one away before you declare the next. Once anyone has committed a drop, that airway is gone for good.

## Mistyped and refused lines

A script goes on to its `COMMIT` even if one of its lines was refused, perhaps the very line that added a crew. So some refusals make the plan *incomplete*, and it then can't commit. They are any line that gets `ERR unknown` or `ERR bad`, and a refused edit, `SAVEPOINT`, `ROLLBACK TO`, `BEGIN` or `CLOSE`. No other refusal does that. Your plan itself is kept. To go on without the line, send `DISMISS`, or roll back to a savepoint from before it.

## The protocol

A request is one line of words, and a `#` at its start or after a space begins a comment. The reply is `OK …`, or `ERR word …` with an explanation. Blank lines get none. A line that isn't a command gets `ERR unknown`. Outside a session, that also closes the connection. Flows are in m³/s, pressures in Pa, and resistances in N·s²/m⁸.

| Request | What it does |
|-|-|
| `BEGIN` | Opens a session on the latest revision. Every request below needs one, but for the last two. |
| `TUNNEL name from to resistance` | Adds an airway between two junctions, or changes one. The junction `surface` is the open air. |
| `DOOR airway resistance` | Fits a shut door, which adds that resistance. `DOOR airway open` and `DOOR airway shut` move it. |
| `FAN airway flow:pressure …` | Fits a running fan, which blows from `from` to `to`. `FAN airway off` and `FAN airway on` switch it. |
| `AREA name airway need` | Adds or changes a working area, which needs that much fresh air from the airway's `from` end. A need is all the air that must pass that area, since the needs in one airway aren't added up. |
| `UPSET name percent setting …` | Adds or replaces an upset, of which a mine may have 16. The percent is a whole number from 1 to 100. There are 1 to 8 settings, each `airway:open`, `airway:shut`, `airway:on` or `airway:off`. |
| `RENAME TUNNEL old new` | Gives an airway a new name, and frees the old one. It keeps its ends, resistance, door and fan, and its areas and upsets go with it. If there's no airway `old` it's `ERR missing`, and if another is called `new` it's `ERR occupied`. |
| `DROP TUNNEL name` | Removes it. So do `DROP DOOR airway`, `DROP FAN airway`, `DROP AREA name` and `DROP UPSET name`. Dropping what an area or an upset relies on is `ERR occupied`. |
| `CHECK` | Balances the plan, and counts its starved areas and reversed flows. If it has upsets, the reply ends with `exposed=N`, the number that fail. |
| `CURSOR name view` | Opens a cursor on the plan as it is now. `CLOSE name` closes it. |
| `FETCH name count` | Replies `OK rows=N left=M`, and then N lines. |
| `SAVEPOINT name` | Remembers the plan. `ROLLBACK TO name` restores it, and `RELEASE name` forgets it. |
| `REFRESH` | Brings in what others have committed. Until then, `CHECK` and cursors don't see it. |
| `DISMISS` | Lets the plan commit without an edit that was refused, or a line that was mistyped. |
| `COMMIT` | Merges the plan with the latest revision, balances that, and saves it if it's safe. If it's refused, the session stays open. |
| `ROLLBACK` | Ends the session, and discards the plan. So does closing the connection. |
| `REVISION` | Gives the latest revision's number. |
| `QUIT` | Closes the connection. |

| View | Its rows, in order of name |
|-|-|
| `airways` | `name from to resistance`, then any `door=shut,400` and `fan=on,0:2600,160:0` |
| `areas` | `name airway need` |
| `upsets` | `name percent setting …`, with the settings in order of airway, and a door before a fan |
| `flows` | `name from to flow`, where a negative flow runs from `to` to `from` |
| `supply`, `starved` | `name airway need fresh`, for all the areas, or for those that are short |
| `reversed` | `name from to flow was=flow`, or `was=new` |
| `exposed` | For each upset that fails: `upset starved area required fresh` for each short area, or `upset off-curve airway`, or `upset unsettled` |
| `risks` | For each shut door that's opened, or running fan that's stopped, if that fails: `setting starved count area need fresh`, or `setting off-curve airway`, or `setting unsettled`. `count` is all the areas that are then short, and `area` has the smallest share of its need, or is the first of those that tie. Over 1,000 tries is `ERR limit`. |

| A commit's `ERR` | Why |
|-|-|
| `starved` | An area would be short of air. If `CHECK` found none, `REFRESH` and look again. |
| `unsettled`, `off-curve` | The flows didn't settle, or a fan would run outside the points of its curve. |
| `exposed` | In an upset, an area would get less than it requires, the flows wouldn't settle, or a fan would run off its curve. `REFRESH`, and look at the `exposed` view. |
| `reversed` | With others' commits, an airway's air would turn around in a way that your `reversed` view doesn't list. `REFRESH` and look again. |
| `conflict` | Your plan [conflicts](#when-plans-conflict) with one that has been committed. Undo your change, and `REFRESH`. |
| `incomplete` | An earlier line was [mistyped or refused](#mistyped-and-refused-lines). |
| `limit` | With others' commits, the mine would be too large, or have over 16 upsets. |
| `busy`, `unsaved` | Nothing was saved, so try again. |
| `uncertain` | It may have been saved. Send the same commit again, before any other edit. |

A mine may have 10,000 airways and 1,000 areas. At that size a session and each of its savepoints and cursors hold up to about ten megabytes, and a commit takes a second or two, or about ten seconds if its air recirculates through a dense tangle. One that never settles can take a minute or two to be refused, and other commits wait for it. Each upset can add as much again.

## Data from other builds

This build opens data that earlier ones saved. Going back is harder, since the server now saves each revision's pressures, any upsets, and a mark by which it recognizes each new or renamed airway. Once the data has one of those, a build from before it was added won't start until it's told to drop it, as its log explains.

## What's proved

`stet prove` checks the proofs, and `stet test --scripts` runs the tests. The proofs start from a parsed request, and stop short of the reply's text. They take the store's word that what it confirms is on disk, and is what it gives back.

**What's committed**
- No revision can exist in which an area's calculated flow, or its calculated fresh air, is below its need. Balanced flows that meet every need are never refused as starved. How much of a flow is fresh is only tested.
- Every revision that's published has passed the three checks below. A revision is only ever replaced by the one with the next number.
- No commit publishes a mine in which an upset fails, whoever wrote the upset. Each upset is calculated on the plan with just its own settings applied, passes the three checks below, and gives every area at least its percent of its need in calculated fresh air. Upsets that pass never stop a plan that's otherwise sound. Upsets aren't tried again when a revision is read from the disk.
- Only a `COMMIT` changes what's saved. It publishes that session's plan, merged with the revision that it replaces, and never an incomplete plan. It's confirmed only after the store has saved it.
- Each airway that a commit reverses against the latest revision is also reversed in the session's own plan, with its air running from the same junction to the same junction. Such reversals never stop a plan that's otherwise sound. If the merge leaves the plan as it is, the commit's calculation stands for the session's too. That the order of edits doesn't alter a calculation is only tested.

**Merging with other planners' work**

As long as neither you nor they have renamed an airway, or given an earlier airway's name to a new tunnel, you can rely on these in a `COMMIT` or a `REFRESH`:
- The merge keeps every change of yours and every change of theirs, and makes no others.
- If just one of you put an area in an airway, that airway still has one of the junctions that it had in that planner's plan.
- The merge is only refused if the mine would be too large, or for a real conflict: you both changed one thing in different ways, one of you dropped what the other's area or upset relies on, or one of you moved an airway away from both its junctions while the other put an area in it.

After a rename or a reused name, the same should hold, and no rename should be lost or override another planner's change. Some steps of such a merge are proved, but the whole is only tested.

**Which airway is which**
- Your own edits never mix airways up. A renamed airway stays the one that it was. A tunnel that you add is the last committed one that you dropped under that name and haven't brought back, or else it's new. No edit changes which airway any other is.
- A tunnel that's on record as added in some revision is never mistaken for an airway of an earlier revision, whatever it's called.
- The rest is only tested: that a commit puts the right tunnels on record, that airways are recognized after other planners' commits, and that a `REFRESH` remembers what you renamed and dropped. What's said here of merges and reversals depends on those.

**A session**
- `BEGIN` gives exactly the committed airways, areas and upsets. A full `ROLLBACK` leaves no plan, savepoint or cursor, and saves nothing.
- An edit changes the one airway, area or upset that it names, as it says, and no other. A rename changes just that airway's name, wherever the airways, areas and upsets have it. A well-formed edit is refused only if what it needs is missing, a tunnel's ends are the same, an area or an upset is in the way, another airway has the new name, or it adds to a mine that's full. Every area is in an airway that exists, and every upset's doors and fans exist.
- `ROLLBACK TO` restores exactly the plan that was saved, and only replacing or releasing a savepoint can alter it.
- A refused request leaves the airways, areas, upsets and savepoints as they were, and so do `CHECK` and the cursors, whatever upsets and risks they try.
- A line that the parser refuses, a request that's refused as bad, and a refused edit or `CLOSE` each leave a session's plan, savepoints and cursors as they were, and make the plan incomplete. In a session, a line that the parser refuses isn't taken as a reason to close. With no session, an unknown one is.
- An airway that keeps its ends, and carried over 0.01 m³/s, is found to be reversed exactly when over 0.01 m³/s now runs the other way. That's so if its ends were swapped, or the session renamed it, too. One that keeps just one junction is judged in the same way at that junction. One that's new, keeps neither or was still is found exactly when over 0.01 m³/s runs against its declared direction.

**Privacy**
- Outside a commit, all that a connection can reach of other planners' work is the committed mine. What a commit saves doesn't depend on the session's savepoints.
- That leaves out time and memory, which planners share. A slow reply, `ERR busy` or a closed connection can show that someone else is at work.

## What's checked as it runs

The solver isn't proved, so its answer is checked. It's proved that no flows are accepted without passing these checks, and that each one means just what's said here. They use exact arithmetic, and none of the solver's code.

- Each junction balances within **0.01 m³/s**, on the flows as they're shown.
- Each airway loses the pressure between its ends within **0.01 Pa**, at some flow within a millionth of the one that's shown. That's by the square law, with its door if that's shut and its fan if that's running.
- Each running fan is within its curve.

Those checks bound a flow only loosely where there's little resistance: 0.01 Pa drives 1 m³/s through a resistance of 0.01. That flows are closer than that is only tested.

A revision is checked again when it's read from the disk, for those and for every area's need, but it isn't balanced again, so one whose flows an earlier build got wrong can still open. One that was saved before pressures were kept skips the second check.

An area's fresh air is checked to be no more than its own airway's flow, and is 0 if that runs backward.

## What's only tested

- **Flows.** On drawn networks of tunnels in series and in parallel, with one fan, each is within a millionth of its formula. So are the shares of up to eight fans side by side, whose curves have level stretches, slopes and cliffs.
- **Fresh air.** On drawn networks of up to six junctions, it's what a separate, exact calculation gives.
- **That a safe plan commits,** which needs the solver to settle. Drawn networks do, unless their fan curves are nearly vertical. On drawn scripts for two planners, the server accepts, refuses and keeps just what a plain model does.
- **That replies keep a session private.** Drawn scripts are played with and without the sessions that one planner didn't commit, and the other has to get the same bytes.
- **What `CHECK`, `exposed` and `risks` report.** They use the commit's proved test of an upset, and it's proved that a list of risks to try has exactly the shut doors and running fans. The limit on tries, the counts, the rows and the choice of the worst area are only tested. On drawn settings, an upset's air is what making those edits by hand gives.
- **Renames among planners.** Three drawn planners who rename, drop, declare, move and staff tunnels get just the airways and conflicts of a model that numbers its tunnels. On drawn runs of commits that rename, drop and declare airways, each airway is recognized in every earlier revision that had it, and is new to all the others. Merging drawn renames with another's new areas and upsets gives what renaming afterward would, and the plain model's planners rename airways too. That a rename leaves the flows as they were is only tested, on examples.
- **Failures.** Simulations test commits that race, crashes and disk faults.
- **The rest:** parsing, which other refusals make a plan incomplete, which refusal comes first and what it names, the rows of cursors and the text of replies.

test/largest.py runs the largest mines through the built server, and checks their flows and fresh air with its own arithmetic. It also has a full mine refused for reversals that its planner hadn't seen. test/upsets.py runs the most upsets. test/risks.py runs the most risks, and has another planner commit meanwhile. slow/risks.py does that on the largest mesh. test/renames.py renames, puts back, replaces and moves every airway of the largest mines, while other planners have sessions.
