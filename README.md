# Mine airflow change sessions

A server where mine planners try doors, fans and new tunnels in a private copy of the airway network. It balances the flows by the Hardy Cross method, and lists the starved areas and reversed flows. A plan commits only if, together with all that others have committed, it settles and leaves no working area short.

## Running it

    stet build
    tmp/main --port 7000

It listens on 127.0.0.1, and has no sign-in. `--data DIR` is where it keeps the committed mine (`data` by default), and `--max-rounds N` is how many rounds of corrections a calculation gets (10,000).

Any client that sends lines will do. In bash, this loads a sample mine, and then passes on what you type:

    exec 3<> /dev/tcp/127.0.0.1/7000; cat <&3 & cat examples/mine.txt - >&3

Type the lines that are marked `>`. Opening a door on the upper level starves the crew on the lower one, and a booster fan mends that:

    > BEGIN
    OK revision=1
    > DOOR crosscut open
    OK
    > CURSOR short starved
    OK rows=1
    > FETCH short 10
    OK rows=1 left=0
    ug2-crew ug2 33 26.065259
    > COMMIT
    ERR starved ug2-crew would be short of air
    > FAN haulage 0:1500 40:1100 80:0
    OK
    > CHECK
    OK starved=0 reversed=0
    > CURSOR air supply
    OK rows=2
    > FETCH air 10
    OK rows=2 left=0
    merensky-crew merensky 25 25.087932
    ug2-crew ug2 33 37.590768
    > COMMIT
    OK revision=2

## The protocol

A request is one line of words, and `#` begins a comment. The reply is `OK …`, or `ERR word …` with an explanation. Blank lines get none. Flows are in m³/s, pressures in Pa, and resistances in N·s²/m⁸.

| Request | What it does |
|-|-|
| `BEGIN` | Opens a session on the latest revision. Every request below needs one, but for the last two. |
| `TUNNEL name from to resistance` | Adds an airway between two junctions, or changes one. The junction `surface` is the open air. |
| `DOOR airway resistance` | Fits a shut door, which adds that resistance. `DOOR airway open` and `DOOR airway shut` move it. |
| `FAN airway flow:pressure …` | Fits a running fan, which blows from `from` to `to`. `FAN airway off` and `FAN airway on` switch it. |
| `AREA name airway need` | Adds or changes a working area, which needs that much fresh air from the airway's `from` end. |
| `DROP TUNNEL name` | Removes it. So do `DROP DOOR airway`, `DROP FAN airway` and `DROP AREA name`. |
| `CHECK` | Balances the plan, and counts its starved areas and reversed flows. |
| `CURSOR name view` | Opens a cursor on the plan as it is now. `CLOSE name` closes it. |
| `FETCH name count` | Replies `OK rows=N left=M`, and then N lines. |
| `SAVEPOINT name` | Remembers the plan. `ROLLBACK TO name` restores it, and `RELEASE name` forgets it. |
| `REFRESH` | Brings in what others have committed. Until then, `CHECK` and cursors don't see it. |
| `DISMISS` | Lets the plan commit without an edit that was refused. |
| `COMMIT` | Merges the plan with the latest revision, balances that, and saves it if it's safe. If it's refused, the session stays open. |
| `ROLLBACK` | Ends the session, and discards the plan. So does closing the connection. |
| `REVISION` | Gives the latest revision's number. |
| `QUIT` | Closes the connection. |

| View | Its rows, in order of name |
|-|-|
| `airways` | `name from to resistance`, then any `door=shut,400` and `fan=on,0:2600,160:0` |
| `areas` | `name airway need` |
| `flows` | `name from to flow`, where a negative flow runs from `to` to `from` |
| `supply`, `starved` | `name airway need fresh`, for all the areas, or for those that are short |
| `reversed` | `name from to flow was=flow`, or `was=new` |

| A commit's `ERR` | Why |
|-|-|
| `starved` | An area would be short of air. If `CHECK` found none, `REFRESH` and look again. |
| `unsettled`, `off-curve` | The flows didn't settle, or a fan would run outside the points of its curve. |
| `conflict` | Someone committed a different change to the same airway or area. Put yours back, and `REFRESH`. |
| `incomplete` | An earlier edit was refused. |
| `limit` | With others' commits, the mine would be too large. |
| `busy`, `unsaved` | Nothing was saved, so try again. |
| `uncertain` | It may have been saved. Sending the same commit again is safe. |

A mine may have 10,000 airways and 1,000 areas. At that size a session and each of its savepoints hold a few megabytes, and a commit takes a second or two, or about ten seconds if most of the air recirculates. One that never settles can take a minute or two to be refused, and other commits wait for it.

## What's proved

- No revision can exist in which an area's calculated flow, or its calculated fresh air, is below its need. Balanced flows that meet every need are never refused as starved.
- A merge keeps every change that either side made, and makes no others. That's so for a refresh, and for the revision that a commit proposes. A revision is published only if its number follows the latest one's.
- Rolling back to a savepoint restores exactly the plan that was saved, and only replacing or releasing a savepoint can alter it. An edit that's refused leaves the airways and areas as they were.
- Every area is in an airway that exists.
- An airway that keeps its ends, and carried over 0.01 m³/s, is found to be reversed exactly when over 0.01 m³/s now runs the other way.

## What's checked on every calculation

The solver isn't proved, so its answer is checked, and it's proved that no flows are accepted without passing these checks:

- Each junction balances within **0.01 m³/s**, on the flows as they're shown. This check is proved to mean just that.
- Each airway loses the pressure between its ends within **0.01 Pa**, allowing for the rounding of its flow. This check is only tested.
- Each running fan is within its curve.

## What's only tested

That the solver settles, how much of the air is fresh, that a merge refuses only real conflicts, and the reversal of new or still airways. So are parsing, the text of the rows, and that each command calls the right function, which includes a full `ROLLBACK` and a commit's use of the latest revision. Simulations test commits that race, crashes and disk faults. test/largest.py runs the largest mines through the built server, and checks their flows with its own arithmetic.
