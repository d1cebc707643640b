# Notes

## Open questions
None.

## Rules that must always hold
1. No plan commits if it leaves a working area short of air, whatever its fans' curves.
2. No plan commits if its calculation didn't settle.
3. A plan is judged together with all that others have committed, and never undoes their work unseen.
4. What flows into a junction flows out of it, within the tolerance.
5. Rolling back gives me exactly the airways, settings and upsets that I had.
6. Nobody sees my edits until I commit them, and a commit that was confirmed is never lost.
7. No commit reverses an airway unless its planner's own view lists it, running that way.
8. A mistyped command never loses my open plan, and never lets a script commit without that line.
9. No plan commits if an upset fails, counting all that others have committed, their upsets included.
10. Trying an upset or a risk never changes my doors, fans or flows, or those that are committed.
11. Every upset's doors and fans exist.
12. A rename changes nothing in the mine but that one name.
13. A refused rename leaves my airways, areas and upsets as they were.
14. My crews and drops never land on a different airway from the one that I meant.
15. Taking back a rename, or moving one end of a tunnel, never hides its reversal.

## Other rules
These are the ones that SPEC.md and README.md don't give.

### Air
- Air has one density, there's no natural draft, and an open door or a stopped fan adds no resistance.
- Streams mix evenly at a junction. Air that comes round to an area again without reaching the surface counts once, and air that has no way on to the surface is never fresh. Air that another crew has used is still fresh.
- The solver aims at a millionth of a m³/s in each flow. Fresh air is rounded down to a millionth, after allowing a trillionth of the airway's flow for error in the arithmetic. Airways are calculated in order of name, so a rename may move a flow or its fresh air by a millionth.
- In an upset, what an area requires is rounded up to a millionth, and reversals don't matter.
- Risks are tried whatever upsets exist, and never stop a commit.

### Edits
- Names have 1 to 32 letters, digits, dots, hyphens or underscores, and case matters. A resistance is from 0.000001 to 1,000,000, and a need from 0.000001 to 100,000. A curve's flows and pressures are from 0 to 100,000. Pressures have up to 3 decimal places, and the rest up to 6. Anything else is refused, and not rounded.
- A fan's curve has 2 to 32 points, joined by straight lines. Its pressure may not rise with flow, so the stall region has to be left out.
- A tunnel joins two different junctions. Declaring it again keeps its door and fan, and dropping it drops them.
- An airway may be renamed to its own name, to a junction's or an area's, and in a mine that's full.
- An upset sets no door or fan twice. The order of its settings means nothing, and one may repeat what the plan says.
- Restating a setting isn't a change. If I declare an area just as it was, and someone else drops it, my commit succeeds without it.

### Refusals
- Where several refusals apply, the first of these is given:
  - For `RENAME`: `bad`, `missing`, `occupied`.
  - For `UPSET`: `bad`, `missing`, `limit`.
  - For the `risks` view: `unsettled` or `off-curve` for the plan itself, and then `limit`.
  - For `COMMIT`: `incomplete`, `conflict`, `limit`, `unsettled`, `off-curve`, `starved`, `exposed`, `reversed`.
- `ERR conflict` calls an airway what my plan does. `ERR reversed` names the first airway that my view doesn't list, by the name that it has after a `REFRESH`.

### Sessions and connections
- A session may have 16 savepoints and 16 cursors, and using a name again replaces the old one. They end with the session. A fetch gives up to 1,000 rows.
- Rolling back to a savepoint also undoes a later `REFRESH` or `DISMISS`, and keeps all the other savepoints.
- Every commit makes a new revision, even if it changes nothing. Only the latest is kept. A commit waits up to 5 minutes for its turn.
- There are no quotas. The work on a commit or on `risks` goes on to its end, even if its planner has left. One session's cursors and savepoints can hold about 300 MB, and when memory runs short, a large session may be closed for another's sake.
- The connection closes, and its session is lost, after a line that has over 4,096 bytes, after a line that takes 30 seconds to arrive, after a minute of not reading replies, after an hour of silence, at a shutdown, and if it needs more memory than the server has left.
