# Notes

## Open questions
None.

## Rules that must always hold
1. No plan commits if it leaves a working area short of air, whatever its fans' curves.
2. No plan commits if its calculation didn't settle.
3. A plan is judged together with all that others have committed, and never undoes their work unseen.
4. What flows into a junction flows out of it, within the tolerance.
5. Rolling back gives me exactly the airways, settings and upsets that I had.
6. Nobody sees my edits until I commit them, and a commit that was confirmed is never lost.
7. No commit reverses an airway unless its planner's own view lists it, running that way.
8. A mistyped command never loses my open plan, and never lets a script commit without that line.
9. No plan commits if an upset fails, counting all that others have committed, their upsets included.
10. Trying an upset or a risk never changes my doors, fans or flows, or those that are committed.
11. Every upset's doors and fans exist.
12. A rename changes nothing in the mine but that one name.
13. A refused rename leaves my airways, areas and upsets as they were.
14. My crews and drops never land on a different airway from the one that I meant.
15. Taking back a rename, or moving one end of a tunnel, never hides its reversal.

## Other rules
- There's no sign-in, and the server listens only on its own machine. Any planner may change anything, which includes lowering what an area needs, or dropping an area or an upset.
- There are no quotas. A large plan that never settles holds up all commits for a minute or so, even if its planner has left, and so does each of its upsets that never settles. One session's cursors and savepoints can hold about 300 MB, and when memory runs short, a large session may be closed for another's sake.
- The tolerances are 0.01 m³/s at a junction, and 0.01 Pa along an airway. The solver aims at a millionth of a m³/s in each flow.
- An area whose airway flows backward gets no air. Needs in one airway aren't added up, so several areas there each get all of its air.
- Air that comes round to an area again without reaching the surface counts once. Air that another crew has used is still fresh.
- Streams mix evenly at a junction. Fresh air is rounded down to a millionth, after allowing a trillionth of the airway's flow for error in the arithmetic. Air that has no way on to the surface is never fresh.
- A flow is reversed if it runs against its direction in an earlier revision. For a view that's the one that the session is built on, and for a commit it's the latest. If the airway is new, or its air was still, the direction is the one in which it was declared.
- A reversal that the session's own view lists, from the same junction to the same junction, doesn't stop a commit, whether or not a cursor was opened. A view that would be refused as unsettled or off-curve lists nothing. `ERR reversed` names the first unlisted airway by the name that it has after a `REFRESH`, and comes after `incomplete`, `conflict`, `limit`, `unsettled`, `off-curve`, `starved` and `exposed`.
- A flow of 0.01 m³/s or less is still air, and isn't a reversal. Swapping an airway's ends isn't one either.
- An airway that keeps just one of its junctions is compared there. It's reversed if its air ran toward that junction and now runs away from it, or the other way round, and `was=` is signed for the airway as it's now declared. One that keeps neither counts as new, and so does the other half of a split tunnel.
- Air has one density, there's no natural draft, and an open door or a stopped fan adds no resistance.
- A fan's curve has 2 to 32 points, joined by straight lines. Its pressure may not rise with flow, so the stall region has to be left out.
- A fan may not run off its curve. Its pressure there is unknown, so such a plan is refused.
- Names have 1 to 32 letters, digits, dots, hyphens or underscores, and case matters. A resistance is from 0.000001 to 1,000,000, and a need from 0.000001 to 100,000. A curve's flows and pressures are from 0 to 100,000. Pressures have up to 3 decimal places, and the rest up to 6. Anything else is refused, and not rounded.
- A tunnel joins two different junctions. Declaring it again keeps its door and fan, and dropping it drops them. It can't be dropped while an area is in it. A door or a fan can't be dropped while an upset names it, and nor can its tunnel.
- A `RENAME` is refused as `bad` first, then as `missing`, and then as `occupied`. Only another airway makes a name taken. An airway may be renamed to its own name, and in a mine that's full. Airways are calculated in order of name, so a rename may move a flow or its fresh air by a millionth.
- A renamed airway is still the same airway, whoever renamed it and however often. Its flow is compared with the one that it had under its earlier name, and it doesn't stand in for a dropped airway whose name it takes. Renaming an airway and renaming it back leaves the plan as if neither line had been sent.
- A tunnel that a session drops and declares again under the same name is the same airway, even if another airway borrowed the name, or there was a `REFRESH`, in between. If several committed airways were dropped under that name, it's the last of those that are still dropped. Any other tunnel that's added is new, even if a rename freed its name.
- Once a commit has renamed or dropped an airway, any other tunnel that gets its name is a different airway. That holds for every session, however far behind, and whatever becomes of the first airway.
- An upset has a whole percent from 1 to 100, and 1 to 8 settings, with no door or fan set twice. Their order means nothing, and one may repeat what the plan says. A mine may have 16 upsets. An `UPSET` is refused as `bad` first, then as `missing`, and then as `limit`.
- An upset's air is what the plan would get with just those settings applied. Each area then requires that percent of its need, rounded up to a millionth. The upset fails if an area gets less fresh air than that, the flows don't settle, or a fan runs off its curve. Reversals in an upset don't matter.
- `risks` opens each shut door and stops each running fan, one at a time, against full needs, whatever upsets exist. Risks never stop a commit. Over 1,000 tries is `ERR limit`, unless the plan itself is refused as unsettled or off-curve. The work goes on to its end even if the planner leaves, and many `risks` at once can hold up commits for minutes.
- An airway, its door and its fan are one item when plans conflict. Two planners who make the same change don't conflict. A new area conflicts with the dropping of its airway. Each upset is an item of its own, and conflicts with the dropping of a door or a fan that it names.
- If just one of two planners has put an area in an airway, as a new area or from another airway, and the other has moved that airway so that it keeps neither junction, they conflict. Each area is judged by itself, even if the mover put another there. If the airway keeps a junction, both made the same move, or the area only has a new need, they don't.
- An airway's name is part of that item, so a rename conflicts with another planner's change to that airway's ends, resistance, door or fan, and with dropping it or giving it another name. Two plans also conflict if they give one name to different airways. A rename doesn't change an area or an upset, so another planner's stay with the airway, under its new name. A refusal for a conflict calls an airway what my plan does.
- Two planners' equal new tunnels are one airway if they have the same name when the plans merge. They count as two once one is renamed.
- Restating a setting isn't a change. If I declare an area just as it was, and someone else drops it, my commit succeeds without it.
- A refused edit, `SAVEPOINT`, `ROLLBACK`, `BEGIN` or `CLOSE` makes a plan incomplete, and so does any line that isn't a command or is refused as `bad`, whatever its first word. No other refusal does. Rolling back to a savepoint from before it clears that, as `DISMISS` does.
- Rolling back to a savepoint also undoes a later `REFRESH`, and keeps all the other savepoints.
- Every commit makes a new revision, even if it changes nothing. Only the latest is kept. A commit waits up to 5 minutes for its turn.
- A saved revision isn't balanced again when it's read. Its saved flows are checked, so one that an earlier build got wrong can still open.
- A session may have 16 savepoints and 16 cursors, and using a name again replaces the old one. They end with the session. A fetch gives up to 1,000 rows.
- A line that isn't a command closes a connection that has no session.
- The connection closes, and its session is lost, after a line that has over 4,096 bytes, after a line that takes 30 seconds to arrive, after a minute of not reading replies, after an hour of silence, at a shutdown, and if it needs more memory than the server has left.
