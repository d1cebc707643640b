# Notes

## Open questions
- **Who may commit?** The spec names no sign-in, so there's none, and the server listens only on its own machine. Any planner may change anything, which includes lowering what an area needs or dropping the area.
- **What is the stated tolerance?** The spec gives no number. It's 0.01 m³/s at a junction, and 0.01 Pa along an airway.
- **Reversed from what?** A flow is reversed if it runs against its direction in the revision that the session is built on. If the airway is new, or its air was still, that's the direction in which it was declared. A reversal is listed, but doesn't stop a commit.
- **Does recirculated air count?** No. The spec speaks of fresh air, so air that comes round to an area again without reaching the surface counts once.
- **May a fan run off its curve?** No. Its pressure there is unknown, so such a plan is refused as one that doesn't settle is.

## Rules that must always hold
1. No plan commits if it leaves a working area short of air.
2. No plan commits if its calculation didn't settle.
3. A plan is judged together with all that others have committed, and never undoes their work unseen.
4. What flows into a junction flows out of it, within the tolerance.
5. Rolling back gives me exactly the airways and settings that I had.
6. Nobody sees my edits until I commit them, and a commit that was confirmed is never lost.
