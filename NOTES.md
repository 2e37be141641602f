# Notes

## Open questions about the spec
None.

## Rules that must always hold
1. No route proceeds through an area that the village has closed, whatever any reviewer says.
2. Only the village's representative closes an area, reopens it, or consents to a route.
3. No route goes ahead with a flagged fall, until a bolt is moved or someone rules on that fall in writing. No new ruling settles a ground fall from a higher start than its author saw.
4. Moving a bolt rechecks the stretches on both sides of it, and nobody's approval is carried over to a plan that they didn't see.
5. No route opens without the village's consent, two experienced bolters' reviews and a test climb by someone else. Nobody approves their own route, and no step makes one person both the village's yes and an approving reviewer.
6. No route is listed as open until its drilled positions have been measured, and have passed the same checks.
7. What someone decided about a route is never lost or rewritten.
8. Only its author ends an objection or a failed test climb, whatever happens to the plan, and no route is open while one stands.
9. No route opens on a measurement that brought a new neighbor, or on a repeated one while the crowding or crossing that held it remains.
10. A ruling is never carried to a line that's outside the tolerance, or to the fall before a different bolt. A carried ruling is always marked as carried, and keeps its author's words and signature.
11. Every height that's advised clears both of its falls and keeps both stretches out of closed areas, and no height that passes the four tests of a bolt's room is left out.
12. A trial changes nothing, and says just what the report would say if that plan were sent and taken.

## Other rules
**Roles**
- The club's admin, who can't hold a role, says who speaks for the village. A reviewer who is made the representative can reopen areas.
- A new role doesn't let whoever consented to a route report a test climb on it. Nor can anyone whose test climb stands, passed or failed, consent to it or review it.
- While someone's approving review stands, their consenting yes gets 403 `same_person`, and so does the reverse. A no is heard from either.
- What someone decided stands after they lose their role. Accounts can't be deleted, since decisions are signed with them.
- A route can't be handed to another proposer, and withdrawing it is final. So a departed member's plans stay as neighbors, and count toward the 2,000 routes.

**The cliff**
- A closed area includes its edges. An odd shape is closed as several rectangles, and a ramp or rising ground is drawn as several ledges.
- A closure, a ledge or an allowance applies at once to every route, ruling and trial, and can take an open route off the list. Undoing it puts the route back, with its approvals. A reopened area leaves no record in the API.
- A plan that enters a closed area is refused. A measurement that enters one is recorded, and holds the route until the area is reopened or the route gets a new plan.

**Plans and measurements**
- Sending an unchanged plan does nothing, unless the route was measured somewhere else or has new neighbors.
- Once a route is measured, moving one bolt makes a plan with the others where they were measured.
- A measurement can be sent again to correct it, and the approvals stay.

**Verdicts**
- A verdict or a measurement has to name the current revision.
- A yes has to wait for the steps before it. A no can be given at any time, even on an open route, except that a first test climb always waits.
- Any representative can change the village's answer. A new revision ends the village's no, as well as every yes.
- A report's `test_climb` is the pass, or else the oldest failed climb that stands. A failed climb that's sent again takes the new note, and keeps its place among the others.
- The yes that ends the last failed climb becomes the route's test climb. While any test climb stands, a new climber's yes gets 409 `already_climbed`.

**Rulings**
- A ruling's reason has to have a letter in it, of any script.
- A fall has its line's `start_height`, so a ruling gets 409 `no_such_fall` if its fall was copied when the start was at another height. A fall that an earlier build reported has none, and has to be copied afresh.
- A ruling is for one stretch, between two exact points. It ends when that stretch is in neither the plan nor its measured line, as usually happens when the measured line is made the plan. One on a ground fall also ends once the start is measured or redrawn any higher, even by mistake. One that has ended isn't carried.
- A ruling replaces any other on its stretch, except that one that's written once the revision is measured replaces only other such rulings. A check shows the newest that covers its fall. On a new revision, all that stay count as the plan's, as do those that an earlier build saved.
- A ruling is carried even to a fall that's past `max_fall`, or to a line that brought a new neighbor. Carrying adds nothing to the history, and a bolter may still rule on the measured fall.

**Neighbors**
- The lines that count are old routes, each other route's last measured line, even if it's withdrawn, and other live plans. A plan is live unless it's withdrawn, or its measured line is within the tolerance as that's set now. So a route may be listed twice, as drilled and as planned.
- Lines that share a start or an anchor count as crossing. A crossing or crowding that the plan already has stops nothing by itself.
- A route's drilled line and its live plan are compared with a measurement one by one, and the route is a new neighbor if either is. It stays one until the next measurement or plan, even if it's erased or withdrawn, or `min_spacing` changes.
- A neighbor that was new can hold even a measurement that's just on the plan, if it has since been drilled or redrawn toward it.
- If a new neighbor had a second line, which the plan already crowded or crossed, a correction may lie beside that one as the plan does. That ends once the second line is measured or redrawn anywhere else. For new neighbors that an earlier build saved, the plan is taken to have been clear of both lines.

**Trials**
- A trial is refused for its caller first, then for its body, which needs a route or a line, and then for its route, with 404 or 409 `withdrawn`.
- A trial counts toward no quota, and is answered even if the plan couldn't be sent, as when it's in a closed area, its proposer has no role or a quota is used up.
- A trial's `would_end` counts the village's no as a consent. It counts a ruling once, carried or not, even if the line repeats that stretch.

**Sizes and quotas**
- The drawing is 2 km wide and 500 m high. A line has 1 to 60 bolts, and those and its anchor are above its start. An allowance is at most 50 m or 100%.
- A name has up to 100 characters, a note or a reason 2,000, and a page of a list 1 to 200 items. The service holds 2,000 routes, including withdrawn ones, and 1,000 each of closures, ledges and old routes.
- One member may propose 500 of those routes, and take 1,000 steps on routes in a day (UTC). A withdrawal, or a no that isn't on record yet, is taken even past that.
- When the server's memory or disk is full, it refuses most writes, but has a small reserve for a closure, a ledge, a withdrawal or a new no. One whose note or reason is much over 100 characters may still get 507, and has to be shortened.
