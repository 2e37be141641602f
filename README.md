# New Climbing Route Review

An HTTP service for a climbing club. Volunteers propose routes as bolt positions on a flat drawing of the cliff. It flags long falls, ground falls, ledge strikes, and lines that cross or crowd their neighbors. It then gathers the village's consent, two bolters' reviews and a test climb, and checks the drilled positions before it lists a route as open. A line can be tried first, to learn at what heights its bolts could go.

Its falls are estimates from a flat drawing, which knows nothing of overhangs or rock quality. **It starts with placeholder allowances, so set the club's own first.** See also its limits, below, and the finer rules in NOTES.md.

## Running it

    stet build
    ADMIN_NAME=admin ADMIN_PASSWORD='a long password' tmp/main

It listens on 127.0.0.1:8080, and keeps its data in data/. Set `HOST`, `PORT` or `DATA` to change those, and `HOSTS` to the names that it's reached by.

This takes a route from proposal to open, in a POSIX shell with curl and Python:

```sh
call() { curl -s -X "$2" "127.0.0.1:8080$3" ${1:+-H "Authorization: Bearer $1"} --json "$4"; echo; }
field() { python3 -c "import json, sys; print(json.load(sys.stdin)['$1'])"; }
admin=$(call '' POST /login '{"name": "admin", "password": "a long password"}' | field token)
enroll() {
  joined=$(call '' POST /join "{\"name\": \"$1\", \"password\": \"a long password\"}")
  call "$admin" PUT "/members/$(echo "$joined" | field id)/role" "{\"role\": \"$2\"}" >/dev/null
  echo "$joined" | field token
}
ann=$(enroll ann volunteer) dao=$(enroll dao volunteer) kham=$(enroll kham village)
bo=$(enroll bo bolter) cy=$(enroll cy bolter)

line() {
  echo "{\"start\": {\"x\": 0, \"y\": 0}, \"anchor\": {\"x\": 0, \"y\": 650},
    \"bolts\": [{\"x\": 0, \"y\": 350}, {\"x\": 0, \"y\": $1}]}"
}
route=/routes/$(call "$ann" POST /routes "{\"name\": \"Sticky Rice\", \"plan\": $(line 550)}" | field id)
yes='{"revision": 2, "approves": true}'
call "$ann" GET "$route" | field status                               # has_flagged_falls
call "$ann" PUT "$route/bolts/2" '{"x": 0, "y": 480}' | field status  # awaiting_consent
call "$kham" PUT "$route/consent" "$yes" | field status               # awaiting_reviews
call "$bo" PUT "$route/review" "$yes" | field status                  # awaiting_reviews
call "$cy" PUT "$route/review" "$yes" | field status                  # awaiting_test_climb
call "$dao" PUT "$route/test-climb" "$yes" | field status             # awaiting_measurement
call "$ann" PUT "$route/measurement" "{\"revision\": 2, \"line\": $(line 485)}" | field status  # open
call '' GET /open-routes
```

In the same shell, this uses a trial to clear a flag before anything is proposed:

```sh
try() { call "$ann" POST /trials "{\"line\": $(line "$1")}"; }
try 550 | field status  # has_flagged_falls, since the fall before bolt 2 hits the ground
try 550 | field moves   # bolt 1 has room from 381 to 400, and bolt 2 from 436 to 494
try 465 | field status  # awaiting_consent, with bolt 2 in the middle of its range
```

## The API

Anyone can make an account, but it's of no use until the admin gives it a role: `volunteer`, `bolter` (an experienced bolter, who can also do all that a volunteer does) or `village` (the village's representative). "Members" below are the admin and everyone with a role.

Lengths are whole centimeters. A *point* is `{x, y}`, with y upward. A *line* is `{start, bolts, anchor}`, with its bolts in clipping order. A *verdict* is `{revision, approves, note}`, whose note is optional.

| Request | Who | Body |
|-|-|-|
| `GET /open-routes`, `/healthz` | anyone | |
| `POST /join`, `/login` | anyone | `{name, password}` |
| `POST /logout` | any account | |
| `GET /members`, `/allowances`, `/ledges`, `/old-routes`, `/closures` | members | |
| `GET /routes`, `/routes/:id`, `/routes/:id/history` | members | |
| `POST /trials` | members | `{line}`, `{route, line}` or `{route}` |
| `PUT`, `DELETE /members/:id/role` | admin | `{role}` for a PUT |
| `PUT /allowances` | admin | all seven, as listed below |
| `POST /ledges` | bolter | `{name, left, right, height}` |
| `POST /old-routes`, for one that predates the service | bolter | `{name, line}` |
| `DELETE /ledges/:id`, `/old-routes/:id` | admin | |
| `POST /closures` | village | `{area: {left, right, bottom, top}, reason}` |
| `DELETE /closures/:id` | village | |
| `POST /routes` | volunteer | `{name, plan}`, where the plan is a line |
| `PUT /routes/:id/bolts/:number`, counting from 1 | its proposer | a point |
| `PUT /routes/:id/plan`, to add, remove or move several | its proposer | a line |
| `POST /routes/:id/rulings` | bolter | `{fall, reason}`, with the fall copied from the report |
| `PUT /routes/:id/consent` | village | a verdict |
| `PUT /routes/:id/review` | bolter | a verdict |
| `PUT /routes/:id/test-climb` | volunteer | a verdict |
| `PUT /routes/:id/measurement` | its proposer | `{revision, line}` |
| `POST /routes/:id/withdrawal` | its proposer | |

Reading or changing a route returns its report, which has:
- `status`, the first thing in its way: `withdrawn`, `in_closed_area`, `has_flagged_falls`, `awaiting_consent` or `consent_refused`, `awaiting_reviews` or `reviewer_objects`, `awaiting_test_climb` or `test_climb_failed`, and `awaiting_measurement` or `drilled_off_plan`. If there's nothing, it's `open`.
- `checks`, with the `fall` before each bolt and the anchor, whether it `is_flagged`, and any `ruling`, which is `{reason, by, is_carried}`. A fall has its line's `start_height`, so a ruling gets 409 `no_such_fall` if its fall was copied when the start was at another height.
- the `neighbors` that it `crosses` or `crowds`, and the `closures` that it enters. While another route's measured line is outside the drilling tolerance, its plan is a neighbor too, with `is_drilled` false, unless it's withdrawn.
- `new_neighbors`, the ids of those that its measurement brought, each once and in ascending order. It's empty unless the current revision is measured.
- its `plan` and `revision`, and its `consent`, `reviews`, `test_climb` and `measurement` so far.

A reviewer's objection or a failed test climb stays through every new plan, with its note and signature, until its author gives a yes in its turn. If the author has left the club, the proposer has to withdraw the route and propose it afresh.

Once a route has a test climb, anyone who could have been its test climber may report a failed one, at any time. That ends any pass. `test_climb` shows the oldest failed climb that stands, and the yes that ends the last becomes the route's test climb. Anyone else's yes gets 409 `already_climbed`.

When a measurement is sent, it and the plan are compared with every neighboring line, drilled or planned. A neighbor is *new* if the measured line crowds it and the plan is clear of it, or the measured line crosses it and the plan doesn't. The measurement is recorded, but the route is off plan, even within the tolerance: its proposer has to correct the measurement, or make it the plan. This is judged only when a measurement is sent, so a later proposal never takes an open route off the list.

Once a neighbor is new, it's also new in each later measurement of that revision that crowds or crosses it as the plan didn't then, even if it has since been measured or redrawn. So even a measurement that's just on the plan can be held. While a route has new neighbors, sending any plan makes a new revision, even an unchanged one, which puts them before the reviewers.

A list is `{items, next}`, and takes `?from=NEXT&limit=50`. An error is `{error, message}`.

## When a ruling is carried

No bolt is drilled to the centimeter, so a ruling on the plan's fall before a bolt or the anchor also counts for the measured fall before that same one, even if the drilling made it longer. The check then shows the author's reason and signature, with `is_carried` true. A ruling is carried while all of these hold:
- The current revision's whole measured line is within `drilling_tolerance` of its plan.
- The route had the ruling when its current revision was first measured. A later ruling counts for just the falls that it covers, and doesn't stop the plan's from being carried, even on the same stretch.
- The ruling covers the plan's fall: that's no longer than the one that was ruled on, and has no new hazard.
- The measured fall is flagged, and no ruling covers it. A bolter may still rule on it, and that ruling is then the one shown.
- The measured fall doesn't hit the ground, or any ledge, that the ruled fall didn't.

Any other flagged fall waits for a ruling of its own. Carrying follows the allowances and the cliff as they are at that moment, and adds nothing to the history. A ruling that has ended isn't carried: one on a ground fall ends when the start is measured higher, and any ends when a new plan leaves out its stretch, as making the measured line the plan usually does.

## Trying a line

A trial saves nothing, and counts toward no quota. `{line}` is answered as if that line were newly proposed. `{route, line}`, with a route's id, is answered as if its proposer had sent that plan, whoever asks. `{route}` is answered for the route as it stands, on its measured line if the current revision has one. A body with neither gets 400, an unknown route 404, and a withdrawn one 409 `withdrawn`. A line in a closed area isn't refused, and is `in_closed_area`.

The answer has:
- `status`, `checks`, `neighbors` and `closures`, as the report would then have them.
- `would_end`, which is `{consent, reviews, test_climb, rulings}`: how many of each the report shows now, and would no longer show. A carried ruling counts like any other.
- `moves`, with `{bolt, x, room}` for each bolt, counting from 1.
- `additions`, with `{before, x, room}` for each flagged fall, ruled or not. That's the room of one extra bolt at the middle of the fall's stretch, rounded down. A line of 60 bolts gets none.

A bolt's *room* is a list of `{low, high}`, inclusive and lowest first. It has each height to which the bolt could move straight up or down, and that passes four tests:
1. It's at most 300 cm from the bolt's own height.
2. It's strictly between the heights of the points before and after the bolt.
3. Neither the fall before the bolt nor the next one is flagged.
4. Neither of their stretches touches a closed area.

Room follows the cliff and the allowances as they are at that moment, and takes no account of rulings or neighbors. When you use it:
- **Each range assumes that the other bolts stay put.** Change one bolt, and try again.
- **Sideways moves aren't searched,** so a bolt with no room may still have a good place to one side.
- **Aim inside a range, since drilling is never exact.** A bolt that's measured 1 cm outside can be flagged, even within the drilling tolerance.

## How a fall is estimated

The climber falls just before clipping a bolt, and ends up hanging below the last one by the distance between the two, plus the slack, plus the stretch in the rope. That rope is taken to run straight from the start to the last bolt, so a zigzag line has more than is counted. They swing as far past that bolt as they were to its side.

Before the first bolt, the fall is that bolt's height above the start. The ground is taken to be level with the start.

A start stands on a ledge if it's between that ledge's ends, inclusive, and level with it or at most `clearance` above. If the first bolt is left or right of any such ledge, the fall before it hits the ground and names that ledge, whatever else is drawn.

| Allowance | Placeholder | Meaning |
|-|-:|-|
| `slack` | 50 | spare rope that the belayer has out |
| `stretch_percent` | 10 | how much the rope lengthens |
| `clearance` | 100 | the room that a body needs from a ledge or the ground, below its harness and to each side |
| `max_fall` | 800 | a longer fall is flagged |
| `max_first_bolt` | 400 | a higher first bolt is flagged as a ground fall |
| `min_spacing` | 150 | lines that come closer crowd each other |
| `drilling_tolerance` | 30 | how far a measured point may be from its plan |

## Limits
- **A drop is only noticed beside a drawn ledge, and its depth isn't counted.** Only the fall before the first bolt is checked for one. Otherwise the ground is level with the start, and nothing lower counts.
- **The rope is straight,** so that a fall depends only on its own two bolts. On a 21 m line that weaves 60 cm to each side, that leaves a fall 33 cm short, which can miss a ledge. The club's `slack` has to cover it.
- **A swing goes only as far past the bolt as it began.** From 2 m to the side and 1 m up, one with no friction goes 124 cm farther, which is more than the placeholder `clearance`. The club's own has to cover it.
- The service can't tell if the admin appoints the wrong person, or if one person has two accounts.
- A lost or stolen password can't be recovered. The admin can move a member's role to a new account, but nobody can take the admin's own rights away.

## What's proved

These rules are about a route's measured line if its current revision has one, and otherwise about its plan.

**Opening a route**
- A route that touches a closed area anywhere, even between two bolts, isn't open, and takes no approval, ruling or measurement. Any step that gets it out of that area ends its consent.
- A route is open exactly when all of these hold:
  - It's clear of closed areas, and isn't withdrawn.
  - It has been measured within tolerance, and with no new neighbor.
  - Each flagged fall has a ruling, carried or not.
  - It has consent, two reviewers' approval, no objection, a passed test climb and no failed one.
- A line is within tolerance exactly when it has as many bolts as its plan, and its start, each bolt and its anchor are that close to their places, in any direction.

**Carried rulings**
- A check shows a ruling exactly when one covers its fall, or is carried to it on the five conditions under "When a ruling is carried". So none is carried to a line that's outside the tolerance, or from the plan's fall before a different bolt.
- The ruling that's shown has its author's reason and signature, and is marked as carried exactly when no ruling covers that fall.
- If a fall on an open route hits the ground or a ledge, a ruling on that stretch, as measured or as planned, accepted hitting the same thing. The fall may hit it harder than the ruled one did.

**Steps and decisions**
- A proposer neither rules on their own route nor approves it, and no test climber is a reviewer. No step makes one person both the village's yes and either a test climber or an approving reviewer.
- A route accepts a step exactly when it's that person's turn, as src/turns.stet spells out, though a role or a quota may still refuse it. A refused step changes nothing.
- A plan, a ruling, a verdict or a measurement is saved as it was given, except that a pass only ends its author's failed climb while someone else's stands. A verdict or a measurement has to name the current revision, and only the proposer's measurement changes the saved one.
- Within a revision, only its own author changes a review, and only the village changes its answer. A passed test climb stays for its revision, unless its author climbs again or someone reports a failed one. Only the proposer makes a new revision.
- Only its author ends an objection or a failed test climb, whatever happens to the plan. Failed climbs stay in the order that they were first reported.
- A ruling stays until another is written on the same stretch, or that stretch is in neither the plan nor its measured line. Once a revision is measured, no new ruling replaces one of its plan's.
- A saved ruling on a ground fall also ends whenever the start is measured or redrawn higher than it last was, even back to its planned height.
- A ruling on a copied fall is taken only while the start is at the height that it had then. It never settles a ground fall from a higher start, carried or not.
- Moving a bolt gives new estimates for the stretches on both sides of it, and changes no other. No yes, answer from the village or measurement carries over to a new plan.

**Falls and neighbors**
- Each fall has the length that's described above, with the rope's stretch rounded up. One onto a bolt is at least twice the climber's height above it, plus the slack.
- For a fall onto a bolt, the ground and the ledges that are reported are just those within the clearance of the box around the drop and the swing. None is missed that a body could touch on that rope, so long as it goes no higher and no farther to either side than where it fell from.
- Before the first bolt, each ledge that's above the start, no higher than the bolt and within the clearance of the way up is reported. So is each ledge that the start stands on and the way up leaves, and that fall then hits the ground.
- Allowing for more slack, stretch or clearance never shortens a fall or clears a flag.
- Two lines are said to cross exactly when they share a spot. Otherwise they're said to crowd exactly when some spot on one is closer than `min_spacing` to a spot on the other, even between bolts.
- A route's report has each of its falls, and no others.
- A report's neighbors are just the lines that the route crosses or crowds, out of these: the old routes, each other route's last measured line, and each other plan that's neither withdrawn nor measured within the tolerance.
- When the neighbors of a measured line and of its plan are compared, just the new ones are listed, each once and in order. That list stays until the next measurement replaces it, or any plan that's taken empties it.
- Once a neighbor is new, it's new in each later measurement of that revision that's in as bad a conflict with it, however it has been measured or redrawn, and whatever `min_spacing` is. That leaves out only a second line that it had then, and that hasn't moved. A new revision forgets them all.

**Trials**
- A bolt's room, or an extra bolt's, has every height that passes the four tests and no other, in ordered ranges that don't adjoin. Every bolt gets a move. Every flagged fall gets an addition, unless the line has 60 bolts.
- If one bolt is moved or added at an advised height, neither of its falls is flagged, and neither of its stretches touches a closed area.
- If a proposal or a new plan would be taken, its trial has the status, checks, neighbors and closures of the resulting route's report, among the other routes as they are now. With no line, it has those of the route as it stands. Its advice is for that same line. A withdrawn route can't be tried, and any other can, even with a line in a closed area.

**Whatever the request**
- Only the village's representative closes an area, reopens one or gives consent. Only a bolter reviews or rules, and only a volunteer or a bolter takes the other steps.
- Each change to a route adds one event to its history, under the caller's account. The saved route is just what that event's step makes of the one before, on the cliff as it was then. So no request gets around the rules on steps.
- Sending a measurement never opens a route that crowds a neighbor which its plan is clear of, or crosses one which its plan doesn't.
- History is never rewritten.

**Where the proofs stop**
- They show that the estimate follows its model, and not that real falls do.
- They don't show that a reviewer saw each neighbor. One may be drawn after the reviews, and that stops nothing.
- If an earlier build saved a ruling, they don't show which start its author saw, or that it was written for the plan.
- They take Stet's store and its sign-in on trust.

REVIEWS.md has examples of what's still open.

**Only tested**
- That a closed area which a line misses doesn't hold it up or narrow a bolt's room. The same goes for a ledge that it doesn't step off.
- That the new neighbors are right when a measurement leaves a route held, and something else opens it later.
- That a neighbor which was new stops being so, once a correction is no closer to it than the plan was.
- Which ruling a check shows, if several count for its fall.
- That each request is turned into the right step or trial, and is answered from the right route and cliff.
- That closures, ledges, old routes and allowances are saved as they're sent.
- Who may draw or read, and that someone with no role can't tell that a route has been proposed.
- Which error a refusal gives, and the exact status of a route that isn't open.
- The closures, verdicts and measurement that a report shows, the names in `before`, paging and JSON.
- What counts as a letter in a ruling's reason.
- A trial's `would_end`, its answer for a line in a closed area, and its speed.
- That a closure, a ledge, a withdrawal or a new no is saved when memory is full, and the last two past the day's limit.
- What survives races, crashes and disk faults.

**Checked by the compiler:** that a trial can't save anything.

**Checked on every write:** that only an admin gives roles, sets the allowances or erases from the drawing, and the quotas in NOTES.md.
