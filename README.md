# New Climbing Route Review

This HTTP service helps a climbing club decide whether a new route may be opened. A volunteer proposes the route as bolt positions on a flat drawing of the cliff. The service flags dangerous falls, and shows which other routes the line crosses or crowds. It then gathers the village's consent, two experienced bolters' reviews and a test climb. After the drilling it checks the measured positions, and only then lists the route as open. No route goes ahead through an area that the village has closed.

Its falls are estimates from a flat drawing, which knows nothing of overhangs or rock quality. **It starts with placeholder allowances, so set the club's own first,** and read its [limits](#limits). NOTES.md has the finer rules.

## Words used here

- A *line* runs from a start, through each bolt in clipping order, to an anchor. A route's *plan* is the line that's proposed, and its *measured line* is where the bolts were really drilled.
- A *stretch* is the straight piece between two consecutive points of a line. The service estimates the worst fall on each, and *flags* it if it's too long, or hits the ground or a ledge.
- A *ruling* is an experienced bolter's written reason for accepting one flagged fall.
- A *revision* is one numbered version of a route's plan. Changing the plan makes a new revision, which needs its own approvals and its own measurement.
- A *neighbor* is another route that a line *crosses*, or *crowds* by coming closer than the club allows. It may be drilled already, or only planned.
- The *allowances* are the club's numbers for slack, rope stretch and the like. One of them is the *tolerance*, which is how far a bolt may be drilled from its planned place.

## Running it

    stet build
    ADMIN_NAME=admin ADMIN_PASSWORD='a long password' tmp/main

It listens on 127.0.0.1:8080, and keeps its data in data/. Set `HOST`, `PORT` or `DATA` to change those, and `HOSTS` to the names that it's reached by. Back the data up before you upgrade, since an earlier build can't open what a later one has converted.

Anyone can make an account, but it's of no use until the admin gives it a role. A `volunteer` proposes routes and test climbs. A `bolter` is an experienced bolter, who also rules, reviews and draws the cliff's ledges and old routes. The `village` role is for the village's representative, who consents to routes and closes areas.

## From proposal to open

1. A volunteer proposes a plan.
2. Each flagged fall is settled. Either the proposer moves a bolt, or any one bolter writes a ruling.
3. The village's representative consents.
4. Two bolters review the route, and weigh any neighbors that it has.
5. Someone else test climbs it, on a top rope.
6. The route is drilled, and its proposer sends the measured line. That goes through the same checks, and the route opens if it's within the tolerance and has no new neighbor.

Nobody may rule on or approve their own route. A measured line that's past the tolerance has to be corrected, or made the plan and approved afresh.

This example takes those steps. Start the server on an empty data folder as above, and paste this into another POSIX shell that has curl and Python. The comments show what each line prints.

```sh
# Usage: call TOKEN METHOD PATH [BODY]
call() {
  curl -s -X "$2" "127.0.0.1:8080$3" -H "Authorization: Bearer $1" \
    -H 'Content-Type: application/json' -d "$4"
}
field() { python3 -c "import json, sys; print(json.load(sys.stdin)['$1'])"; }
sign_in() { curl -s "127.0.0.1:8080/$1" -d "name=$2&password=a+long+password"; }

# The admin gives five people their roles.
admin=$(sign_in login admin | field token)
enroll() {
  account=$(sign_in join "$1")
  call "$admin" PUT "/members/$(echo "$account" | field id)/role" "{\"role\": \"$2\"}" >/dev/null
  echo "$account" | field token
}
ann=$(enroll ann volunteer) dao=$(enroll dao volunteer) kham=$(enroll kham village)
bo=$(enroll bo bolter) cy=$(enroll cy bolter)

# Prints a line with two bolts, given the second one's height in centimeters.
line() {
  echo "{\"start\": {\"x\": 0, \"y\": 0}, \"anchor\": {\"x\": 0, \"y\": 650},
    \"bolts\": [{\"x\": 0, \"y\": 350}, {\"x\": 0, \"y\": $1}]}"
}

# Ann proposes a route. A fall before its second bolt would hit the ground, so she lowers that bolt.
route=/routes/$(call "$ann" POST /routes "{\"name\": \"Sticky Rice\", \"plan\": $(line 550)}" | field id)
call "$ann" GET "$route" | field status                               # has_flagged_falls
call "$ann" PUT "$route/bolts/2" '{"x": 0, "y": 480}' | field status  # awaiting_consent

# That made revision 2, which the others approve.
yes='{"revision": 2, "approves": true}'
call "$kham" PUT "$route/consent" "$yes" | field status               # awaiting_reviews
call "$bo" PUT "$route/review" "$yes" | field status                  # awaiting_reviews
call "$cy" PUT "$route/review" "$yes" | field status                  # awaiting_test_climb
call "$dao" PUT "$route/test-climb" "$yes" | field status             # awaiting_measurement

# The second bolt is drilled 5 cm high, which is within the tolerance.
call "$ann" PUT "$route/measurement" "{\"revision\": 2, \"line\": $(line 485)}" | field status  # open
curl -s 127.0.0.1:8080/open-routes; echo  # a list that has Sticky Rice
```

### When someone says no

A reviewer's objection or a failed test climb can't be outvoted. It stays through every new plan, until its own author gives a yes in their turn. Once a route has a test climb, anyone who could have been its test climber may report a failed one, even after the route has opened, and that ends any pass.

If the author has left the club, the proposer has to withdraw the route and propose it afresh.

### When the drilling brings a new neighbor

A neighbor is *new* if the measured line crowds it and the plan is clear of it, or the measured line crosses it and the plan doesn't. The reviewers never weighed that, so the route doesn't open, even within the tolerance. Its proposer has to correct the measurement, or send a plan that puts the neighbor before the reviewers.

This is judged only when a measurement is sent, so a later proposal never takes an open route off the list. A neighbor that was new stays so for the rest of that revision, in each measurement that crowds or crosses it as the plan didn't then, even if the neighbor has since moved.

### When a ruling is carried

No bolt is drilled to the centimeter, so a ruling on the plan's fall is *carried* to the measured fall before the same bolt or anchor, even if the drilling made it longer. The report shows its author's reason and signature, and marks it as carried. A ruling is carried while all of these hold:
- The whole measured line is within the tolerance.
- The route had the ruling when its current revision was first measured.
- The ruling covers the plan's fall, which means that the fall is no longer than the one that was ruled on, and has no new hazard.
- The measured fall is flagged, and no ruling covers it.
- The measured fall doesn't hit the ground, or any ledge, that the ruled fall didn't.

Any other flagged fall waits for a ruling of its own.

## Trying a line first

A *trial* shows what the service would say of a line, and at what heights its bolts could go. It saves nothing. This goes on in the same shell as the example above:

```sh
try() { call "$ann" POST /trials "{\"line\": $(line "$1")}"; }
try 550 | field status  # has_flagged_falls
try 550 | field moves   # bolt 1 has room from 381 to 400, and bolt 2 from 436 to 494
try 465 | field status  # awaiting_consent
```

A bolt's *room* has each height to which it could move straight up or down, and that passes four tests:
1. It's at most 300 cm from the bolt's own height.
2. It's strictly between the heights of the points before and after the bolt.
3. Neither the fall before the bolt nor the next one is flagged.
4. Neither of their stretches touches a closed area.

Each range assumes that the other bolts stay put, so change one bolt and try again. Sideways moves aren't searched, and rulings and neighbors aren't considered. Aim well inside a range, since a bolt that's drilled 1 cm outside it can be flagged, even within the tolerance.

## How a fall is estimated

The climber falls just before clipping a bolt, and ends up hanging below the last one by the distance between the two, plus the slack, plus the stretch in the rope. That rope is taken to run straight from the start to the last bolt, so a zigzag line has more than is counted. They swing as far past that bolt as they were to its side.

Before the first bolt, the fall is that bolt's height above the start. The ground is taken to be level with the start.

A start stands on a ledge if it's between that ledge's ends, inclusive, and level with it or at most `clearance` above. If the first bolt is left or right of any such ledge, the fall before it hits the ground and names that ledge, whatever else is drawn.

| Allowance | Placeholder | Meaning |
|-|-:|-|
| `slack` | 50 | spare rope that the belayer has out |
| `stretch_percent` | 10 | how much the rope lengthens |
| `clearance` | 100 | the room that a body needs from a ledge or the ground, below its harness and to each side |
| `max_fall` | 800 | a longer fall is flagged |
| `max_first_bolt` | 400 | a higher first bolt is flagged as a ground fall |
| `min_spacing` | 150 | lines that come closer crowd each other |
| `drilling_tolerance` | 30 | how far a measured point may be from its plan |

## The API

Lengths are whole centimeters. A *point* is `{x, y}`, with y upward, and a line is `{start, bolts, anchor}`. A *verdict* is `{revision, approves, note}`, whose note is optional. A list is `{items, next}`, and takes `?from=NEXT&limit=50`. An error is `{error, message}`.

"Members" below are the admin and everyone with a role. A bolter may do all that a volunteer may.

| Request | Who | Body |
|-|-|-|
| `GET /open-routes`, `/healthz` | anyone | |
| `POST /join`, `/login` | anyone | `{name, password}` |
| `POST /logout` | any account | |
| `GET /members`, `/allowances`, `/ledges`, `/old-routes`, `/closures` | members | |
| `GET /routes`, `/routes/:id`, `/routes/:id/history` | members | |
| `POST /trials` | members | `{line}`, `{route, line}` or `{route}` |
| `PUT`, `DELETE /members/:id/role` | admin | `{role}` for a PUT |
| `PUT /allowances` | admin | all seven, as listed below |
| `POST /ledges` | bolter | `{name, left, right, height}` |
| `POST /old-routes`, for one that predates the service | bolter | `{name, line}` |
| `DELETE /ledges/:id`, `/old-routes/:id` | admin | |
| `POST /closures` | village | `{area: {left, right, bottom, top}, reason}` |
| `DELETE /closures/:id` | village | |
| `POST /routes` | volunteer | `{name, plan}`, where the plan is a line |
| `PUT /routes/:id/bolts/:number`, counting from 1 | its proposer | a point |
| `PUT /routes/:id/plan`, to add, remove or move several | its proposer | a line |
| `POST /routes/:id/rulings` | bolter | `{fall, reason}`, with the fall copied from the report |
| `PUT /routes/:id/consent` | village | a verdict |
| `PUT /routes/:id/review` | bolter | a verdict |
| `PUT /routes/:id/test-climb` | volunteer | a verdict |
| `PUT /routes/:id/measurement` | its proposer | `{revision, line}` |
| `POST /routes/:id/withdrawal` | its proposer | |

Reading or changing a route returns its *report*, which has these fields:
- `status` is the first thing in the route's way: `withdrawn`, `in_closed_area`, `has_flagged_falls`, `awaiting_consent` or `consent_refused`, `awaiting_reviews` or `reviewer_objects`, `awaiting_test_climb` or `test_climb_failed`, and `awaiting_measurement` or `drilled_off_plan`. If there's nothing, it's `open`.
- `checks` has the `fall` before each bolt and the anchor, whether it `is_flagged`, and any `ruling`, which is `{reason, by, is_carried}`.
- `neighbors` has each line that the route `crosses` or `crowds`, and whether that `is_drilled`. `closures` has the ids of the closed areas that it enters.
- `new_neighbors` has the ids of those that the current revision's measurement brought, each once and in ascending order.
- `plan`, `revision`, `consent`, `reviews`, `test_climb` and `measurement` are the route's so far.

A trial of `{line}` is answered as if that line were newly proposed, and one of `{route, line}` as if that route's proposer had sent the plan. One of `{route}` is answered for the route as it stands. The answer has these fields:
- `status`, `checks`, `neighbors` and `closures` are as the report would then have them.
- `would_end` is `{consent, reviews, test_climb, rulings}`, and counts those that the report shows now, and would no longer show.
- `moves` has `{bolt, x, room}` for each bolt, counting from 1. A room is a list of `{low, high}`, inclusive and lowest first.
- `additions` has `{before, x, room}` for each flagged fall, ruled or not. That's the room of one extra bolt at the middle of the fall's stretch, rounded down. A line of 60 bolts gets none.

## Limits

**Falls**
- A drop is only noticed beside a drawn ledge, and before the first bolt, and its depth isn't counted. Otherwise the ground is level with the start, and nothing lower counts.
- A start that's 1 cm past its ledge isn't flagged for stepping off it.
- The rope is taken to be straight. On a 21 m line that weaves 60 cm to each side, that leaves a fall 33 cm short, which can miss a ledge. The club's `slack` has to cover it.
- A swing is taken to go only as far past the bolt as it began. From 2 m to the side and 1 m up, one with no friction goes 124 cm farther, which is more than the placeholder `clearance`. The club's own has to cover it.

**Rulings**
- Every ruling accepts its fall, whatever its words. A bolter who means no has to object in a review.
- A carried fall can be much harder than the ruled one. A ruling on a ground fall of 405 cm can open a route that was drilled with one of 528.
- In data that the first builds saved, a ground fall's ruling can be carried to a start that was measured higher.

**Neighbors and closed areas**
- A line that's drawn after the reviews stops nothing, even if it crosses the plan.
- A redrilled route's first bolts drop out of the neighbors, though they may still be in the rock.
- Bolts that were drilled in a closed area drop out of `closures` once there's a new plan.

**Accounts and the server**
- The service can't tell if the admin appoints the wrong person, or if one person has two accounts.
- Names that look alike, including two spellings of one Lao name, make separate accounts.
- A lost or stolen password can't be recovered. The admin can move a member's role to a new account, but nobody can take the admin's own rights away.
- When memory is full, a new no or a withdrawal that has an `Idempotency-Key` can get 507, and should be sent without the key.

## What's proved

The compiler proves these for every input. They're about a route's measured line if its current revision has one, and otherwise about its plan.

**Opening a route**
- A route is open exactly when it's clear of closed areas, isn't withdrawn, has a ruling on each flagged fall, has every approval with no objection or failed climb, and was measured within the tolerance with no new neighbor.
- A line is within the tolerance exactly when it has as many bolts as its plan, and each of its points is that close to its place.
- A route that touches a closed area, even between two bolts, takes no approval, ruling or measurement. Any step that gets it out of that area ends its consent.

**Decisions**
- Only the village's representative closes an area, reopens one or consents. Only a bolter reviews or rules, and only a volunteer or a bolter takes the other steps.
- Nobody rules on or approves their own route, and no test climber is a reviewer. No step makes one person both the village's yes and either a test climber or an approving reviewer.
- A route accepts a step exactly when it's that person's turn, as src/turns.stet spells out, though a role or a quota may still refuse it. A refused step changes nothing.
- A step changes a route only as src/guarantees.stet allows. So only the proposer changes the plan or the measurement, a no never becomes a yes, and no approval or measurement counts for a new plan.
- The rules under "When someone says no" always hold.
- Each change to a route adds one event to its history, under the caller's account, and saves just what that step makes of the route. History is never rewritten.

**Rulings**
- A check shows a ruling exactly when one covers its fall, or is carried to it as "When a ruling is carried" says. It has its author's words and signature, and is marked as carried exactly when no ruling covers that fall.
- If a fall on an open route hits the ground or a ledge, a ruling on that stretch, as measured or as planned, accepted hitting the same thing.
- No ruling settles a ground fall from a higher start than its author saw, unless an earlier build saved that ruling.

**Falls**
- A report has each of its route's falls, and each has the length that "How a fall is estimated" gives, with the rope's stretch rounded up.
- A fall onto a bolt reports the ground and each ledge that's within the clearance of the box around its drop and swing, and no others. None is missed that a body could touch on that rope, if it goes no higher and no farther to either side than where it fell from.
- The fall before the first bolt reports each ledge that's above the start, no higher than the bolt and within the clearance of the way up. It also reports each that the climber steps off, and then hits the ground.
- Moving a bolt gives new estimates for the stretches on both sides of it, and changes no other.
- Allowing for more slack, stretch or clearance never shortens a fall or clears a flag.

**Neighbors**
- Two lines cross exactly when they share a spot. Otherwise they crowd exactly when they come closer than `min_spacing`, even between bolts.
- A report lists just the neighbors that its route crosses or crowds, out of the lines that NOTES.md says count.
- Sending a measurement never opens a route that has a new neighbor. Comparing the measured line with the plan finds just the new ones, and they stay listed until the next measurement or plan.
- A new neighbor is new again in each later measurement of that revision that's in as bad a conflict with it. NOTES.md gives the one exception, for a neighbor that has two lines.

**Trials**
- A room has every height that passes the four tests, and no other. Every bolt gets a move, and every flagged fall gets an addition, unless the line has 60 bolts.
- If one bolt is moved or added at an advised height, neither of its falls is flagged, and neither of its stretches touches a closed area.
- If a proposal or a plan would be taken, its trial has the status, checks, neighbors and closures that the report would then have.

The proofs show that the estimate follows its model, and not that real falls do. They take Stet's store and its sign-in on trust. If an earlier build saved a ruling, they don't show that it was written for the plan.

The compiler also checks that a trial can't save anything. The quotas are checked on every write, and so is the rule that only the admin gives roles, sets the allowances or erases from the drawing.

## What's only tested

Tests cover these, and no proof does:
- Each request becomes the right step or trial, and is answered from the right route and cliff. Closures, ledges, old routes and allowances are saved as they're sent.
- Only the right people draw or read, and someone with no role can't tell that a route has been proposed.
- A closed area that a line misses doesn't hold it up or narrow a bolt's room, and nor does a ledge that it doesn't step off.
- A neighbor stops being new once a correction is no closer to it than the plan was. The new neighbors are right when a measurement leaves a route held, and something else opens it later.
- A check shows the right ruling if several count for its fall, and a reason with no letter in it is refused.
- A refusal has the right error, and a route that isn't open has the right status. A report's closures, verdicts, measurement and names for its bolts are right, and so are paging and JSON.
- A trial has the right `would_end`, answers for a line in a closed area, and takes under two seconds on a full cliff.
- A closure, a ledge, a withdrawal or a new no is saved when memory is full, and the last two are saved past the day's limit.
- What was acknowledged survives races, crashes and disk faults, and a route that an earlier build saved keeps its decisions.
