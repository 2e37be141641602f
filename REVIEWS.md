# Reviews

Each review describes the build that it names. The three bugs of 2027-01-08 and the first two of 2027-01-09 have since been fixed.

## 2027-01-08, at d939ac4

I read the code and its claims, and tried the built server over HTTP: README.md's walkthrough, carrying against corrections and second rulings, the gaps that README.md and NOTES.md name, odd JSON, text and paths, strangers, repeats, 60 three-way races, a kill and restart, a second process on the same data, and a journal that was cut short. With 2,000 routes of 60 bolts, and 1,000 each of ledges, closures and old routes, the slowest request that I timed took 0.8 s. I saw no panic, and no lost history. I didn't try a full disk or memory.

Each case starts with the placeholder allowances. "Heights 0, 350, 480, 650" is a line at x = 1000, from its start through its bolts to its anchor. "Approved" means a ruling on each flagged fall, consent, two reviews and a passed test climb.

### Bugs, worst first

**1. A mistyped measurement hides an approved plan, and two routes that cross both open with no reviewer warned.**
- Input: Route A, heights 0, 350, 480, 650, is approved. It's measured at x = 10000 by mistake, and is `drilled_off_plan`. Route B is proposed as (950, 0), (990, 350), (1020, 480), (1050, 640), which crosses A's plan. B is approved, and measured on its plan. Then A's measurement is corrected to x = 1000.
- Right answer: B's trial and report list A as a neighbor that it crosses. SPEC.md has crossings flagged, and NOTES.md counts "other live plans" as neighbors. A's plan is live, since it keeps its approvals and a correction opens it.
- What it did: B's `neighbors` was empty in its trial, when it was proposed and when it opened. The correction opened A at once, with no `new_neighbors`, and both were on the public list. The crossing first showed after that.

**2. A ruling that was written for lower ground is taken after the start has been raised.**
- Input: Heights 0, 350, 550, 650 is proposed, and a bolter copies its second fall, a ground fall of 510. Before they send their ruling, the proposer redraws the start at (1280, 140). The bolter then sends the ruling with the fall that they copied.
- Right answer: It's refused, and the route stays `has_flagged_falls`. NOTES.md says that a ground fall needs a new ruling once the start is any higher, and that no approval counts for a plan that its author didn't see (rule 4). The ruled fall left the harness 40 cm above the ground, and this one runs 100 cm into it.
- What it did: It answered 200, and showed that bolter's signature on the harder fall. The route went on to open with no other ruling. Sent just before the new plan, the same ruling would have ended.
- A repeat does it too. Approve heights 0, 350, 550, 650, and measure its start at height 9, which ends the ruling. Sending the earlier ruling's request again, unchanged, makes the route `open`.

**3. A ruling on one measurement is carried to its correction, if the plan has the same stretch.**
- Input: Heights 20, 370, 500, 700, 900, 1212 is approved. It has no flagged fall and no ruling, and its last fall is 799. It's measured with its start at 0, so that fall is 801 and flagged, and a bolter rules on it. The measurement is corrected to heights 0, 370, 500, 700, 870, 1242.
- Right answer: `has_flagged_falls`, with no ruling shown. NOTES.md says "A ruling on an earlier measurement isn't carried to its correction."
- What it did: The route was `open`, with a fall of 924 that showed the ruling on 801 as carried. The ticket's own words allow this, since that ruling also covers the plan's fall, so the owner may prefer to change NOTES.md.
- It also puts the wrong bolter's words on a fall. Heights 20, 370, 500, 700, 900, 1280 is approved, and measured with its start at 5. A second bolter rules on the last fall, and the anchor is then corrected to 1305. As in the ticket's case 5, the first bolter's ruling should be carried. The second's was, and the first's was left only in the history.

### For the owner to decide

These follow the written rules, but could hurt someone. I tried each.

Rulings:
- **A carried fall can be much harder than the ruled one.** Heights 0, 350, 500, 650 has a ground fall of 405, which stops the harness 95 cm up. Measured as 0, 320, 530, 650, it's 528 and stops 2 cm up, and the route opens on the same ruling.
- **A ruling about a ledge can settle a fall that's too long.** Heights 0, 350, 480, 680, 1000 was ruled on for striking a ledge with a fall of 795, and the ledge was then erased. Measured as 0, 350, 480, 650, 1030, it opened with a fall of 918, though nobody had ruled on one past `max_fall`.
- **A ruling isn't carried to a new strike,** though the ticket's words would carry it. This is the open question in NOTES.md. It only holds a route back, so I'd keep it.
- **Correcting a measurement back to the plan can lose the plan's ruling.** Heights 100, 450, 650, 750 is approved, and is open with its start measured at 98. Corrected to 100, just where it was ruled on, it's `has_flagged_falls`. The same happens if a second bolter rules on a slightly shorter measured fall between the same two points, since that replaces the first ruling.

Neighbors:
- **A line that's drawn after the reviews stops nothing.** An old route that crossed an approved plan was added, and the route then opened on its measurement, with no reviewer asked again.
- **A redrilled route's first bolts are forgotten.** Once it was measured 20 m away on a new plan, a trial on its first line didn't list it, though those bolts may still be in the rock.

Falls:
- **A start that's measured 1 cm past its ledge clears the step-off flag.** From the end of a ledge 20 m up, a first bolt 25 cm past that end is flagged. With the start 1 cm past it too, the route is `open` with no ruling. Nor is a drop flagged where no ledge is drawn.
- **The estimate is short on a zigzag, and narrow on a swing,** as README.md's limits say. On a 21 m line that weaves 60 cm, I make it 43 cm short. A fall from 2 m aside and 1 m up wasn't flagged for a ledge that's level with the bolt, 305 cm to its other side.

Decisions:
- **A proposer can clear a no from the report.** Moving a bolt 1 cm and back turns the village's no into `awaiting_consent`. Withdrawing a route and proposing the same line sheds an objection. New approvals are still needed, but only the earlier history shows the no.
- **A stranger can take a name that looks like a member's,** such as "kham" with a Cyrillic "а". The admin could give that account the village's role by mistake.

## 2027-01-09, at 7c596ec

I looked where the review above didn't, on the built server: two routes that are drilled side by side, a second test climber, idempotency keys, paging and its cursors, Lao names, and data saved by two earlier builds. I filled its memory, and stood in for a full disk with a limit on file size. I replaced its data folder while it ran, and reached that through a link. I saw no panic, and lost nothing that it had acknowledged.

In 8,400 random steps, the public list, the reports and the number of events in each history agreed, and 646 trials had the right `would_end`. A no took 0.6 s beside 24 of the heaviest trials at once. I didn't try a disk that was really full, or backups. The three bugs above aren't fixed yet.

The terms are as above. "The line at X" is heights 0, 350, 480, 650 at x = X.

### Bugs, worst first

**1. Two routes that are drilled toward each other both open, crowding or crossing as no reviewer saw.**
- Input: Route A is the line at 1000, and B is the line at 1160. Both are approved, and neither has a neighbor. A is measured at 1025, and is `drilled_off_plan` with B as a new neighbor. B is measured at 1135. Then A's measurement is sent again, unchanged.
- Right answer: A stays `drilled_off_plan`. No route opens on a measurement that brought a new neighbor (NOTES.md's rule 9), and README.md says that its proposer has to correct it or make it the plan. The reviewers approved lines 160 cm apart, and these are 110 cm apart, under the `min_spacing` of 150.
- What it did: B opened at once, and the repeat opened A. Both were on the public list, crowding each other, with no `new_neighbors`. Each comparison follows README.md's words, but together they break the rule.
- It works for a crossing too. A is (5000, 0), (5040, 350), (5070, 480), (5095, 640), and B is (5200, 0), (5160, 350), (5130, 480), (5105, 640), so the plans only crowd. With A's anchor measured at x = 5115 and B's at 5085, the same three requests left both open and crossing.

**2. A failed test climb is refused once someone else has passed the route, and the route opens.**
- Input: The line at 9000 is approved. A second volunteer sends a test climb with `approves` false and the note "Loose block at bolt 2". The route is then measured on its plan.
- Right answer: The no is recorded, and the route is `test_climb_failed`. NOTES.md says that a no can be given at any time, even on an open route, and that a failed test climb can't be outvoted. Its one exception is that a first climb waits for the steps before it, and those were done. If the owner wants just one test climber, NOTES.md has to say so.
- What it did: It answered 409 `already_climbed`, both before the route opened and after. The warning is in neither the report nor the history, and a volunteer can't object as a reviewer. With the same two climbs in the other order, the route was `test_climb_failed`.

**3. An upgrade opens a held route, by carrying a ground fall's ruling to a start that was measured higher.**
- Input: On a build of db79c0d, which recorded the first stored types, heights 0, 350, 550, 650 is approved. It's measured as heights 25, 350, 555, 650, and is `has_flagged_falls`. Today's build is then started on that data.
- Right answer: It stays `has_flagged_falls`, with no ruling shown, as in the ticket's case 4. README.md says that a ruling on a ground fall ends when the start is measured higher, and isn't carried.
- What it did: With no step taken, the route was `open`, and its ground fall of 518 showed the ruling as carried. The ruled fall stopped the harness 40 cm above the ground, and this one stops it 12 cm above. Data from c753dd4, the build before this ticket, was rightly held. So this only matters to a club with measurements from the first builds.

**4. When memory is full, a new no or a withdrawal can be refused if it has an idempotency key.**
- Input: With `STET_MEMORY=64M`, a route of heights 0, 350, 480, 650 is open. Objections with long notes are sent to another route until they keep getting 507, which took about 6,500. The village then sends `{"revision": 1, "approves": false}`, with a new `Idempotency-Key` header.
- Right answer: 200, and the route leaves the list. NOTES.md keeps a reserve for a withdrawal or a new no, and only excepts one with a long note.
- What it did: It answered 507 `memory`, and again on a retry, and the route stayed on the public list. The same request with no key was taken. An objection, a failed climb and a withdrawal went the same way, and a withdrawal was also refused at 256M. Closures and ledges with keys were taken, and so were these steps on some larger routes.

### For the owner to decide

These follow the written rules, but could hurt someone. I tried each.

- **Every ruling accepts its fall.** One that read "Not acceptable. Move bolt 2 down." settled a ground fall, and the route went on to `awaiting_consent`. A bolter who means no has to object in a review instead.
- **Bolts that were drilled in a closed area drop out of `closures`.** The line at 14000 was measured at 14020, inside a closure. Sending the same plan again made it `awaiting_consent` with `closures` empty, so the village is asked again with no flag on those bolts.
- **Sending a bolt to where it already is can end every approval.** A route was open with bolt 2 measured 5 cm high. Putting bolt 1 at its own place, as planned and as measured, made it `awaiting_consent`.
- **A proposer who becomes the village's representative can neither refuse nor withdraw their open route.** Both get 403, so they'd have to close its area.
- **The village's 1,001st closure is refused,** with 409, even over an open route.
- **Two spellings of one Lao name make two accounts,** as with "ຄຳ" and "ຄໍາ", which look the same. Unlike the Cyrillic case above, this can happen by accident.
