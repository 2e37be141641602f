# Reviews

## 2027-01-08, at d939ac4

I read the code and its claims, and tried the built server over HTTP: README.md's walkthrough, carrying against corrections and second rulings, the gaps that README.md and NOTES.md name, odd JSON, text and paths, strangers, repeats, 60 three-way races, a kill and restart, a second process on the same data, and a journal that was cut short. With 2,000 routes of 60 bolts, and 1,000 each of ledges, closures and old routes, the slowest request that I timed took 0.8 s. I saw no panic, and no lost history. I didn't try a full disk or memory.

Each case starts with the placeholder allowances. "Heights 0, 350, 480, 650" is a line at x = 1000, from its start through its bolts to its anchor. "Approved" means a ruling on each flagged fall, consent, two reviews and a passed test climb.

### Bugs, worst first

**1. A mistyped measurement hides an approved plan, and two routes that cross both open with no reviewer warned.**
- Input: Route A, heights 0, 350, 480, 650, is approved. It's measured at x = 10000 by mistake, and is `drilled_off_plan`. Route B is proposed as (950, 0), (990, 350), (1020, 480), (1050, 640), which crosses A's plan. B is approved, and measured on its plan. Then A's measurement is corrected to x = 1000.
- Right answer: B's trial and report list A as a neighbor that it crosses. SPEC.md has crossings flagged, and NOTES.md counts "other live plans" as neighbors. A's plan is live, since it keeps its approvals and a correction opens it.
- What it did: B's `neighbors` was empty in its trial, when it was proposed and when it opened. The correction opened A at once, with no `new_neighbors`, and both were on the public list. The crossing first showed after that.

**2. A ruling that was written for lower ground is taken after the start has been raised.**
- Input: Heights 0, 350, 550, 650 is proposed, and a bolter copies its second fall, a ground fall of 510. Before they send their ruling, the proposer redraws the start at (1280, 140). The bolter then sends the ruling with the fall that they copied.
- Right answer: It's refused, and the route stays `has_flagged_falls`. NOTES.md says that a ground fall needs a new ruling once the start is any higher, and that no approval counts for a plan that its author didn't see (rule 4). The ruled fall left the harness 40 cm above the ground, and this one runs 100 cm into it.
- What it did: It answered 200, and showed that bolter's signature on the harder fall. The route went on to open with no other ruling. Sent just before the new plan, the same ruling would have ended.
- A repeat does it too. Approve heights 0, 350, 550, 650, and measure its start at height 9, which ends the ruling. Sending the earlier ruling's request again, unchanged, makes the route `open`.

**3. A ruling on one measurement is carried to its correction, if the plan has the same stretch.**
- Input: Heights 20, 370, 500, 700, 900, 1212 is approved. It has no flagged fall and no ruling, and its last fall is 799. It's measured with its start at 0, so that fall is 801 and flagged, and a bolter rules on it. The measurement is corrected to heights 0, 370, 500, 700, 870, 1242.
- Right answer: `has_flagged_falls`, with no ruling shown. NOTES.md says "A ruling on an earlier measurement isn't carried to its correction."
- What it did: The route was `open`, with a fall of 924 that showed the ruling on 801 as carried. The ticket's own words allow this, since that ruling also covers the plan's fall, so the owner may prefer to change NOTES.md.
- It also puts the wrong bolter's words on a fall. Heights 20, 370, 500, 700, 900, 1280 is approved, and measured with its start at 5. A second bolter rules on the last fall, and the anchor is then corrected to 1305. As in the ticket's case 5, the first bolter's ruling should be carried. The second's was, and the first's was left only in the history.

### For the owner to decide

These follow the written rules, but could hurt someone. I tried each.

Rulings:
- **A carried fall can be much harder than the ruled one.** Heights 0, 350, 500, 650 has a ground fall of 405, which stops the harness 95 cm up. Measured as 0, 320, 530, 650, it's 528 and stops 2 cm up, and the route opens on the same ruling.
- **A ruling about a ledge can settle a fall that's too long.** Heights 0, 350, 480, 680, 1000 was ruled on for striking a ledge with a fall of 795, and the ledge was then erased. Measured as 0, 350, 480, 650, 1030, it opened with a fall of 918, though nobody had ruled on one past `max_fall`.
- **A ruling isn't carried to a new strike,** though the ticket's words would carry it. This is the open question in NOTES.md. It only holds a route back, so I'd keep it.
- **Correcting a measurement back to the plan can lose the plan's ruling.** Heights 100, 450, 650, 750 is approved, and is open with its start measured at 98. Corrected to 100, just where it was ruled on, it's `has_flagged_falls`. The same happens if a second bolter rules on a slightly shorter measured fall between the same two points, since that replaces the first ruling.

Neighbors:
- **A line that's drawn after the reviews stops nothing.** An old route that crossed an approved plan was added, and the route then opened on its measurement, with no reviewer asked again.
- **A redrilled route's first bolts are forgotten.** Once it was measured 20 m away on a new plan, a trial on its first line didn't list it, though those bolts may still be in the rock.

Falls:
- **A start that's measured 1 cm past its ledge clears the step-off flag.** From the end of a ledge 20 m up, a first bolt 25 cm past that end is flagged. With the start 1 cm past it too, the route is `open` with no ruling. Nor is a drop flagged where no ledge is drawn.
- **The estimate is short on a zigzag, and narrow on a swing,** as README.md's limits say. On a 21 m line that weaves 60 cm, I make it 43 cm short. A fall from 2 m aside and 1 m up wasn't flagged for a ledge that's level with the bolt, 305 cm to its other side.

Decisions:
- **A proposer can clear a no from the report.** Moving a bolt 1 cm and back turns the village's no into `awaiting_consent`. Withdrawing a route and proposing the same line sheds an objection. New approvals are still needed, but only the earlier history shows the no.
- **A stranger can take a name that looks like a member's,** such as "kham" with a Cyrillic "а". The admin could give that account the village's role by mistake.
