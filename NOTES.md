# Notes

## Open questions about the spec
- **What are the club's allowances?** The spec gives no numbers and no formula. The service starts with placeholders, which the club has to confirm or replace before it trusts an estimate.
- **Does a crossing or a crowded neighbor stop a route?** The spec demands a moved bolt or a ruling only for falls. So these are flagged for the reviewers to weigh, and stop nothing by themselves.
- **Is the test climb before the drilling?** It's taken to be, on a top rope, since the spec names it first.
- **Who writes a ruling?** Any one experienced bolter, other than the route's proposer.
- **How far may a drilled bolt be from its plan?** The club sets a tolerance. Past it, the drilled line needs consent, reviews and a test climb of its own.
- **Who says who speaks for the village?** The club's admin, who can't hold a role. The service can't tell if an admin appoints the wrong person, or if one person has two accounts.

## Rules that must always hold
1. No route proceeds through an area that the village has closed, whatever any reviewer says.
2. Only the village's representative closes an area, reopens it, or consents to a route.
3. No route goes ahead with a flagged fall, until a bolt is moved or someone rules on that fall in writing.
4. Moving a bolt rechecks the stretches on both sides of it, and nobody's approval is carried over to a plan that they didn't see.
5. No route opens without the village's consent, two experienced bolters' reviews and a test climb by someone else. Nobody approves their own route.
6. No route is listed as open until its drilled positions have been measured, and have passed the same checks.
7. What someone decided about a route is never lost or rewritten.
