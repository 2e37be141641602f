# New Climbing Route Review

An HTTP service that checks proposed bolt positions, and gathers the approvals that a new climbing route needs. SPEC.md describes it, and NOTES.md lists its rules.
