# Closed Floor Meeting Mover

Rehouses the meetings from closed conference rooms. SPEC.md describes it.
