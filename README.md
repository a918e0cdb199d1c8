# Fair Shares at the Mirror

A TCP download server that shares bandwidth by network and caller. SPEC.md describes it.
