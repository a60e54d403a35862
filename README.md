# Cut Path Joiner

`cutjoin` joins loose line segments into continuous vinyl cuts. SPEC.md describes it.
