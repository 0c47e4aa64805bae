# Well Nested HTML

A Stet package that assembles HTML pages from elements and reusable fragments. SPEC.md describes it.
