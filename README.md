# provenance

A Stet package that records where results came from. SPEC.md says what it's for.
