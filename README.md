# Ranked link front page

An HTTP service where the members of a community submit links. SPEC.md says what it's for.
