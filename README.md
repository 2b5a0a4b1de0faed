# rights

A transactional store of artwork licenses that never grants overlapping exclusive rights. SPEC.md
has the brief, and NOTES.md the rules.
