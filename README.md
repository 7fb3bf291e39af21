# degrain

Removes the grain from low-light photos. SPEC.md describes it, and NOTES.md lists its rules.
