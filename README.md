# stargrid

A grid file that indexes stars by color and brightness. SPEC.md describes it, and NOTES.md lists its rules.
