# Stealing the Red Club

A timing puzzle for the terminal, about filling in two jugglers' throws. SPEC.md describes it.
