# walkthrough

Bakes apartment floors into linked binary tiles of walkable polygons. SPEC.md has the brief.
