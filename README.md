# permits

Orders a building project's inspections around its hold points. SPEC.md describes it.
