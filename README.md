# Taking It Off the Menu

A menu service for several restaurants, on Postgres. SPEC.md says what it's for.
