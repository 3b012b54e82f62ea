# Notes

## Open questions
- **Which keys are unique?** SPEC.md doesn't say. A household may apply more than once, so by default case numbers and appointment references are unique and household codes aren't. A run can declare any others.
- **May the chain have a third pass?** SPEC.md names two: the record goes out and the verdict comes back. But a node that showed a record as the verdict passed could crash with the only copy of that verdict, and a rival could then win the key. So the other nodes hide a record until the case node, which hears the verdict last, tells them to publish it.
- **How many crashes must be survived?** We take it to be any number, as long as one index is whole at every moment. Beyond that, a rebuild that could be missing records never finishes.

## Rules that must always hold
1. No two accepted applications share a key that's declared unique.
2. A rejected application is never visible through any index.
3. A rejected application's reservations are released.
4. A rebuilt partition holds exactly the accepted records that belong there.
5. Nobody is rejected unless an accepted application really has one of their unique keys.
6. An acceptance is never taken back, and no lookup leaves it out.
7. While one index is whole, everybody gets a verdict and every rebuild finishes.
