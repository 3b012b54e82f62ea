# Notes

## Open questions
- **Which keys are unique?** SPEC.md doesn't say. A household may apply more than once, so by default case numbers and appointment references are unique and household codes aren't. A run can declare any others.
- **May the chain have a third pass?** SPEC.md names two: the record goes out and the verdict comes back. But a node that showed a record as the verdict passed could crash with the only copy of that verdict, and a rival could then win the key. So the other nodes hide a record until the case node, which hears the verdict last, tells them to publish it.
- **How many crashes must be survived?** We take it to be any number, as long as one index is whole at every moment. Beyond that, a rebuild that could be missing records never finishes.

## Rules that must always hold
1. No two accepted applications share a key that's declared unique.
2. A rejected application is never visible through any index.
3. A rejected application's reservations are released.
4. A rebuilt partition holds exactly the accepted records that belong there.
5. Nobody is rejected unless an accepted application really has one of their unique keys.
6. An acceptance is never taken back, and no lookup leaves it out.
7. While one index is whole, everybody gets a verdict and every rebuild finishes.
8. Nothing is accepted, rejected or held unless it was handed in.

## Other rules
- Applications are numbered from 1 as they're handed in. Two with the same keys are different applications.
- If applications race for a key, any of them may win, and not always the first.
- A rejection names one clash, even if there are several.
- A key is any word, and is compared exactly. Only a `#` that begins a line makes a comment.
- The whole script is checked before any of it is played.
- A lookup says "not known yet" while its node is rebuilding, or has a cleared copy under that key.
- A `crashed` line counts every copy that the node had. A `rebuilt` line counts only filed copies as records, and gives the rest as "in progress".
- The office talks to nodes directly, so only packets between nodes are lost or delayed.
- Every 20 ticks, the nodes and the office repeat whatever hasn't been answered.
- A run stops as soon as a partition can't be rebuilt, even if the nodes that crashed were empty, since nobody can know that they were.
- `random` delays a crash until it would leave one index whole. A script's crash happens at once.
- `--loss` is at most 99 and `--repeats` at most 50, so that every run can finish.
