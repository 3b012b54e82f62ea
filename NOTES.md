# Notes

## Open questions
- **Which keys are unique?** SPEC.md doesn't say. A household may apply more than once, so by default case numbers and appointment references are unique and household codes aren't. A run can declare any others.
- **May the chain have a third pass?** SPEC.md names two: the record goes out and the verdict comes back. But a node that showed a record as the verdict passed could crash with the only copy of that verdict, and a rival could then win the key. So the other nodes hide a record until the case node, which hears the verdict last, tells them to publish it.
- **How many crashes must be survived?** We take it to be any number, as long as one index is whole at every moment. Beyond that, a rebuild that could be missing records never finishes. The run then stops, even if every record in fact has a copy left, since no node can know that. The alternative is to carry on and risk a shared key.
- **Must a partition be exact at the moment that its rebuild ends?** We take SPEC.md's "exactly" to mean what lookups show, and what's held once the cluster is quiet. Until then a rebuilt node may hold a rejected application's reservation, or hide an accepted record, and counts either as "in progress". The alternative is to announce a rebuild only once those have settled.
- **Does `show` count as seeing an application through an index?** We take only `find` to. A late packet can renew a rejected application's reservation, and `show` lists it as `reserved` until it's released again. The alternative is for `show` to list only filed records.
- **Should a crashed node ask for its copies at once?** It waits for the next 20-tick reminder. So crashes in all three indexes at ticks 0, 9 and 18 lose a partition, even with `--loss 0`. Asking at once would shorten that window.
- **Should nodes remember rejections, and queue those who wait for a key?** They do neither, which keeps their rules short, but makes two kinds of run slow. A rejection by the appointment node has to get through three hops in a row, which at `--loss 99` takes about 20 million ticks. And applications that share a case number, and are each rejected further down, get the key one reminder at a time, so 16,000 of them take about 25 seconds, and twice as many take four times as long.
- **Should `--nodes` have an upper limit?** SPEC.md gives none, so a huge number runs out of memory.

## Rules that must always hold
1. No two accepted applications share a key that's declared unique.
2. A rejected application is never visible through any index.
3. A rejected application's reservations are released.
4. A rebuilt partition holds exactly the accepted records that belong there.
5. Nobody is rejected unless an accepted application really has one of their unique keys.
6. An acceptance is never taken back, and no lookup leaves it out.
7. While one index is whole, everybody gets a verdict and every rebuild finishes.
8. Nothing is accepted, rejected or held unless it was handed in.

## Other rules
- Applications are numbered from 1 as they're handed in. Two with the same keys are different applications.
- If applications race for a key, any of them may win, and not always the first.
- A rejection names one clash, even if there are several. After a crash, it may be printed before the acceptance that it names, and so may a lookup.
- A key is any word, and is compared exactly. Only a `#` that begins a line makes a comment. A line ends with LF or CR LF, and not with CR alone.
- The whole script is checked before any of it is played.
- A lookup says "not known yet" while its node is rebuilding, or has a cleared copy under that key.
- A `crashed` line counts every copy that the node had. A `rebuilt` line counts only filed copies as records, and gives the rest as "in progress".
- The office talks to nodes directly, so only packets between nodes are lost or delayed.
- Every 20 ticks, the nodes and the office repeat whatever hasn't been answered.
- A run stops when a node learns that it can't be rebuilt, which is some ticks after the last crash. The script goes on until then.
- `random` delays a crash until it would leave one index whole. A script's crash happens at once.
- `--loss` is at most 99 and `--repeats` at most 50, so that every run can finish.
