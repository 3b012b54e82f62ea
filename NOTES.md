# Notes

## Open questions
- **Should `--trace` count an answer's copies as a `rebuilt` line does?** "answer with 2 records" gives the size of the packet, so it includes copies in progress. The alternative is "answer with 1 record, and 1 in progress".
- **Should a script be refused for an invisible character that isn't a control character?** It isn't now. So a zero-width space (U+200B) still makes a key a different one, and a line separator (U+2028) doesn't end a comment.

## Rules that must always hold
1. No two accepted applications share a key that's declared unique.
2. A rejected application is never visible through any index.
3. A rejected application's reservations are released.
4. A rebuilt partition holds exactly the accepted records that belong there.
5. Nobody is rejected unless an accepted application really has one of their unique keys.
6. An acceptance is never taken back, and no lookup leaves it out.
7. While one index is whole, everybody gets a verdict and every rebuild finishes.
8. Nothing is accepted, rejected or held unless it was handed in.
9. A crashed node starts to rebuild at once, and serves nobody until it has every accepted record that belongs there.
10. A script is either refused whole or has every command played, unless a partition is lost.

## Other rules
- Case numbers and appointment references are unique by default, and household codes aren't, since a household may apply more than once.
- The chain has a third pass: the other nodes hide a record until the case node, which hears the verdict last, tells them to publish it. A node that showed it sooner could crash with the only copy of the verdict, and a rival could then win the key.
- Any number of crashes is survived while one index is whole. Beyond that a run may stop, even if no record was lost, since no node can know that.
- In rule 4, "exactly" means what lookups show, and what's held once the cluster is quiet. Until then a rebuilt node may hold a rejected application's reservation, or hide an accepted record.
- In rule 2, only `find` counts as seeing an application through an index. `show` lists reservations, even one that a late packet has renewed for a rejected application.
- Nodes needn't remember rejections, or queue those who wait for a key. README.md gives the cost of the two kinds of run that this makes slow.
- Applications are numbered from 1 as they're handed in. Two with the same keys are different applications.
- If applications race for a key, any of them may win, and not always the first.
- A rejection names one clash, even if there are several. After a crash, it may be printed before the acceptance that it names, and so may a lookup.
- A key is any word, and is compared exactly. Only a `#` that begins a line makes a comment.
- A bad script prints nothing on standard output. Only its first bad line is named, counting by LF, and a control character comes before any other mistake in that line. A script that isn't UTF-8 is refused as that, with no line.
- A lookup says "not known yet" while its node is rebuilding, or has a cleared copy under that key.
- A `crashed` or `rebuilt` line counts only the node's filed copies as records, and gives any others as "in progress". Those include an accepted application's copy that isn't published yet.
- The office talks to nodes directly, so only packets between nodes are lost or delayed.
- At every 20th tick of the run, the nodes and the office repeat whatever hasn't been answered, however lately it was sent.
- A run stops when a node learns that it can't be rebuilt, which is some ticks after the last crash. The script goes on until then.
- `random` delays a crash until it would leave one index whole. A script's crash happens at once.
- `--loss` is at most 99 and `--repeats` at most 50, so that every run can finish.
