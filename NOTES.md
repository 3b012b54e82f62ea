# Notes

## Open questions
None.

## Rules that must always hold
1. A key that's declared unique has one holder at a time. Its next holder is never shown or announced as accepted before the last one's `withdrew` line.
2. A rejection is final. A rejected application is never accepted or visible through any index, even if the one that it clashed with is withdrawn.
3. A rejected application's reservations are released, even then.
4. A rebuilt partition holds exactly the accepted records that belong there, apart from those that are withdrawn.
5. Nobody is rejected unless an accepted application really had one of their unique keys, and no `withdraw` line for it came before they were handed in.
6. An acceptance stands, and no lookup leaves it out, until its withdrawal is asked for.
7. While one index is whole, everybody gets a verdict, and every withdrawal and every rebuild finishes.
8. Nothing is accepted, rejected or held unless it was handed in.
9. A crashed node starts to rebuild at once, and serves nobody until it has every accepted record that belongs there.
10. A script is either refused whole or has every command played, unless a partition is lost.
11. A withdrawn application never comes back, whatever crashes or late packets follow.
12. A lookup whose own node is serving is answered by that node alone, and is no slower for there being other indexes to try.
13. Looking a key up changes nothing. It sends no packet and takes no time, so every other line of a run is the same without it.
14. Changing one kind of space for another in a script changes nothing.
15. Once an application's `withdrew` line is printed, no rejection says that a key belongs to it.

## Other rules
- Case numbers and appointment references are unique by default, and household codes aren't, since a household may apply more than once.
- The chain has a third pass: the other nodes hide a record until the case node, which hears the verdict last, tells them to publish it. A node that showed it sooner could crash with the only copy of the verdict, and a rival could then win the key.
- Any number of crashes is survived while one index is whole. Beyond that a run may stop, even if no record was lost, since no node can know that.
- In rule 4, "exactly" means what lookups show, and what's held once the cluster is quiet. Until then a rebuilt node may hold a rejected application's reservation, or hide an accepted record.
- In rule 2, only `find` counts as seeing an application through an index. `show` lists reservations, even one that a late packet has renewed for a rejected application.
- Nodes needn't remember rejections, or queue those who wait for a key. README.md gives the cost of the two kinds of run that this makes slow.
- Applications are numbered from 1 as they're handed in. Two with the same keys are different applications.
- If applications race for a key, any of them may win, and not always the first.
- A rejection names one clash, even if there are several. After a crash, it may be printed before the acceptance that it names, and so may a lookup.
- A key is any word, and is compared exactly. Only a `#` that begins a line makes a comment.
- A line with nothing but spaces and zero-width characters (U+200B to U+200D, U+2060 and U+FEFF) is blank.
- `withdraw` takes the number of an earlier `apply` just as the output writes it, so `3`, `#03` and `#+3` are bad lines.
- A bad script prints nothing on standard output. Only its first bad line is named, counting by LF, and a control character comes before any other mistake in that line. A script that isn't UTF-8 is refused as that, with no line.
- A request to withdraw an application that has no verdict stays at the office until it has one. Only the first request for an application counts, even if that one is ignored.
- An application that's handed in after a `withdraw` line, and shares a unique key with the one being withdrawn, waits at the office until that request is done or ignored. No node lists it meanwhile.
- A move, which is a `withdraw` and then an `apply`, gives up the old appointment even if the new one is refused.
- An application that went to the nodes before a holder's `withdrew` line never gets that holder's unique key after it. It's rejected, perhaps after that line.
- A lookup says "not known yet" if its node is serving and has a cleared copy under that key. No other index is tried then.
- While its node is rebuilding, a lookup is answered by the first other index, in the order case, household, appointment, that's whole and has no cleared copy with that key. If there's none, it says "not known yet", with no `via`.
- An index with a node that's rebuilding never answers for another, even for a unique key whose holder is on one of its serving nodes.
- A lookup leaves out a copy that's `leaving` in the index that answers. Until the `withdrew` line, another index may still show it, and a crash can make it visible again.
- A `crashed` or `rebuilt` line counts only the node's filed copies as records, and gives any others as "in progress". Those include an accepted application's copy that isn't published yet, and one that's `leaving`.
- Nodes keep a note of each withdrawn application for good. `show`, `crashed` and `rebuilt` leave the notes out.
- A traced answer gives the size of its packet, so its "records" include copies in progress and notes.
- `--no-ticks` drops the indent of a traced packet's line too.
- The office talks to nodes directly, so only packets between nodes are lost or delayed.
- At every 20th tick of the run, the nodes and the office repeat whatever hasn't been answered, however lately it was sent.
- A run stops when a node learns that it can't be rebuilt, which is some ticks after the last crash. The script goes on until then.
- `random` delays a crash until it would leave one index whole. A script's crash happens at once.
- `random` asks for every other withdrawal as it hands the application in. It asks for the rest later in the day, once they have their verdicts and are 100 ticks old, and pauses for that if it has to. It may pick one that's rejected.
- `--loss` is at most 99 and `--repeats` at most 50, so that every run can finish.
