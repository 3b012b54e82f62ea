# Notes

## Rules that must always hold
1. A key that's declared unique has one holder at a time. Its next holder is never shown or announced as accepted before the last one's `withdrew` line.
2. A rejection is final, even if the application that it clashed with is withdrawn. A rejected application is never accepted, no `find` shows it, and its reservations are released. Until then `show` lists them, even one that a late packet has renewed.
3. A crashed node starts to rebuild at once, and serves nobody until it has every accepted record that belongs there. From then on its lookups show no others, and once the cluster is quiet it holds exactly those, apart from any that are withdrawn. Before that it may have a rejected application's reservation, or hide an accepted record.
4. Nobody is rejected unless an accepted application really had one of their unique keys, and no `withdraw` line for it came before they were handed in.
5. An acceptance stands, and no lookup leaves it out, until its withdrawal is asked for.
6. A withdrawn application never comes back, whatever crashes or late packets follow. Once its `withdrew` line is printed, no rejection says that a key belongs to it.
7. While one index is whole, everybody gets a verdict, and every withdrawal and every rebuild finishes, however many crashes there are.
8. Nothing is accepted, rejected or held unless it was handed in.
9. A script is either refused whole or has every command played, unless a partition is lost.
10. A lookup whose own node is serving is answered by that node alone, which reads only what it has under the key.
11. Looking a key up changes nothing. It sends no packet and takes no time, so every other line of a run is the same without it.
12. Changing one kind of space for another in a script changes nothing.

## Other rules

### Scripts
- A key is any word, and is compared exactly. Only a `#` that begins a line makes a comment.
- A tab and each of these count as an ordinary space: U+00A0, U+1680, U+2000 to U+200A, U+2028, U+2029, U+202F, U+205F and U+3000. They may indent a comment, and never end a line.
- A line with nothing but spaces and zero-width characters (U+200B to U+200D, U+2060 and U+FEFF) is blank.
- Applications are numbered from 1 as they're handed in, and two with the same keys are different applications. `withdraw` takes that number just as the output writes it, so `3`, `#03` and `#+3` are bad lines.
- A script is refused if it has a control character (U+0000 to U+001F, or U+007F to U+009F), even in a comment or a blank line. The exceptions are a tab, an LF, and a CR just before an LF.
- A bad script prints nothing on standard output. Only its first bad line is named, counting by LF, and a control character comes before any other mistake in that line. A script that isn't UTF-8 is refused as that, with no line.

### Verdicts and withdrawals
- If applications race for a key, any of them may win, and not always the first.
- A rejection names one clash, even if there are several. After a crash, it may be printed before the acceptance that it names, and so may a lookup.
- A request to withdraw an application that has no verdict stays at the office until it has one. It then prints `withdrew` when it's done, or `ignored` if the application was rejected. Only the first request for an application counts, even if that one is ignored, and a later one prints `ignored` at once.
- An application that's handed in after a `withdraw` line, and shares a unique key with the one being withdrawn, waits at the office until that request is done or ignored. No node lists it meanwhile.
- An application that went to the nodes before a holder's `withdrew` line never gets that holder's unique key after it. It's rejected. If that comes after the line, even in the same tick, the rejection says that the key "belonged to #1, which has been withdrawn", and applying again may succeed.

### Lookups
- A node that's serving says "not known yet" if it has a cleared copy under the key. While the key's node is rebuilding, the first other index that can be sure answers at once, in the order case, household, appointment, and the line names it after `via`. That index has to be whole, even for a unique key whose holder is on one of its serving nodes, and have no cleared copy with the key. If there's none, the lookup says "not known yet", with no `via`.
- A lookup leaves out a copy that's `leaving` in the index that answers. Until the `withdrew` line, another index may still show it, and a crash can make it visible again.

### Crashes and the network
- A run stops when a node learns that it can't be rebuilt, which is some ticks after the last crash. The script goes on until then. A stop needn't mean that a record was lost, only that the nodes can't rule it out.
- A `crashed` or `rebuilt` line counts only the node's filed copies as records, and gives any others as "in progress". Those include an accepted application's copy that isn't published yet, and one that's `leaving`.
- `show`, `crashed` and `rebuilt` leave out the notes of withdrawn applications. A traced answer gives the size of its packet, so its "records" include both notes and copies in progress.
- `--no-ticks` drops the indent of a traced packet's line too.
- The office talks to nodes directly, so only packets between nodes are lost or delayed.
- At every 20th tick of the run, the nodes and the office repeat whatever hasn't been answered, however lately it was sent.
- `--loss` is at most 99 and `--repeats` at most 50, so that every run can finish.

### Made-up days
- `random` delays a crash until it would leave one index whole. A script's crash happens at once.
- `random` asks for every other withdrawal as it hands the application in. It asks for the rest later in the day, once they have their verdicts and are 100 ticks old, and pauses for that if it has to. It may pick one that's rejected.
