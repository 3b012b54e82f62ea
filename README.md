# Replicas that are indexes

This program simulates a benefits office that files each application three times: by case number, by household code and by appointment reference. Each of those indexes is spread over several nodes, and is also a full replica. You can use it to watch the nodes keep keys unique, and rebuild each other after crashes, on a network that loses, repeats and reorders packets.

## Running it

Build the program, and give it a script:

    stet build
    tmp/main run <<END
    apply C1 H1 A1
    settle
    apply C2 H2 A1
    settle
    crash case/2
    find case C1
    END

Each event is printed with the tick at which it happened:

       14  accepted #1 (C1 H1 A1)
       28  rejected #2 (C2 H2 A1): appointment reference A1 belongs to #1
       28  crashed  case/2, losing 1 record
       28  lookup   case C1 via household: #1 (C1 H1 A1)
       42  rebuilt  case/2 with 1 record
    1 accepted and 1 rejected.
    Every partition holds exactly the accepted records that belong there.

| A script's line | What it does |
|-|-|
| `apply C1 H1 A1` | Hands in an application, and doesn't wait for its verdict |
| `withdraw #1` | Asks to withdraw an earlier application, and doesn't wait |
| `crash household/0` | Wipes a node, which then starts to rebuild |
| `find household H1` | Looks a key up in `case`, `household` or `appointment` |
| `wait 10` | Lets some ticks pass |
| `settle` | Waits until everything is decided, withdrawn and rebuilt, as the end of a script does |
| `show` | Prints what every node holds |
| `# …` | Is a comment |

`tmp/main run examples/morning.txt` plays a longer script, and `tmp/main random --applications 1000 --crashes 20` makes up a day. Case numbers and appointment references are unique, unless you name other indexes with `--unique`. `--nodes` sets the number of nodes in each index, from 1 to 1,000,000, and `--help` lists the other options.

To move an appointment, `withdraw` the application and then `apply` again. **The old appointment is given up even if the new one is refused.**

Every kind of Unicode space separates words. Any other invisible character, such as a zero-width space (U+200B), stays a part of its word. So two keys that look alike can still differ, and both be accepted.

The program exits with 1 if crashes overlap in all three indexes so that a partition can't be rebuilt, with 2 for a bad option or script, and with 102 if memory runs out.

## How it works

                 case node      household node      appointment node
    reserve      reserved   ->    reserved     ->     cleared
    clear        FILED      <-    cleared      <-
    publish                 ->    FILED        ->     FILED

    withdraw     leaving    ->    leaving      ->     a note
    confirm      a note     <-    a note       <-

An application is accepted when its case node files it, and lookups show only filed copies. If a unique key belongs to an accepted application, a rejection travels back and releases the reservations. If the key is only reserved, the newcomer waits.

A withdrawal leaves a note for good, so no late packet can bring the application back. It also begins a new *term* of each of its unique keys. The office marks each application with the present terms, and the nodes give a key to just one application in each term.

A crashed node asks its *neighbors*, which are all the nodes of the indexes beside its own, for its copies. Meanwhile another index answers its lookups, if one can be sure. An index is *whole* while all of its nodes are serving.

src/node.stet and src/rebuild.stet have a node's rules, and src/cluster.stet joins the nodes. src/office.stet is the office, src/network.stet makes the faults and src/simulator.stet keeps the clock. NOTES.md has the finer rules.

## What's proved

These hold for any number of nodes, any choice of unique keys, and any series of crashes and of lost, repeated or reordered packets. The first three are the rules of SPEC.md.

1. **No two accepted applications share a unique key.** A key gets its next holder only after the office has heard that the last one is withdrawn.
2. **A rejected application is never visible through any index, and its reservations are released.** It's never accepted later, and it holds nothing once all the work in progress has ended. That a run gets that far is only tested.
3. **A rebuilt partition holds exactly the accepted records that belong there,** apart from those that are withdrawn. It has them all from the moment that it serves, and has filed no others. Until the work in progress ends, it may also have hidden copies, and some of its records may be hidden.
4. Nobody is rejected unless an accepted application has one of their unique keys in the same term. Nothing is accepted unless it was handed in, or withdrawn unless that was asked for.
5. Only a withdrawal takes an acceptance back, and a withdrawn application never returns.
6. A lookup that answers gives exactly the accepted applications with that key that aren't withdrawn, though it may leave out one that's being withdrawn. That holds whichever index answers.
7. No partition is given up while an index is whole, and `random` always leaves one whole.
8. All that the office lists as accepted, rejected or withdrawn is so. When a run has settled, everybody has a verdict, and the partitions match that list.
9. Work gets done in a short stretch when nothing else happens, whatever faults came before. If its nodes are serving and have no rival in progress, a new application is decided in four deliveries, and one reminder releases a rejected one's reservations. While an index is whole, one request to each neighbor rebuilds a household node. Once the household index is whole, the same rebuilds any other node.

The claims are in src/guarantees.stet, src/cluster.stet, src/office_guarantees.stet, src/simulator.stet, src/workload.stet and src/progress.stet. src/safety.stet gives the argument.

**Where the proofs stop.** They assume that packets aren't forged or damaged, and that whatever replaces a crashed node remembers how often each node has crashed. They cover the calls that return, so they don't rule out a panic, running out of memory or a run that never settles. They also treat an application as a new one if it's sent again with other terms. So a rejection or a withdrawal is final only if the office never does that, which is only tested.

## What's only tested

- A whole run finishes while one index is whole, though applications race and packets are still being lost.
- Each verdict is announced once, and each request to withdraw gets one line.
- An application waits for just the earlier withdrawals that share a unique key with it, and is never rejected because of one of them.
- A lookup lists nothing twice, and changes no other line of a run.
- Scripts and options are read correctly, and the printed words and exit codes are right.
- The timers, the rates of faults and the made-up days are as described, keys are spread evenly, and idle nodes cost no time.

Each run that finishes also checks its partitions against the office's list, and panics if they differ.

## Sizing a run

Add up the rows that apply. They were measured by hand with short keys and the default `--loss`, and are mostly right to within a factor of two. A busy machine can take two or three times as long.

A case or appointment node has `--nodes` neighbors, and a household node has twice as many. So a crash in `random` has a third more than `--nodes`, on average.

| For each | Time | Memory |
|-|-|-|
| million `--nodes`, however long they're idle | 1 s | 1.4 GB |
| million applications in `random` | 10 s | 1.3 GB |
| million applications that a script hands in at once | 20 s | 2.1 GB |
| million withdrawals | 20 s | 0.6 GB in `random`, and 1.6 GB at once |
| million neighbors, added up over all crashes | 2 s | 0.1 GB, kept for good. Crashing the same node again adds none |
| million neighbors of the crashes that overlap, as about ten do in `random` | | 0.2 GB more |
| crash, for each million records held by then | 0.2 s, or 1 s with `--nodes 1` | |
| lookup that another index answers | 20 ms for a million records, and 0.1 s for a million `--nodes` | |

`--repeats 50 --loss 0` makes a script's applications take three times as long, and half as much memory again.

Two kinds of run are slow, because nodes neither remember rejections nor keep a list of those who wait for a key. **They multiply,** as the last column below shows.
- A rejection for an appointment has to get through three hops in a row, which is slow at a high `--loss`. In `random`, about one application in fifteen gets one.
- Applications that share a unique case number or household code, and are each rejected further down, *queue* for that key. Twice as many take four times as long, and a household's queue takes up to twice as long as a case number's.

| `--loss` | Applications and neighbors take | 1,000 rejections for an appointment add | A queue of 1,000 adds |
|-|-|-|-|
| 10 | the times above | next to nothing | 0.1 s |
| 50 | 1.5 times as long | next to nothing | 0.6 s |
| 70 | 3 times | next to nothing | 2.6 s |
| 90 | 15 to 40 times | 0.6 s | 65 s |
| 99 | 400 times | 8 minutes | 20 hours, going by a queue of 50 |
