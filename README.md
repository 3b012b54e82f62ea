# Replicas that are indexes

A simulator of a benefits office that files each application three times: by case number, by household code and by appointment reference. Each index is spread over several nodes and is also a full replica. The network loses, repeats and reorders packets, and nodes crash and are rebuilt from the other indexes.

## Running it

    stet build
    tmp/main run examples/morning.txt

Each line begins with the tick at which it happened:

        9  accepted #1 (C1 H1 A1)
       11  accepted #2 (C2 H1 A2)
       27  crashed  household/0, losing 2 records
       27  crashed  appointment/2, losing 1 record
       27  lookup   household H1 via case: #1 (C1 H1 A1), #2 (C2 H1 A2)
       29  accepted #3 (C3 H2 A3)
       43  rejected #4 (C4 H3 A3): appointment reference A3 belongs to #3
       43  rebuilt  household/0 with 2 records
       46  rebuilt  appointment/2 with 1 record
       46  lookup   household H1: #1 (C1 H1 A1), #2 (C2 H1 A2)
       46  lookup   appointment A3: #3 (C3 H2 A3)
       46  lookup   case C3: #3 (C3 H2 A3)
       46  lookup   case C4: nothing
    3 accepted and 1 rejected.
    Every partition holds exactly the accepted records that belong there.

To watch every packet, or to have a busy day made up for you:

    echo 'apply C1 H1 A1' | tmp/main run --trace
    tmp/main random --applications 1000 --withdrawals 100 --crashes 20 --loss 30 --seed 7

`--nodes N` sets the number of nodes in each index, from 1 to 1,000,000. Case numbers and appointment references are unique, unless you name other indexes with `--unique`. `--no-ticks` leaves out the ticks, so that you can compare runs with different seeds or losses. `--help` has the rest.

| A script's line | What it does |
|-|-|
| `apply C1 H1 A1` | Hands in an application, and doesn't wait for its verdict |
| `withdraw #1` | Asks to withdraw an earlier application, and doesn't wait |
| `crash household/0` | Wipes a node, which then starts to rebuild |
| `find household H1` | Looks a key up in `case`, `household` or `appointment` |
| `wait 10` | Lets some ticks pass |
| `settle` | Waits until everything is decided, withdrawn and rebuilt, as the end of a script does too |
| `show` | Prints what every node holds |
| `# …` | Is a comment |

A withdrawal comes after its application's verdict. It prints `withdrew #1 (C1 H1 A1)` when it's done, or an `ignored` line if the application was rejected or the request is a second one. An application that's handed in after the `withdraw` line waits for the keys, so this moves an appointment:

    printf 'apply C1 H1 A1\nwithdraw #1\napply C1 H1 A2\n' | tmp/main run

An application that was handed in before the `withdraw` line may still be rejected because of the one that's leaving. If the `withdrew` line has been printed by then, even in the same tick, the rejection says so:

    rejected #2 (C2 H2 A1): appointment reference A1 belonged to #1, which has been withdrawn

The rejection stands, but applying again may then succeed, unless the key has a new holder or another key clashes.

While the node that a `find` goes to is rebuilding, another index answers at once, and the line names it after `via`. The other two are tried in the order case, household, appointment. An index is passed over if any of its nodes is rebuilding, or if it has an application with that key that may or may not be accepted yet. If neither can answer, the line says "not known yet, ask again".

Such a lookup reads every node and every record of the index that answers, and perhaps of the one before it. So each takes about 20 ms for a million records, and a tenth of a second with `--nodes 1000000`. A lookup whose own node is serving reads only what that node has under the key.

A tab and each of these count as an ordinary space: U+00A0, U+1680, U+2000 to U+200A, U+2028, U+2029, U+202F, U+205F and U+3000. They separate words, may indent a comment, and never end a line. Any other invisible character, such as a zero-width space (U+200B), stays a part of its word. So two keys that look alike can still differ, and both be accepted.

A script is refused if it has a control character (U+0000 to U+001F, or U+007F to U+009F), even in a comment or a blank line. The exceptions are a tab, an LF, and a CR just before an LF.

The program exits with 1 if crashes overlap in all three indexes so that a partition can't be rebuilt, with 2 for a bad option or script, and with 102 if memory runs out. An exit with 1 needn't mean that a record was lost, only that the nodes can't rule it out.

## Sizing a run

Add up the rows that apply. They were measured with short keys and the default `--loss`, and are mostly right to within a factor of two. A busy machine can take two or three times as long.

A crashed node asks each of its *neighbors* for its copies. A case or appointment node has `--nodes` of them, and a household node has twice as many. So a crash in `random` has a third more than `--nodes`, on average.

| For each | Time | Memory |
|-|-|-|
| million `--nodes`, however long they're idle | 1 s | 1.4 GB |
| million applications in `random` | 10 s | 1.3 GB |
| million applications that a script hands in at once | 20 s | 2.1 GB |
| million withdrawals | 20 s | 0.6 GB in `random`, and 1.6 GB at once |
| million neighbors, added up over all crashes | 2 s | 0.1 GB, kept for good. Crashing the same node again adds none |
| million neighbors of the crashes that overlap, as about ten do in `random` | | 0.2 GB more |
| crash, for each million records held by then | 0.2 s, or 1 s with `--nodes 1` | |

`--repeats 50 --loss 0` makes a script's applications take three times as long, and half as much memory again.

Two kinds of run are slow, because nodes neither remember rejections nor queue those who wait for a key. **They multiply,** as the last column below shows.
- A rejection by the appointment node has to get through three hops in a row, which is slow at a high `--loss`. In `random`, about one application in fifteen is rejected there.
- Applications that share a unique case number or household code, and are each rejected further down, *queue* for that key and get it one reminder at a time. Twice as many take four times as long, and a household's queue takes up to twice as long as a case number's.

| `--loss` | Applications and neighbors take | 1,000 rejections for an appointment add | A queue of 1,000 adds |
|-|-|-|-|
| 10 | the times above | next to nothing | 0.1 s |
| 50 | 1.5 times as long | next to nothing | 0.6 s |
| 70 | 3 times | next to nothing | 2.6 s |
| 90 | 15 to 40 times | 0.6 s | 65 s |
| 99 | 400 times | 8 minutes | 20 hours, going by a queue of 50, which takes 3 minutes |

| For example | By these rules | Measured |
|-|-|-|
| `random --nodes 1000000 --crashes 20` | 1.4 + 2.7 + 2.7 = 6.8 GB | 7.3 GB |
| 2,000 household nodes crash in turn, with `--nodes 10000` | 40 million neighbors, so 4 GB | 3.4 GB |
| `random --applications 300000 --nodes 100 --crashes 2000` | 3 + 2,000 × 0.15 × 0.2 = 63 s, as half the records are held on average | 57 s |
| 16,000 from one unique household, for a taken appointment | 16 × 16 × 0.1 = 26 s, or up to twice that | 34 s |
| `random --applications 0 --crashes 3 --nodes 100000 --loss 90` | 0.4 × 2 × 15 = 12 s | 10 s |

## How it works

                 case node      household node      appointment node
    reserve      reserved   ->    reserved     ->     cleared
    clear        FILED      <-    cleared      <-
    publish                 ->    FILED        ->     FILED

    withdraw     leaving    ->    leaving      ->     a note
    confirm      a note     <-    a note       <-

An application is accepted when its case node files it, and only filed copies are visible. If a unique key belongs to an accepted application, a rejection travels back and releases the reservations. If the key is only reserved, the newcomer waits.

An application is withdrawn when its case node has only a note of it. Notes are kept for good, and are rebuilt like copies, so no late packet can bring it back.

Each key has a series of *terms*, and the nodes give a unique key to just one application in each term. When the office announces a withdrawal, it begins the next term of each of that application's unique keys. It marks each application with the present terms as it sends it to the nodes, after holding it back for any earlier withdrawal that will free one of its keys. So a late packet of a rejected application still asks for the old term, and meets the note.

A crashed node at once asks all the nodes of the neighboring indexes for its copies. From then on they ignore whatever it sent before the crash.

src/node.stet and src/rebuild.stet have a node's rules, src/cluster.stet joins the nodes, and src/simulator.stet adds time and the faults of src/network.stet. src/office.stet is the office, with src/ledger.stet for the terms and src/lobby.stet for those who wait.

## What's proved

These hold for any number of nodes, any choice of unique keys, and any series of crashes and of lost, repeated or reordered packets. They use these words:
- An index is *whole* while none of its nodes is rebuilding or lost.
- A cluster is *quiet* when every index is whole and no packet, application or withdrawal is in progress.
- An application that's withdrawn still counts as *accepted*. A *record* is one that's accepted and not withdrawn.
- The office's *list* has the acceptances, rejections and withdrawals that it has heard of.

**What never goes wrong** (src/guarantees.stet and src/cluster.stet, with the argument in src/safety.stet)
- No two accepted applications share a unique key in the same term. A term ends only when its holder's withdrawal is in the office's list.
- A rejected application is never accepted, and no lookup ever shows it, even if the one that it clashed with is withdrawn.
- A withdrawn application never comes back. No lookup shows it, and each of its nodes that's serving has only a note of it.
- All that a node can have of a rejected application is a reservation, which `show` may list for a while after the verdict.
- A quiet cluster has no reservations, so only accepted applications have keys there, and every lookup answers.
- Nobody is rejected unless an accepted application has one of their unique keys in the same term.
- Nothing is accepted, rejected or held unless it was handed in, and nothing is withdrawn unless it was accepted and the office asked.
- Only a withdrawal takes an acceptance back. A lookup that answers gives exactly the records with that key, except that it may leave out one that's being withdrawn. That holds whichever index answers.
- A lookup whose own node is serving gets that node's answer, with no `via`. If the node has a cleared copy with that key, the answer is "not known yet", even while every index is whole.
- A lookup whose own node is rebuilding is answered by the first index that's whole and has no cleared copy with that key. It says "not known yet" only if there's no such index. The case index can always answer while it's whole.
- From the moment that a rebuild ends, the partition holds every record that belongs there, and has filed no other. A record that's being withdrawn may be `leaving`, or a note already. For a while, some records may be only cleared, and the partition may also have hidden copies of undecided or rejected applications.
- In a quiet cluster, each partition has exactly its records, all filed, and its notes.
- No partition is given up while an index is whole, and only its own crash stops a node from serving.

**What gets done** (src/progress.stet and src/node_duties.stet)

A serving node's timer sends a reminder for each reserved, cleared or leaving copy that it has, and the list of timers to fire leaves out no node with a reminder to send. The rest is proved of one short stretch in which nothing else happens: no packet that it needs is lost, and no node crashes. It may follow any earlier faults. The first two points below need the application's three nodes to be serving, with no other application in progress there that wants one of its unique keys. A quiet cluster is like that.
- A new application has its verdict after at most four deliveries. It's accepted unless an accepted application has one of its unique keys in the same term, and if it's rejected, it leaves no reservation.
- One reminder and at most four deliveries release all that a rejected application still holds.
- While an index is whole, one request to each neighbor rebuilds a household node. Once the household index is whole, the same rebuilds any other node.

**The simulator** (src/simulator.stet, src/office.stet, src/office_guarantees.stet and src/workload.stet)
- A unique key has one holder at a time. Its next holder isn't accepted, and so can't be shown or announced, until the last one's withdrawal is in the office's list.
- Once a withdrawal is in that list, its keys are free: an application that's marked with the present terms is never rejected because of the withdrawn one. Holding a newcomer back until then, and marking it, are only tested.
- The office asks the nodes to withdraw only what it was asked to.
- Every acceptance and withdrawal in the office's list is real, and every rejection names an accepted application that has the same unique key.
- As the office hears a rejection, it reports the holder as withdrawn exactly when that withdrawal is in its list. The words, and that the list keeps step with the printed `withdrew` lines, are only tested.
- When a run has settled, everybody has a verdict, and the partitions hold exactly the applications that the list says were accepted, with only a note of those that it says were withdrawn.
- At the tick of its crash, a node sends a request to every node that it needs an answer from.
- A run doesn't stop for a lost partition while an index is whole, and `random` never stops for one, however many crashes it makes up.

**Where the proofs stop.** They assume that packets aren't forged or damaged, and that whatever replaces a crashed node remembers how often each node has crashed. They cover the calls that return, so they don't rule out a panic, running out of memory or a run that never settles.

They also treat an application as a new one if it's sent again with other terms. So a rejection or a withdrawal is final only if the office never does that, which is only tested.

## What's only tested

- That a whole run finishes: with applications racing and packets still being lost, everybody gets a verdict, every reservation of a rejected application is released, and every withdrawal and every rebuild ends, as long as one index is whole.
- That nobody's verdict or withdrawal is announced twice, and that each request to withdraw gets its one line.
- That an application waits for just the earlier withdrawals that share a unique key with it, and is then marked with the present terms, so that it's never rejected because of one of them.
- That an application keeps those terms at every retry.
- That a lookup lists no application twice, that one whose node is serving spends no time on other indexes, and that a run's other lines are the same without its lookups. The compiler does check that `find` can't change the simulator.
- That the simulator fires the timers every 20 ticks, and spends no time on idle nodes, and that a made-up day of crashes takes about as long as the script that prints the same lines.
- Reading options and scripts (with every kind of space), the simulator's clock, the rates of lost and repeated packets, the variety of a made-up day, and how evenly keys are spread.
- All that's printed, and the exit codes. Generated scripts are judged against the spec's rules by their output alone.

## What's checked at run time

Each run that finishes also checks the partitions against the office's list of verdicts, leaving out what was withdrawn. It panics if they differ, a reservation is left, a unique key had two holders at once or a rejection has no grounds.
