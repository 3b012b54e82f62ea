# Reviews

## 2027-01-08, at 8d7aaee

One bug, which is about speed. No wrong verdict, wrong lookup, lost record or panic was found.

### What was tried
- About 41,000 generated scripts, judged by their output alone. They had few keys, 1 to 5 nodes, every choice of unique keys, loss up to 80, withdrawals, and crashes in two indexes or all three. Each lookup was compared with a `show` just before it, and over 600,000 were answered `via` another index. Each script was played again without its lookups, and its other lines were the same.
- Odd scripts: a byte order mark, stray CRs, control and invisible characters, bad UTF-8, keys that look like comments or formats, the longest waits, and the program's own output.
- Bad options, a missing file, a folder, closed input and a full disk.
- README.md's costs for a million applications, a million nodes, `via` lookups and `--loss 99`. They hold, or are better.
- Made-up days with crashes on large, lossy clusters, against scripts that print the same lines.

### Bugs

**1. `random` takes minutes on a large, lossy cluster when it has to delay a crash.**

    tmp/main random --applications 0 --crashes 3 --nodes 100000 --loss 90 --seed 7

*Right:* about 8 seconds. That's how long this script takes, and it prints the same bytes. README.md says that idle nodes don't slow a run down, and this is neither of its two slow kinds of run.

    printf 'crash household/71955\ncrash case/62247\nwait 24462\ncrash appointment/95021\n' |
      tmp/main run --nodes 100000 --loss 90 --seed 7

*Seen:* 100 seconds. Other sizes, with the rest of the command the same and four runs at once:

| Options | `random` | The same run as a script |
|-|-|-|
| `--nodes 1000 --loss 99` | 34 s | 3 s |
| `--nodes 1000000 --loss 70` | 314 s | 25 s |
| `--nodes 10000 --loss 99` | stopped after 550 s | not known |

With `--seed 1`, where no crash is delayed, `random` is as fast as its script, and that last size takes 29 s.

### For the owner to decide
Each of these was seen, and each keeps the rules as they're written.

1. **Moving an appointment can leave the claimant with none.** README.md offers `withdraw` and then `apply` as the way to move one, but the old one is given up even if the new one is refused. A later application can also take the new one while the move waits. Here #1 is withdrawn, #3 gets A2 and #2 is rejected. Should README.md warn of that?

       printf 'apply C1 H1 A1\nsettle\nwithdraw #1\napply C1 H1 A2\nwait 1\napply C3 H3 A2\n' | tmp/main run --loss 0

2. **Two people can seem to hold one appointment.** `apply C H A` with a no-break space (U+00A0) at its end, and then `apply D H A`, are both accepted. NOTES.md allows invisible characters in a key. But this one comes with pasted text and looks like a space, and a line with nothing else counts as blank.
3. **A run can stop though no record was lost.** `apply C1 H1 A1`, `settle` and a crash of node 0 in each index exits with 1, and says that "all three indexes lost their copies". Two of those nodes held nothing, so #1 still has two copies. NOTES.md allows the stop, but the message reads as lost data.
4. **README.md leaves out two costs.**
   - Crashes are slow when there are many records. `random --applications 300000 --nodes 100` took 4 s with `--crashes 0`, and 66 s with `--crashes 2000`.
   - The slow queue for a shared case number also forms for a household code, if that's unique. After `apply C0 H0 A` and `settle`, 16,000 lines of `apply C<n> H A` took 49 s with `--unique household --unique appointment`.
5. **Two rules that README.md called proved are proved only in part.** The program keeps both. In a scratch copy, each of these slips left all the claims of src/simulator.stet proved. Are they worth a claim each?
   - The office sends every application in the first term. Then `withdraw #1` and `apply C1 H1 A2` rejects #2 because of the withdrawn #1.
   - The office gives an application the present terms again at each retry. Then a run prints `rejected #2` and later `accepted #2`, and passes its final check.

## 2027-01-08, a second review, at 1b2383f

No new bug was found. The code is as it was, so the bug and the questions above are still open.

### What was tried
- 20,000 `random` days, judged by their output alone. They had 1 to 50 nodes, every choice of unique keys, loss up to 95, repeats up to 50, and any share of withdrawals.
- 40,000 scripts with two or three keys of each kind, half of them with a `show` at every tick that they waited. The listings were checked against the verdicts, withdrawals and crashes. About 6,000 stopped for a lost partition, each after crashes had overlapped in all three indexes. In 8,000, `--trace` and `--no-ticks` were checked to change nothing else.
- Options that are repeated, or on both sides of the command. A script reached through a link, a loop of links, a pipe or a name that isn't UTF-8, and one with the output appended to it. Keys of 20 MB, Unicode spaces, and oddly written numbers.
- 100,000 applications that share a key, in each index, unique or not, and some with withdrawals. Crashes amid 300,000 withdrawals in one household. A million crashes, and `--loss 99` with withdrawals.
- Signals, which end a run at once, and running out of memory, which exits with 102.

### For the owner to decide
Each of these was seen, and each keeps the rules as they're written.

1. **Crashes keep memory for the rest of a run, even with no records.** README.md gives 2.4 GB for `--nodes 1000000`, and a cost only for crashes in one tick. But `random --nodes 1000000` needs 7.3 GB with `--crashes 20`, and 9.5 GB with `--crashes 40`. This restarts a fifth of one empty index, a node at a time, and needs 3.4 GB. Half as many nodes need 1.7 GB, and crashing one node as often needs 0.03 GB. Should README.md say so, or should it cost less?

       seq 0 1999 | sed 's|.*|crash household/&\nsettle|' | tmp/main run --nodes 10000

2. **A claimant can be refused an appointment that's free, in words that say it's taken.** This prints `withdrew #1`, then `rejected #2 (C2 H2 A1): appointment reference A1 belongs to #1`, and the lookup finds nothing. That order came with 116 of 200 seeds. NOTES.md allows it, but nothing tells the clerk that applying again would work. Should the line say that the holder has withdrawn?

       printf 'apply C1 H1 A1\nsettle\napply C2 H2 A1\nwithdraw #1\nsettle\nfind appointment A1\n' | tmp/main run

3. **README.md's two slow kinds of run multiply, so a small script can take minutes.** This one takes 65 s, where it takes 0.1 s at the default loss, and 0.7 s with different case numbers. With `seq 50` and `--loss 99` it takes 3 minutes, though README.md gives one minute for a thousand applications.

       (printf 'apply C0 H0 A\nsettle\n'; seq 1000 | sed 's/.*/apply C H& A/') | tmp/main run --loss 90

4. **README.md's 1.3 GB for a million applications holds for `random`, but not for a script that hands them in at once.** `seq 1000000 | sed 's/.*/apply C& H& A&/' | tmp/main run` needs 2.1 GB. With `--repeats 50 --loss 0` it needs 3.3 GB and about 70 s.
