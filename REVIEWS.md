# Reviews

## 2027-01-08, at 8d7aaee

One bug, which is about speed. No wrong verdict, wrong lookup, lost record or panic was found.

### What was tried
- About 41,000 generated scripts, judged by their output alone. They had few keys, 1 to 5 nodes, every choice of unique keys, loss up to 80, withdrawals, and crashes in two indexes or all three. Each lookup was compared with a `show` just before it, and over 600,000 were answered `via` another index. Each script was played again without its lookups, and its other lines were the same.
- Odd scripts: a byte order mark, stray CRs, control and invisible characters, bad UTF-8, keys that look like comments or formats, the longest waits, and the program's own output.
- Bad options, a missing file, a folder, closed input and a full disk.
- README.md's costs for a million applications, a million nodes, `via` lookups and `--loss 99`. They hold, or are better.
- Made-up days with crashes on large, lossy clusters, against scripts that print the same lines.

### Bugs

**1. `random` takes minutes on a large, lossy cluster when it has to delay a crash.**

    tmp/main random --applications 0 --crashes 3 --nodes 100000 --loss 90 --seed 7

*Right:* about 8 seconds. That's how long this script takes, and it prints the same bytes. README.md says that idle nodes don't slow a run down, and this is neither of its two slow kinds of run.

    printf 'crash household/71955\ncrash case/62247\nwait 24462\ncrash appointment/95021\n' |
      tmp/main run --nodes 100000 --loss 90 --seed 7

*Seen:* 100 seconds. Other sizes, with the rest of the command the same and four runs at once:

| Options | `random` | The same run as a script |
|-|-|-|
| `--nodes 1000 --loss 99` | 34 s | 3 s |
| `--nodes 1000000 --loss 70` | 314 s | 25 s |
| `--nodes 10000 --loss 99` | stopped after 550 s | not known |

With `--seed 1`, where no crash is delayed, `random` is as fast as its script, and that last size takes 29 s.

### For the owner to decide
Each of these was seen, and each keeps the rules as they're written.

1. **Moving an appointment can leave the claimant with none.** README.md offers `withdraw` and then `apply` as the way to move one, but the old one is given up even if the new one is refused. A later application can also take the new one while the move waits. Here #1 is withdrawn, #3 gets A2 and #2 is rejected. Should README.md warn of that?

       printf 'apply C1 H1 A1\nsettle\nwithdraw #1\napply C1 H1 A2\nwait 1\napply C3 H3 A2\n' | tmp/main run --loss 0

2. **Two people can seem to hold one appointment.** `apply C H A` with a no-break space (U+00A0) at its end, and then `apply D H A`, are both accepted. NOTES.md allows invisible characters in a key. But this one comes with pasted text and looks like a space, and a line with nothing else counts as blank.
3. **A run can stop though no record was lost.** `apply C1 H1 A1`, `settle` and a crash of node 0 in each index exits with 1, and says that "all three indexes lost their copies". Two of those nodes held nothing, so #1 still has two copies. NOTES.md allows the stop, but the message reads as lost data.
4. **README.md leaves out two costs.**
   - Crashes are slow when there are many records. `random --applications 300000 --nodes 100` took 4 s with `--crashes 0`, and 66 s with `--crashes 2000`.
   - The slow queue for a shared case number also forms for a household code, if that's unique. After `apply C0 H0 A` and `settle`, 16,000 lines of `apply C<n> H A` took 49 s with `--unique household --unique appointment`.
5. **Two rules that README.md called proved are proved only in part.** The program keeps both. In a scratch copy, each of these slips left all the claims of src/simulator.stet proved. Are they worth a claim each?
   - The office sends every application in the first term. Then `withdraw #1` and `apply C1 H1 A2` rejects #2 because of the withdrawn #1.
   - The office gives an application the present terms again at each retry. Then a run prints `rejected #2` and later `accepted #2`, and passes its final check.
