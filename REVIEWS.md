# Reviews

## 2027-01-07, after `--retire`
One bug, which takes viewer numbers that were chosen for it. None was found with ordinary input.

### What was tried
- 3,000 random logs with splits, crashes and retirements, many on the same millisecond as a view or a
  report, against a separate model. Every exact and central count matched. No node's count left out a
  view that was due from a node that it didn't name, or went above all the views that nodes took. No
  node was named for a window that began after it retired. Reversing the lines changed nothing.
- 200 hour-long runs with up to 40 nodes, 60% loss, one-second delays, the smallest budget and many
  early faults and retirements. The nodes that were left always came to the same counts.
- The edges of the options, badly written retirements, and odd logs: a byte-order mark, stray CRs,
  signs, leading zeros, 2^64, and campaigns named like options. Also a link, a pipe, the program's own
  CSV as its log, and a full or closed output.
- A million lines over a day, in one burst, and with 256 nodes. The times are close to README.md's,
  and its two sample reports match.

### Bug: a valid log can make the command panic
**Input.** These 16 lines, with `--log views.csv --precision 4`:

    printf '0,0,a,%s\n' 7046029254386353131 14895075338263545709 10827154917996719752 \
      5792515581712373231 9037649750227442311 3192346357569502190 6734523266083726167 \
      6545298359464512489 3453682501520545093 6459167761014078173 10163711516763202392 \
      776742372454956738 2007889408429178295 17196255535816279347 2524622360061011761 \
      12626134267561910419 > views.csv

With the default options, it takes the 1,024 lines that this prints:

    M, low = 2**64, 0
    def unshift(z, s): return z ^ z >> s ^ z >> 2 * s
    for register in range(1024):
        z = unshift(register << 54 | low, 31) * pow(0x94d049bb133111eb, -1, M) % M
        z = unshift(z, 27) * pow(0xbf58476d1ce4e5b9, -1, M) % M
        print(f"0,0,a,{(unshift(z, 30) - 0x9e3779b97f4a7c15) % M}")

**The right answer.** A report, with an exact count of 16 or 1,024, and exit code 0. README.md allows
any viewer below 2^64, and NOTES.md has no exit for this.

**What it did.** It exits with 101 and `Panic at src/report.stet:109 "no run has 2^63 viewers"`, with
or without `--csv`. That report and all later ones are lost, for the log's other campaigns too. Such
numbers won't come by chance, so it matters where outsiders can choose their own viewer numbers.

### For the owner to decide
1. **Chosen viewer numbers can inflate a count at will.** With `low = 2**34` in the script above, and
   `--calm --duration 10s --window 1m`, 1,024 viewers are counted as 773,725,719 by every node, and
   nobody is named. NOTES.md says that the scrambling has no secret key, but only as a matter of
   privacy. Can a viewer choose their number?
2. **A burst in the grace is missed with no warning, however large it is.** NOTES.md gives this for a
   handful of viewers, but a log can do it with many. Here every node is 57% to 66% low on 100,001
   viewers, and names nobody. A log's run ends within a second of its last view, so by default the
   last report always has its latest views in the grace, for a window of 10s or more.

       awk 'BEGIN { print "0,0,a,0"; for (i = 1; i <= 100000; i++)
         print 58000 + int(i / 51) "," i % 5 ",a," i }' > views.csv
       tmp/main --log views.csv --calm --window 1m --every 1m

3. **Retiring many nodes can slow the rest for a whole window,** as NOTES.md warns. With
   `--calm --nodes 20 --budget 64 --rate 20 --window 10m --duration 10m` and nodes 5 to 19 retiring at
   1m, nodes 0 to 3 are about 14% low at 6m, and some live news is over a minute late. They're about
   2% low if nobody retires, and under 1% if the retirements are at 0s. At the default budget, retiring
   251 of 256 nodes leaves the other five naming each other until the window has passed.
4. **A retired node is still named for its last moments,** until the window has slid past them. That's
   NOTES.md's first open question. The CSV has no times in `missing`, so there it looks just like a
   node that's down, for as long as the window lasts. That may be the noise that the ticket wanted gone.
5. **The introduction can say that a retired node restarts.** `--retire 4@110s` prints "From 1m39s to
   2m6s, node 4 is down, and it restarts with an empty memory". It doesn't. That's the second open question.
6. **Packets can single out viewers,** as NOTES.md says, and its 1,476 of 500,000 is right. It's far more
   with other settings: 94,502 of them at `--precision 16`, and 739 of an audience of 1,000 by default.
