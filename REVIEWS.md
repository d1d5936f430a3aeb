# Reviews

## 2027-01-07, after `--retire`
One bug, which takes viewer numbers that were chosen for it. None was found with ordinary input.

### What was tried
- 3,000 random logs with splits, crashes and retirements, many on the same millisecond as a view or a
  report, against a separate model. Every exact and central count matched. No node's count left out a
  view that was due from a node that it didn't name, or went above all the views that nodes took. No
  node was named for a window that began after it retired. Reversing the lines changed nothing.
- 200 hour-long runs with up to 40 nodes, 60% loss, one-second delays, the smallest budget and many
  early faults and retirements. The nodes that were left always came to the same counts.
- The edges of the options, badly written retirements, and odd logs: a byte-order mark, stray CRs,
  signs, leading zeros, 2^64, and campaigns named like options. Also a link, a pipe, the program's own
  CSV as its log, and a full or closed output.
- A million lines over a day, in one burst, and with 256 nodes. The times are close to README.md's,
  and its two sample reports match.

### Bug: a valid log can make the command panic
**Input.** These 16 lines, with `--log views.csv --precision 4`:

    printf '0,0,a,%s\n' 7046029254386353131 14895075338263545709 10827154917996719752 \
      5792515581712373231 9037649750227442311 3192346357569502190 6734523266083726167 \
      6545298359464512489 3453682501520545093 6459167761014078173 10163711516763202392 \
      776742372454956738 2007889408429178295 17196255535816279347 2524622360061011761 \
      12626134267561910419 > views.csv

With the default options, it takes the 1,024 lines that this prints:

    M, low = 2**64, 0
    def unshift(z, s): return z ^ z >> s ^ z >> 2 * s
    for register in range(1024):
        z = unshift(register << 54 | low, 31) * pow(0x94d049bb133111eb, -1, M) % M
        z = unshift(z, 27) * pow(0xbf58476d1ce4e5b9, -1, M) % M
        print(f"0,0,a,{(unshift(z, 30) - 0x9e3779b97f4a7c15) % M}")

**The right answer.** A report, with an exact count of 16 or 1,024, and exit code 0. README.md allows
any viewer below 2^64, and NOTES.md has no exit for this.

**What it did.** It exits with 101 and `Panic at src/report.stet:109 "no run has 2^63 viewers"`, with
or without `--csv`. That report and all later ones are lost, for the log's other campaigns too. Such
numbers won't come by chance, so it matters where outsiders can choose their own viewer numbers.

### For the owner to decide
1. **Chosen viewer numbers can inflate a count at will.** With `low = 2**34` in the script above, and
   `--calm --duration 10s --window 1m`, 1,024 viewers are counted as 773,725,719 by every node, and
   nobody is named. NOTES.md says that the scrambling has no secret key, but only as a matter of
   privacy. Can a viewer choose their number?
2. **A burst in the grace is missed with no warning, however large it is.** NOTES.md gives this for a
   handful of viewers, but a log can do it with many. Here every node is 57% to 66% low on 100,001
   viewers, and names nobody. A log's run ends within a second of its last view, so by default the
   last report always has its latest views in the grace, for a window of 10s or more.

       awk 'BEGIN { print "0,0,a,0"; for (i = 1; i <= 100000; i++)
         print 58000 + int(i / 51) "," i % 5 ",a," i }' > views.csv
       tmp/main --log views.csv --calm --window 1m --every 1m

3. **Retiring many nodes can slow the rest for a whole window,** as NOTES.md warns. With
   `--calm --nodes 20 --budget 64 --rate 20 --window 10m --duration 10m` and nodes 5 to 19 retiring at
   1m, nodes 0 to 3 are about 14% low at 6m, and some live news is over a minute late. They're about
   2% low if nobody retires, and under 1% if the retirements are at 0s. At the default budget, retiring
   251 of 256 nodes leaves the other five naming each other until the window has passed.
4. **A retired node is still named for its last moments,** until the window has slid past them. That's
   NOTES.md's first open question. The CSV has no times in `missing`, so there it looks just like a
   node that's down, for as long as the window lasts. That may be the noise that the ticket wanted gone.
5. **The introduction can say that a retired node restarts.** `--retire 4@110s` prints "From 1m39s to
   2m6s, node 4 is down, and it restarts with an empty memory". It doesn't. That's the second open question.
6. **Packets can single out viewers,** as NOTES.md says, and its 1,476 of 500,000 is right. It's far more
   with other settings: 94,502 of them at `--precision 16`, and 739 of an audience of 1,000 by default.

## 2027-01-07, a second look
Two bugs. Both were seen with about a hundred nodes or more retiring at once, with a `--delay` that's
hundreds of times the `--interval`. Neither showed at the default interval. The code hasn't changed
since the review above, so its bug and its six questions still stand.

### What was tried
- Several hundred runs in which most of 16 to 256 nodes retire while packets are on their way, with
  delays of up to a minute and intervals down to 1ms. Many then had a crash among the nodes that were left.
- 300 random logs with a split, a crash and a retirement. `--every`, `--duration`, `--reach` and a
  shorter `--window` changed no count that two runs shared. The tables agreed with the CSV, and the
  summary with one that was worked out from the CSV.
- Viewer numbers with a pattern, such as serial numbers, phone numbers, timestamps and multiples of 2^44,
  for 10 to 300,000 viewers at every precision. No count was off by more than one viewer or three
  standard errors, whichever is more.
- A log and an output through pipes that stall for 75 seconds, ten million lines (10 seconds and
  1.2 GB), a burst followed by an idle day, and windows from 500ms to a day.

### Bug 1: after many retirements, one crash can stop a healthy node from getting any news
**Input.**

    tmp/main --nodes 100 --delay 5s --interval 5ms --retire $(seq -s, 5 99)@25s \
      --crash 4@40s..2h --window 1m --duration 1h --every 30m

**The right answer.** Nodes 0 to 3 are up and can reach each other, so each should have the others' news
within seconds. With `@0s` in place of `@25s` they do, and at 1h each is 7% to 10% low. NOTES.md's
rule 5 says that they come to hold the same sketches, and README.md that "once the longest window has
slid past them, retired nodes don't slow the others' news". Here it has slid past them by 1m25s.

**What it did.** At 30m and still at 1h, node 2 has no news of anybody in the window, and counts only its
own views. It names the healthy nodes as if they were down. These are some of the rows:

    At 1h               viewers   error  missing news
      last 1m  exact     71,171
               node 1    65,648   -7.8%  node 2 since 59m54.408s, node 3 since 59m53.968s, node 4 since 59m
               node 2    18,938  -73.4%  node 0 since 59m, node 1 since 59m, node 3 since 59m, node 4 since 59m

With `--nodes 256 --delay 1s --interval 1ms --retire $(seq -s, 5 255)@1s`, three of the four are cut off
at 10m, and two still are at 1h. `--split 4@40s..2h` in place of the crash does it too. They recover if
node 4 comes back, and none is cut off if nodes 5 to 255 crash for good instead of retiring. So this
isn't the earlier review's item 3, which ends with the window.

### Bug 2: retiring all but one of many nodes can make the command panic
**Input.**

    tmp/main --calm --nodes 256 --delay 1s --interval 1ms --retire $(seq -s, 1 255)@1s --duration 2s

**The right answer.** A report with node 0's count and 255 rows of `retired`, and exit code 0. The options
are all allowed, and one node stays in service.

**What it did.** It exits with 101 and `stopped: Where at src/turns.stet:72 (not a valid Size)`, before
any report. So does `--nodes 128 --delay 5s --interval 5ms --budget 200 --duration 10s`, with nodes 1 to
127 retiring at 5s.

### For the owner to decide
1. **`--reach` with several campaigns makes each report slow,** which README.md's times don't mention. It
   says that a combination costs nothing, though that's about the gossip. This log takes 18 seconds with
   `--calm --window 24h --csv`, and 80 once `--reach shoes+hats` is added. The same views in one hour,
   with `--window 1h --every 1s`, take 7 seconds and 67. Is that fast enough for plotting?

       awk 'BEGIN { for (i = 0; i < 1000000; i++)
         print int(i * 86.4) "," i % 5 "," (i % 2 ? "shoes" : "hats") "," i }' > views.csv
