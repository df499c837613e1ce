# Reviews

## 2027-01-06, at bec86b4

One small bug was found. Every wrong record or summary that I saw follows from a rule in NOTES.md or a limit in README.md, and those are listed for the owner below.

### What I tried
- 2,500 runs against a model of my own, with one to three logs, interleaved fragments, damage, every form of time, ties, `--dedupe`, `--from` and `--until`. All agreed.
- 226,000 lines of random payloads, a fifth of them mangled. Nothing crashed, the JSON parsed, and each line was in exactly one record or report.
- Odd options and file names, byte-order marks, NULs, UTF-16, gzip, the same content twice, pipes, a link, the program's own output as its log, a full disk, and a log that's cut, extended or replaced while it's read.
- Two million lines, 300,000 ships, half a million open sets, and a line of 200 MB. None took 5 seconds.
- I checked the bit layouts from memory alone, with no other decoder to compare.

### Bugs
1. **Reports that can't be written vanish, and the exit code doesn't show it.**
   - Input: a log of the line `!AIVDM,1,1,,A,4000000000000000000000000000,0*22`, run as `ais day.log > out.json 2> /dev/full`. Or `ais examples/harbor.log 2> /dev/full`.
   - Right answer: exit code 2. README.md gives that for "output that can't be written", and by rule 6 a report is the only account of its line. `> /dev/full` does give 2.
   - What it did: exit codes 0 and 1, just as when the reports are saved. With a file that hit its size limit partway, 202 of 5,000 reports were saved, and the exit code was 0.

### Gaps for the owner to decide
I saw each of these, and each could hurt a user. The worst come first. The cases use these lines, where ALPHA is bound for ROTTERDAM PILOT WEST, and BRAVO for HAMBURG ELBE ANCHOR:

    A1  !AIVDM,2,1,1,A,53`dU0@2:N2T<4hh0004i0P40000000000000016<PD564C00=lSm51DQ0CH,0*3C
    A2  !AIVDM,2,2,1,A,42C3m85iDm0,2*73
    B1  !AIVDM,2,1,1,A,53`dU0P2:N2T<4hh000985Ht0000000000000016<PD564C00=j0C@UDQp1C,0*4E
    B2  !AIVDM,2,2,1,A,0QH0CPj3lP0,2*4A
    P   !AIVDM,1,1,,A,13`dU0@01T0BCp0M;c@000000000,0*44

1. **Without tags or times, a ship can get the end of another's destination (rule 2).** A1, B2 gives ALPHA "ROTTERDAM BE ANCHOR", with exit code 0. A long chain of overlapping messages goes wrong too. README.md gave only those two cases, but there are more:
   - A late ending, with no line lost: A1, P 50 times, B1, A2, B2 gives BRAVO "HAMBURG ELPILOT WEST". A short window, which README.md advises, makes this likelier.
   - An ending before its beginning: A1, B2, B1, A2 gets both ships wrong, with exit code 0.
   - A repeated ending: A1, B1, B2, B2, B1, A2, B2 gets BRAVO wrong.
   - Damage that changes an identifier: A1, B1 with its channel garbled to B, B2, A2 gets ALPHA wrong.

   In three of those four, a spare ending follows at once. Should that put the record before it in doubt?
2. **`--dedupe` can leave an old value as the latest (rule 11).** In one log, in order, a ship sends ROTTERDAM at 05:00, HAMBURG at 05:06, and the first voyage again at 05:12. With `--dedupe 3600`, its summary says HAMBURG. With `--dedupe 5`, naming two logs the other way round changed a ship's speed from 0.0 to 10.0. Should a duplicate's time count towards what's latest?
3. **A whole `$` sentence that lost its line break isn't reported, and gives its time to the next (rules 12, 15).** `\c:1799211600*5B\$GPZDA,050000,06,01,2027,00,00*4D\c:1799218800*5C\` and then P, on one line, dates P 05:00 and not 07:00. So `--from 2027-01-06T06:00:00Z` leaves it out, with exit code 0. NOTES.md says both that what comes before the `!` is skipped, and that a line with two sentences is damaged. Which is meant here?
4. **One wrong date freezes a summary.** After a report dated 2046, the ship stayed at 10.0 knots in the table, though it then reported 0.0. A newer report with no time is passed over in the same way.
5. **Good voyages are lost to doubt that the log could settle,** though they're reported. Two named receivers that interleave the same voyage lose both copies. And after a lone A1, 26 of BRAVO's next 40 voyages were ambiguous, though their times were an hour apart.
6. **A short voyage changes a destination with no mark (rule 10).** At 420 bits, "ROTTERDAM BERTH 1234" comes out as "ROTTERDAM BERTH 123". With four undeclared fill bits, "ROTTERDAM BERTH 1237" comes out as "ROTTERDAM BERTH 1234".
7. **Invisible bytes before a date cost a record its time,** so any stretch leaves it out. That happens with NULs, and with the byte-order mark of the second log in `cat a.log b.log | ais`.

## 2027-01-06, second review, at 6486a21

No new bug was found. The code hasn't changed since the review above, so its bug and its gaps stand.

### What I tried
- The values that are only tested. I encoded 200,000 messages of every supported type, cut each into one to nine fragments, and compared the JSON with what I'd put in: every rate of turn, the edges of each range, mother ships, dimensions, quotes and backslashes in text, and how many fields are `out_of_range`. All agreed, and `stet build` and `stet release` gave the same output. My bit layouts are from memory too.
- Every cell of the table against the JSON, for 17,284 vessels with no times.
- One receiver's traffic, in order and without times, at three rates of loss. With no loss, every voyage was right. With one fragment in ten lost, and voyages as three messages in ten, 17 of 13,197 voyage records mixed two ships, as README.md's first kind of wrong join allows.
- Other loggers' tags, station names and times, and a log that's rotated in the middle of a message.
- A live feed, signals, input a byte at a time, slow and non-blocking pipes, closed streams, `2>&1`, 9,000 logs with 64 descriptors, file names that aren't UTF-8, and a `*.log` that takes in the file that the run is writing.
- A million headers on one line, a million messages that contest one key, and a million lines with `--dedupe 3600`. None took 5 seconds.

### More gaps for the owner to decide
I saw each of these, and each follows from a rule in README.md or NOTES.md, or isn't covered there. The worst come first. A1, A2, B1, B2 and P are the lines above.

8. **A rotated log can cause a wrong join, with no line lost (rule 2).** If 1.log ends with A1, and 2.log begins with B1, A2, B2, then `ais 1.log 2.log` gives BRAVO "HAMBURG ELPILOT WEST". Only A1 and B2 are reported. `cat 1.log 2.log | ais` rightly calls all four ambiguous. Should a set that's open at the end of one log cast doubt on the start of the next?
9. **Receivers and groups in other forms don't keep fragments apart (rule 9).** A1 followed by `,r003669945,1799211600`, and B2 followed by `,r003669946,1799211601`, name two stations. Their times are read, but ALPHA gets "ROTTERDAM BE ANCHOR", with exit code 0. So it does with the older group tags, `\1G2:41*7B\` before A1 and `\2G2:42*7B\` before B2. Do any of your logs use these?
10. **A coarse or failed position passes for an ordinary one in a summary (rule 3).** A ship reports 0.4 knots, and a second later sends a type 27, which has only whole knots and tenths of a minute. It's then counted once as `stopped`, and the table shows 0.0 knots and a fix to six places that's about 100 m out:

        !AIVDM,1,1,,A,13`dU0@0040BD7DMhDrP00000000,0*37,1799211600
        !AIVDM,1,1,,A,Kk`dU0@09H3kh002,0*64,1799211601

    And a report that says its positioning system is inoperative still replaces a good `last_fix`. After P, the table puts this ship at 0, 0 and 0.0 knots, with no mark:

        !AIVDM,1,1,,A,13`dU0@0000000000000001v0000,0*72

11. **A tag block with a wrong checksum still names a receiver (rule 5).** `\s:nortx*26\` is `\s:north*26\` with one letter garbled. Before P, it gives a record from "nortx", with no report. In A1, A2, B1, B2, all from north, that garbling on A2 alone loses BRAVO's sound voyage as well as ALPHA's. Both are reported as ambiguous.
12. **A group's time is lost if it's on a line that isn't AIS (rule 15).** After `\g:1-2-7,s:north,c:1799211600*14\$ABVSI,north,1,050000,1234,-80,20*37`, the line of `\g:2-2-7*6A\` and P has no time, so any stretch leaves it out.
13. **Gap 3 also happens when the `$` sentence comes second (rule 12).** P followed by `,1799211600$GPZDA,070000,06,01,2027,00,00*4F,1799218800` is dated 07:00 and not 05:00, with no report.
14. **Ctrl-C on a live feed gives no summaries (rule 6).** The records so far are printed, but no vessel is, and fragments that were waiting aren't reported. SPEC.md speaks only of recorded logs.
