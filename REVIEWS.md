# Reviews

## 2027-01-06, at bec86b4

One small bug was found. Every wrong record or summary that I saw follows from a rule in NOTES.md or a limit in README.md, and those are listed for the owner below.

### What I tried
- 2,500 runs against a model of my own, with one to three logs, interleaved fragments, damage, every form of time, ties, `--dedupe`, `--from` and `--until`. All agreed.
- 226,000 lines of random payloads, a fifth of them mangled. Nothing crashed, the JSON parsed, and each line was in exactly one record or report.
- Odd options and file names, byte-order marks, NULs, UTF-16, gzip, the same content twice, pipes, a link, the program's own output as its log, a full disk, and a log that's cut, extended or replaced while it's read.
- Two million lines, 300,000 ships, half a million open sets, and a line of 200 MB. None took 5 seconds.
- I checked the bit layouts from memory alone, with no other decoder to compare.

### Bugs
1. **Reports that can't be written vanish, and the exit code doesn't show it.**
   - Input: a log of the line `!AIVDM,1,1,,A,4000000000000000000000000000,0*22`, run as `ais day.log > out.json 2> /dev/full`. Or `ais examples/harbor.log 2> /dev/full`.
   - Right answer: exit code 2. README.md gives that for "output that can't be written", and by rule 6 a report is the only account of its line. `> /dev/full` does give 2.
   - What it did: exit codes 0 and 1, just as when the reports are saved. With a file that hit its size limit partway, 202 of 5,000 reports were saved, and the exit code was 0.

### Gaps for the owner to decide
I saw each of these, and each could hurt a user. The worst come first. The cases use these lines, where ALPHA is bound for ROTTERDAM PILOT WEST, and BRAVO for HAMBURG ELBE ANCHOR:

    A1  !AIVDM,2,1,1,A,53`dU0@2:N2T<4hh0004i0P40000000000000016<PD564C00=lSm51DQ0CH,0*3C
    A2  !AIVDM,2,2,1,A,42C3m85iDm0,2*73
    B1  !AIVDM,2,1,1,A,53`dU0P2:N2T<4hh000985Ht0000000000000016<PD564C00=j0C@UDQp1C,0*4E
    B2  !AIVDM,2,2,1,A,0QH0CPj3lP0,2*4A
    P   !AIVDM,1,1,,A,13`dU0@01T0BCp0M;c@000000000,0*44

1. **Without tags or times, a ship can get the end of another's destination (rule 2).** A1, B2 gives ALPHA "ROTTERDAM BE ANCHOR", with exit code 0. A long chain of overlapping messages goes wrong too. README.md gave only those two cases, but there are more:
   - A late ending, with no line lost: A1, P 50 times, B1, A2, B2 gives BRAVO "HAMBURG ELPILOT WEST". A short window, which README.md advises, makes this likelier.
   - An ending before its beginning: A1, B2, B1, A2 gets both ships wrong, with exit code 0.
   - A repeated ending: A1, B1, B2, B2, B1, A2, B2 gets BRAVO wrong.
   - Damage that changes an identifier: A1, B1 with its channel garbled to B, B2, A2 gets ALPHA wrong.

   In three of those four, a spare ending follows at once. Should that put the record before it in doubt?
2. **`--dedupe` can leave an old value as the latest (rule 11).** In one log, in order, a ship sends ROTTERDAM at 05:00, HAMBURG at 05:06, and the first voyage again at 05:12. With `--dedupe 3600`, its summary says HAMBURG. With `--dedupe 5`, naming two logs the other way round changed a ship's speed from 0.0 to 10.0. Should a duplicate's time count towards what's latest?
3. **A whole `$` sentence that lost its line break isn't reported, and gives its time to the next (rules 12, 15).** `\c:1799211600*5B\$GPZDA,050000,06,01,2027,00,00*4D\c:1799218800*5C\` and then P, on one line, dates P 05:00 and not 07:00. So `--from 2027-01-06T06:00:00Z` leaves it out, with exit code 0. NOTES.md says both that what comes before the `!` is skipped, and that a line with two sentences is damaged. Which is meant here?
4. **One wrong date freezes a summary.** After a report dated 2046, the ship stayed at 10.0 knots in the table, though it then reported 0.0. A newer report with no time is passed over in the same way.
5. **Good voyages are lost to doubt that the log could settle,** though they're reported. Two named receivers that interleave the same voyage lose both copies. And after a lone A1, 26 of BRAVO's next 40 voyages were ambiguous, though their times were an hour apart.
6. **A short voyage changes a destination with no mark (rule 10).** At 420 bits, "ROTTERDAM BERTH 1234" comes out as "ROTTERDAM BERTH 123". With four undeclared fill bits, "ROTTERDAM BERTH 1237" comes out as "ROTTERDAM BERTH 1234".
7. **Invisible bytes before a date cost a record its time,** so any stretch leaves it out. That happens with NULs, and with the byte-order mark of the second log in `cat a.log b.log | ais`.
