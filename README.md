# ais

Ships broadcast who they are, where they are and where they're going by radio, using the Automatic Identification System, or AIS. A receiver on shore logs those broadcasts as lines of packed text, called NMEA 0183 sentences, and a long message is split over several lines, called fragments. Each message carries its sender's MMSI, or Maritime Mobile Service Identity, which is a nine-digit number that identifies the ship.

This command turns such logs into something that a port analyst can use. It prints a record for each position or voyage message, and then a summary of each vessel. A value that a ship didn't give comes out as unknown, so a stopped ship never looks like one that gave no speed. Any line that can't be decoded is reported with its file and line number.

## Running it

Build the program, and decode the sample log:

    stet release -o out/ais
    out/ais examples/harbor.log > out/harbor.jsonl

Two of that log's six lines can't be used, so it reports them on standard error, and exits with 1:

    examples/harbor.log:4: damaged: the checksum is wrong
    examples/harbor.log:6: incomplete: only fragment 2 of 2 (channel A, sequence 1)

The output has a line of JSON for each of the three messages, and then one for each vessel. `head -n 1 out/harbor.jsonl` shows the first record:

    {"kind":"position","file":"examples/harbor.log","lines":[2],"time":null,"receiver":null,"channel":"B","type":1,"mmsi":"477553000","position":{"latitude":47.582833,"longitude":-122.345833,"is_accurate":false,"speed_knots":0.0,"course_degrees":51.0,"heading_degrees":181,"status":"moored","turn":"straight","turn_degrees_per_minute":0.00,"utc_second":15,"fix_mode":null}}

That says that the ship with MMSI 477553000 is moored, at a speed of zero. Its `time` is `null`, which means unknown, because this log has no times.

To see only the vessels, run `out/ais --table examples/harbor.log`. It gives the same two reports, and then this table:

    MMSI       NAME          CATEGORY  MESSAGES   LATITUDE    LONGITUDE    KNOTS  STATUS   DESTINATION  ETA          FIX_TIME
    351759000  EVER DIADEM   cargo            1    unknown      unknown  unknown  unknown  NEW YORK     05-15 14:00  unknown
    367059850  CAPT.J.RIMES  cargo            1  29.543695   -88.810392      8.7  unknown  unknown      unknown      unknown
    477553000  unknown       unknown          1  47.582833  -122.345833      0.0  moored   unknown      unknown      unknown

You can name several logs, or none to read standard input. A million lines take about two seconds. `--dedupe` counts a broadcast once if several receivers heard it, `--from` and `--until` keep only a stretch of time, and `--window` sets how long a fragment waits for the rest of its message. The reference below describes each.

## What's proved, and what's only tested

**Nothing has been compared with another decoder.** The proofs check the code against a second statement of the rules. The bit layouts and the syntax in both were written from memory, so they could share a misreading of the standard.

The compiler proves these for every log:

- **Nothing vanishes.** Each line that isn't blank ends up in exactly one record or report, though `--from` or `--until` may then leave that record out.
- **Damage never becomes a record.** Every line of a record has the right checksum and well-formed fields, and its message has a standard length, give or take a few bits.
- **Good messages get through.** A sound one-line message of a supported type and length becomes a record, whatever the other lines hold. So does a long one whose fragments come promptly and in order, from one source, if no other line nearby has had their identifiers.
- **Fragments are joined only if they agree.** A record has all of its fragments, in order, with the same identifiers, and no line that could be seen to compete with them. They don't name different sources, or times more than 5 seconds apart. It isn't proved that they came from one ship, because some wrong joins can't be seen (see "Limits").
- **A record says what the ship sent.** Its values are what its bits say, and each is unknown just when the ship didn't give a meaningful one. Its time and receiver come from its own lines. A few values, such as the rate of turn, are only tested.
- **A summary holds only its own vessel's messages,** and an older message never replaces a newer one.
- **A duplicate really is one.** It has the same bits as an earlier full record, at nearly the same time, and calling it one changes nothing in a summary but the counts.
- **A stretch lets nothing else in.** No record from outside it, or with no time, is printed as JSON or reaches a summary.
- **A lost report shows.** If writing a report fails, and the run goes on to its end, the exit code is 2.
- **No index is out of range, and no arithmetic overflows,** apart from counts of lines and messages, which are checked as it runs.

Each proof covers one stage of the work. It's mostly only tested that each stage gets your options and every record that it should, and that its answers are printed. Splitting files into lines, the calendar, the JSON, most of the table, the wording and file names in reports, and the other exit codes are only tested too. "Where the proofs stop", at the end, has the exact bounds.

# Reference

## Exit codes

The exit code is 0 if nothing was lost but unsupported messages, 1 if anything was damaged, incomplete or ambiguous, and 2 for a wrong option, a log that can't be read or output that can't be written. That includes any report, or the count of what's left out, that can't be written whole to standard error. The records and summaries are then still printed in full.

## The JSON

Each line is one object, and its `kind` says what it has.

| `kind` | Message types | Sections |
|-|-|-|
| `position` | 1, 2, 3 (class A), 18, 19 (class B), 27 (long range) | `position`, and for type 19 `ship` |
| `voyage` | 5 | `ship`, `voyage` |
| `static` | 24, parts A and B | `ship` |
| `duplicate` | any of those, with `--dedupe` | `of` |
| `vessel` | one for each MMSI, in order, after all the records | see below |

A record also has its `file`, `lines`, `time`, `receiver`, `channel`, `type` and `mmsi`, and is printed when its last line is read.

- **Unknown is `null`.** A stopped ship has `"speed_knots":0.0`, and one that gave no speed has `"speed_knots":null`. A field that the message type doesn't carry is `null` too. So is a code with no meaning, such as a heading of 400, and then the record's `out_of_range` names the field.
- **The top of a scale means that much or more:** 102.2 knots, a turn of 708.71 degrees a minute, a draught of 25.5 m, 511 m to bow or stern, and 63 m to a side.
- North, east and turns to the right are positive. A ship with no turn indicator may give a `turn` with no rate. An `eta` is in UTC, and has no year.

A vessel's summary counts its `messages`, and gives their earliest and latest time as `first_heard` and `last_heard`. It counts its position `reports` as `moving`, `stopped` (a speed of exactly 0) or `unknown_speed`, and gives its `top_speed_knots`. Its `ship` has the latest known value of each particular. `voyage` and `latest_position` are the latest ones, whole, so an old speed or destination never stands in for an unknown one. `last_fix` is the latest known latitude and longitude, with where and when it was heard. A report whose `fix_mode` is `inoperative` never gives one, whatever its coordinates, though a manual or dead-reckoning position does. The table takes its coordinates and `FIX_TIME` from `last_fix`, and its speed and status from `latest_position`.

"Latest" goes by time, across all the logs, and separately for each of those parts. A record with a time is later than any without. Between equal times, or none, the one that's printed later is later.

## Times

A line's time is the first of these that's valid:

1. Its first `c:` tag field, as in `\c:1799211600*5B\`, if the block's checksum is right. That's 10 digits of seconds since 1970, or 13 of milliseconds.
2. `2027-01-06 05:00:00` at its very start. That may have `T` for the space, a fraction after a dot, and then `Z` or an offset such as `-05:00`, and is otherwise UTC. Only spaces, tabs, commas and semicolons may stand between it and the first backslash or `!`.
3. Just 10 or 13 digits after its last comma, if that follows the checksum. Trailing white space is ignored.

Fractions are dropped. A valid time is a real one, with no second 60, from 2000 through 2099 in UTC. A bad one is ignored with no report, and a damaged line has none. A record's `time` and `receiver` are each from the first of its lines that has one, or `null`. Times print as `2027-01-06T05:00:00Z`.

## Duplicates

With `--dedupe SECONDS`, from 0 to 3600, a broadcast that several receivers heard counts once. A record is a duplicate if a full record that was printed before it, from any log, has exactly the same message bits and a time at most SECONDS from its own, either way. The channel, the receiver and the split into fragments don't matter. A record with no time is never a duplicate, and has none.

A duplicate is printed in its place, with its own fields as far as `mmsi`, and then `"of":{"file":…,"line":…}`, which is the first line of the first such record. It changes no report or exit code, and isn't counted in a summary's `messages` or `reports`. All the rest of a summary is as without the option, so a duplicate can be what's latest, and can give `last_fix` its place. The option keeps every full record's bits in memory, which takes about 300 MB for two million lines.

## A stretch of time

    out/ais --table --from 2027-01-06T05:00:00Z --until 2027-01-06T06:00:00Z day.log

With `--from TIME`, `--until TIME` or both, a record is kept only if its `time` is at or after `--from`, and before `--until`. One with no time is left out. TIME is written as at the start of a line (2 under "Times"), with nothing around it, and `--from` has to be before `--until`.

Only the kept records are printed, with their usual line numbers, and the summaries are of those alone. So a ship's name is unknown unless it was sent within the stretch, and a vessel with no kept record isn't listed. Reports and the exit code still cover the whole of each log. If any records were left out, a line on standard error follows the reports:

    ais: left out 3 outside the stretch and 0 with no time

With `--dedupe`, a record that's left out is never an original, since it wasn't printed. So if a broadcast was heard on both sides of a bound, its first kept copy is printed in full and counted, and later copies are compared with that one.

## Fragments

Fragments are joined if they're in the same log, agree on address, channel, sequence identifier and count, and arrive in order within 50 lines of the first. Otherwise they're reported as `incomplete`. If a second message begins with the same identifiers while the first is unfinished, both are reported as `ambiguous`, as are any more until they've ended or the window has passed. A damaged line counts in this if its identifiers can still be read, though it's never joined.

In a merged feed, a tag block before the `!` can name a line's receiver and its group, as `\g:2-2-41,s:north*hh\` names group 41 from north. If no `g:` names a group, the first tag field whose name is digits, `G` and digits does, so `\2G2:41*hh\` names that group too. A line's station is the first comma-separated field after its checksum that's `r` or `b`, a digit, and then only letters and digits, as in `*hh,r003669945,1799211600`. Trailing white space is ignored. A station is compared only with other stations, as written, and is never a record's `receiver`.

A fragment that names a different receiver, station or group from any that's already in its set clashes with that set as a second beginning does. So does one whose time is more than 5 seconds from any in its set. A line that names nothing agrees with anything.

`--window LINES` changes the 50. Raise it if a merged feed spreads fragments far apart. Lower it if identifiers come round quickly, as in a log of only voyage messages, where one lost fragment would put the next few in doubt. NOTES.md has the details.

## Limits

- **Without times, "latest" goes by the order of the logs.** The same holds between records of the same second, so name such logs oldest first. A record with no time never replaces one that has a time, even if it's really newer.
- **A receiver's wrong clock can't be seen.** If it's ahead, its records pass for the latest, so one date far in the future freezes those parts of a ship's summary. If it's off by more than SECONDS, its duplicates are counted. A local time with no offset is taken for UTC.
- **Invisible bytes before a date cost a line that time,** and a stretch leaves out a record with none. That happens with NULs, and with a byte-order mark anywhere but at the start of a log.
- **A time isn't shared within a group.** If a group's time is only on a line that isn't AIS, such as `$ABVSI`, its record has none.
- **Which copy is the duplicate goes by the order of the logs.** So with `--dedupe`, another order can change how many copies count.
- **Copies whose declared lengths differ aren't duplicates.** If one receiver understates the fill bits, and gives a voyage 426 bits where another gives it 424, `--dedupe` counts both.
- **Some wrong joins can't be seen.** Unless tag blocks, stations or times tell the halves apart, one ship can get the end of another's message, and the record isn't reported, even if a spare ending follows it. These are the known cases.
  - One message has begun, and another with the same identifiers has its beginning lost, or its header made illegible or changed by damage. If the second one's ending comes next, it's joined to the first. It's enough that the two overlap, or that the first lost its ending within the window. A short window makes that rare.
  - A message's ending comes too late for its window, after another with the same identifiers has begun. A short window makes that likelier.
  - Messages with the same identifiers overlap, and an ending is logged twice, or before its own beginning.
  - Four or more messages have the same identifiers, and each overlaps the next, for longer than a window in all.
- **Pipe rotated logs through `cat`,** oldest first, as in `cat 1.log 2.log | out/ais`. Logs that are named apart are decoded apart, so a message that the rotation split is lost, and its ending can be joined to another ship's beginning. For `cat`, each log should end with a line break, and only the first may begin with a byte-order mark.
- **Good voyages can be lost to doubt that the log could settle.** Receivers, stations, groups and times keep fragments apart, but never choose between messages. So two receivers that interleave the same voyage lose both copies, and one lost ending puts later voyages with its identifiers in doubt for a window or more, however far apart their times are. All of them are reported.
- **A tag block with a wrong checksum still names a receiver and a group.** A garbled name is printed as it stands, with no report. On a fragment it makes the set ambiguous, and can cost the next message with those identifiers too. So can a garbled station, which no checksum covers.
- **Remains with no legible header are skipped.** If what's left of a damaged sentence runs into a sound one, it passes for a timestamp and isn't reported, unless it has its `!`, or everything from its address to the comma after its channel. A `$` sentence is noticed by its `$`, four or more capital letters and a comma, as in `$GPZDA,`, so one with a digit in its address isn't. A time among those remains passes for the line's own.
- **A bare CR doesn't end a line,** and a line that holds two sentences isn't taken apart. So a log whose lines end with a bare CR is one damaged line. LF and CRLF both work.
- **A short voyage may lose a letter.** A type 5 of 420 or 421 bits, in place of 424, has only the first 19 characters of its destination, and nothing in the record marks that. The length is the one that the receiver gives, so fill bits that it doesn't declare pass for the ship's, and can change the last character.
- **A long-range report passes for an ordinary one in a summary.** Type 27 has only whole knots and tenths of a minute. So a ship at 0.4 knots can count as `stopped`, and a fix that's printed to six places can be about 100 m out.
- **Ctrl-C on a live feed gives no summaries.** The records so far are printed, but no vessel is, and fragments that were waiting aren't reported.
- **A run that a signal ends has that signal's exit status,** even if reports were lost. If the reader of standard output goes away, as in `out/ais day.log 2>&1 | head`, SIGPIPE ends the run, and a shell shows 141.

## What's left out

- Every other message type is reported as `unsupported`. That includes base stations (4, 11), search-and-rescue aircraft (9), aids to navigation (21), binary and safety messages (6 to 8, 12 to 14, 25, 26) and link management. So are sentences other than VDM and VDO.
- Times in other forms than those above are skipped. Records are printed in the order of the logs, and aren't sorted by time.
- These fields aren't decoded: the repeat indicator, special maneuver, RAIM, radio status, class B capability flags, AIS version, type of fixing device, DTE, vendor ID and type 27's latency. A hazardous cargo shows only in the ship type's `code`.

## Where the proofs stop

The proofs hold for every window. Their stages are decoding a log's lines, keeping a stretch, finding duplicates and summing up.

- **Joining.** The identifiers are the address, channel, sequence identifier and count, and a source is a receiver, a station or a group. Fragments are proved to have arrived within the window. They aren't joined if another line with their identifiers came between them, or if a message with those identifiers began in the window before them and hadn't ended. That counts every header that can still be read on a damaged line. The proof can't tell whose an ending was, and looks back only one window.
- **Good messages.** A long one is proved to be decoded if it arrives in order within the window, its lines name at most one receiver, one station and one group, their times are within 5 seconds, and no other line has had its identifiers since a window before it began. That identifiers can be used again sooner, once a message has ended, is only tested.
- **Damage.** A message may be up to five bits too long, or if it's a type 5, up to four bits short. A line with a legible header or an address such as `$GPZDA,` before its sentence, or after its checksum, is proved to be reported as damaged. The kind of any other report, such as `damaged` or `unsupported`, is only tested.
- **Values.** The proof covers a record's type, MMSI, position, voyage and particulars, with coordinates to the nearest millionth of a degree. No field is read from the fill bits that the receiver declares, or from past the message's end. Only tested are the size and sign of a rate of turn other than zero, the name of a ship type's category, the digits of a mother ship's MMSI, and the `out_of_range` list.
- **Times.** A record's time and receiver are each proved to be the first that its own lines give, as "Times" describes. The calendar is the standard library's. It, and how times and counts are printed, are only tested.
- **Duplicates.** A record is called a duplicate if, and only if, an earlier full record has the same bits and a time within SECONDS, and the first such record is named. That it was printed, and that the summaries are told which records are duplicates, is only tested.
- **Summaries.** A message changes each part of its sender's summary as "The JSON" describes, and two with different times give the same summary in either order. A duplicate adds nothing to the counts. The table's speed and status are those of the latest position report, and its other cells are only tested. Which copies are duplicates can depend on the order of the logs, and so can the counts (see "Limits").
- **A stretch.** A record that's checked against the stretch is kept if it's inside, and otherwise counted once, as outside it or as having no time. A kept record prints one line (unless there's `--table`), and goes to the summaries once, with its own line and time, even if it's a duplicate. Only tested are reading the two times, that every record is checked, and that the stretch is no narrower than you asked for.
- **Lost reports.** The proof covers the count of what's left out too. Only tested are that a write which is cut short counts as failing, and that the records and summaries are still printed.
- **Crashes.** Decoding a payload never panics. No proof covers running out of memory, or the libraries.

The second statement of the rules is in src/standard.stet, syntax.stet, history.stet, provenance.stet and summary_rules.stet.

Each module's tests are beside it, and those in src/runs/ run the whole command, with a file for each subject. They use well-known sample sentences, an encoder of their own, every status and ship type, models on generated traffic, the same traffic with and without damage, and a failing disk. The scripts in test/ give the built program a full disk, reports cut short at every byte, a log of 175,000 lines, a merged feed from five receivers that lose lines, every day of the century by Python's calendar, one hour of a shuffled day, and two million copies of one message in three orders.
