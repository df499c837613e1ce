# Notes

## Rules that must always hold
1. I never get a message stitched from fragments whose channel, sequence identifier or numbering disagree, or that name different receivers, stations or groups.
2. If a set of fragments is incomplete, or could be joined in more than one way, I get a report and no record.
3. Nothing in a record is read from bits that the ship didn't send. A value that it didn't give comes out as unknown, and a real zero comes out as zero, in the summaries too.
4. A line with a wrong checksum, or a message of the wrong length, never becomes a record.
5. A damaged line or an unsupported message costs me no other message, unless rule 2 needs it to.
6. Nothing vanishes: each line that isn't blank ends up in one record or one report, with its file and line number, and a legible header before a line's `!` always gets that line reported. A record that `--from` or `--until` leaves out is only counted.
7. A vessel's summary holds only what that vessel sent.
8. In a summary, an older message never replaces a newer one, whatever order I name the logs in.
9. A record's time is one that its own lines give, never a neighbor's or a guess.
10. A record is only called a duplicate if a full record with the same bits, within SECONDS of it, was printed.
11. `--dedupe` changes only a summary's counts.
12. With `--from` or `--until`, no record whose time is inside my stretch is left out, and none whose time is outside it, or unknown, is printed or reaches a summary.
13. If a report was lost, the exit code is 2, unless a signal ends the run.

## Other rules

### Lines
- Blank lines are skipped silently.
- Apart from a time, a receiver, a group and a station, whatever comes before the `!` is skipped, and so is whatever follows the checksum after a comma, a semicolon or a space. But a second `!` makes the line damaged. So does a legible header, or a `$` address such as `$GPZDA,`, before the sentence or after its checksum, even between backslashes.
- A header is legible if everything from its address to the comma after its channel is there, with or without the `!`. An address is any five bytes that end in VDM or VDO.
- On a line with no `!`, a sentence begins at the `$`, and is checked in the same way. It's unsupported if its checksum is right, and damaged if that's wrong or missing. `$AIVDM` is damaged.

### Tags, stations and times
- Whatever stands between one backslash and the next, before the `!`, is a tag block. Commas separate its fields, which end at its `*`. Its checksum follows its last `*`, in either case of letters.
- Only a line's first `s:`, `g:` or `c:` field counts, even if it's empty or bad and a later one is good. The receiver is the value of `s:`, and the group is what follows the last dash in `g:`. Both are compared as written. An empty one names nothing, and nor does a `g:` with no dash, or a damaged line.
- If that gives a line no group, only its first field with a name such as `1G2` can, even if the value is empty. A field's name ends at its first colon, and one with no colon has none.
- A record's `receiver` has U+FFFD in place of any bytes that aren't UTF-8.
- A station has to follow a comma, so `*hh;r1` names none. White space at the end of its field is ignored, even if more fields follow.
- In a date at the start of a line, `T` and `Z` are capitals, a fraction has at least one digit, and an offset is at most 23:59.
- Fractions are dropped before any times are compared, so a `--from` and an `--until` within one second are a wrong option.

### Joining
- Identifiers are compared as written, so an empty field agrees only with an empty one, and channel 1 isn't channel A.
- Every clash counts as a second beginning does, whether the fragment is a repeat, even an identical one, or has another receiver, station, group or time. So even after an ending that clashes, two more endings have to come, or the window has to pass, before the identifiers are free. A line with no time agrees with any.
- Every legible header on a damaged line begins, continues, ends or clashes with a set, in order, as a sound line would. So a good message is reported, and not decoded, if a damaged copy of one of its fragments comes first, or if damage gives another line its identifiers.
- The doubt that a missing or illegible ending leaves expires with the window, which counts blank and damaged lines too. It's counted from where a message began, or from the clash for the two that first clashed. Each ending is put down to the newest message, so that busy identifiers recover.

### Messages
- Only the last fragment may have fill bits.
- A message may have up to five bits too many, since receivers often understate the fill bits. One that's short by even a bit is damaged, except that type 5 may have 420 to 423 bits in place of 424, with no report. Type 27 may have 96 or 168 bits, and part A of type 24 may have 160 or 168.
- A name, a call sign or a destination ends at its first `@`, and loses the spaces around it. If nothing is left, it's unknown.
- Zeros to both bow and port mean that the ship's size is known but its reference point isn't. A length or a beam of zero is unknown.
- An IMO field below 1,000,000 is out of range, and one above 9,999,999 is a flag state's official number. The check digit isn't tested, and nor is an ETA's day against its month.
- An MMSI that begins with 98 is an auxiliary craft's. Its part B gives its mother ship's MMSI, and no dimensions.
- A message whose MMSI is 0 or has ten digits is printed with an unknown MMSI, and is in no vessel's summary.

### Duplicates and stretches
- The values of declared fill bits don't matter to `--dedupe`, but the repeat indicator does. A record with an unknown MMSI can be a duplicate.
- What's left out of a stretch is counted by records. A long message counts once, and every copy counts, even with `--dedupe`. So does a record with an unknown MMSI. A report never does.
