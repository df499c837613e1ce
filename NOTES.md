# Notes

## Open questions about the spec
- **Does rule 17 cover a run that a signal ends?** I took it not to. If the reader of standard output goes away, as in `ais day.log 2>&1 | head`, SIGPIPE ends the run, and a shell shows 141 even if reports were lost too.

## Rules that must always hold
1. I never get a message stitched from fragments whose channel, sequence identifier or numbering disagree.
2. If a set of fragments is incomplete, or could be joined in more than one way, I get a report and no record.
3. A value that the ship didn't give comes out as unknown, and a real zero comes out as zero. That goes for the summaries too.
4. A line with a wrong checksum, or a message of the wrong length, never becomes a record.
5. A damaged line or an unsupported message costs me no other message, unless rule 2 needs it to.
6. Nothing vanishes: each line that isn't blank ends up in one record or one report, with its file and line number. A record that `--from` or `--until` leaves out is only counted.
7. A vessel's summary holds only what that vessel sent.
8. A legible header before a line's `!` always gets that line reported.
9. I never get a message stitched from fragments that name different receivers, stations or groups.
10. Nothing in a record is read from bits that the ship didn't send.
11. In a summary, an older message never replaces a newer one, whatever order I name the logs in.
12. A record's time is one that its own lines give, never a neighbor's or a guess.
13. A record is only called a duplicate if a full record with the same bits, within SECONDS of it, was printed.
14. With `--from` or `--until`, no record whose time is outside my stretch, or unknown, is printed or reaches a summary.
15. No record whose time is inside my stretch is left out.
16. `--dedupe` changes only a summary's counts.
17. If a report was lost, the exit code is 2.

## Other rules
- A fragment's key is its address (such as AIVDM), channel, sequence identifier and fragment count. They're compared as written, so an empty field agrees only with an empty one, and channel 1 isn't channel A.
- Fragments have to arrive in order. A repeated fragment is ambiguous even if it's identical.
- Whatever stands between one backslash and the next, before the `!`, is a tag block. Commas separate its fields, which end at its `*`. Its checksum is checked only for a time.
- A line's receiver is the value of its first `s:` field, and its group is what follows the last dash in its first `g:` field. They're compared as written. An empty one names nothing, even if a later field has a value, and nor does a `g:` with no dash. A damaged line names nothing. A record's `receiver` has U+FFFD in place of any bytes that aren't UTF-8.
- If that gives a line no group, only its first field with a name such as `1G2` can, even if the value is empty. A field's name ends at its first colon, and one with no colon has none.
- A station has to follow a comma, so `*hh;r1` names none. White space at the end of its field is ignored, even if more fields follow.
- Only a line's first `c:` field can give its time, even if it's bad and a later one is good. Its block's checksum follows the block's last `*`, in either case of letters.
- In a date at the start of a line, `T` and `Z` are capitals, a fraction has at least one digit, and an offset is at most 23:59. It's the time in UTC that has to be from 2000 through 2099.
- A fragment clashes with its set if its time is more than 5 seconds from that of any fragment in it, once fractions are dropped. A line with no time agrees with any.
- An ending that clashes, by its receiver, station, group or time, counts as a second beginning does. So two more endings have to come, or the window has to pass, before its key is free.
- Receivers, stations, groups and times are never used to choose between messages. Two receivers' messages that overlap with one key are ambiguous, even if they're identical.
- A damaged line begins, continues, ends or clashes with a set as a sound one would, if its header is legible. That's everything from the address to the comma after the channel, with or without the `!`. An address is any five bytes that end in VDM or VDO. Every legible header on the line counts, in order.
- So a damaged line can make a set ambiguous. A good message is reported, and not decoded, if a damaged copy of one of its fragments comes first, or if damage gives another line its key.
- If a message's ending is missing or illegible, messages with its key are ambiguous until the doubt expires.
- Doubt expires with the window. It's counted from where a message began, or from the clash for the two that first clashed. Each ending is put down to the newest message, so that a busy key recovers.
- The window counts every line, including blank and damaged ones.
- Only the last fragment may have fill bits.
- A message may have up to five bits too many, since receivers often understate the fill bits. One that's short by even a bit is damaged, except that type 5 may have 420 to 423 bits in place of 424, with no report. Type 27 may have 96 or 168 bits, and part A of type 24 may have 160 or 168.
- Apart from a time, a receiver, a group and a station, whatever comes before the `!` is skipped, and so is whatever follows the checksum after a comma, a semicolon or a space. But a legible header before the `!` or `$`, or after the checksum, makes the line damaged, as a second `!` does. So do a `$`, four or more capital letters and a comma that stand together there, even between backslashes. Blank lines are skipped silently.
- A line that holds two sentences isn't taken apart. It's reported as damaged, even if one of them is sound. A bare CR doesn't end a line.
- On a line with no `!`, a sentence begins at the `$`, and is checked in the same way. It's unsupported if its checksum is right, and damaged if that's wrong or missing, or if there's a legible header around it. `$AIVDM` is damaged.
- A name, a call sign or a destination ends at its first `@`, and loses the spaces around it. If nothing is left, it's unknown.
- Zeros to both bow and port mean that the ship's size is known but its reference point isn't. A length or a beam of zero is unknown.
- An IMO field below 1,000,000 is out of range, and one above 9,999,999 is a flag state's official number. The check digit isn't tested, and nor is an ETA's day against its month.
- An MMSI that begins with 98 is an auxiliary craft's. Its part B gives its mother ship's MMSI, and no dimensions.
- A message whose MMSI is 0 or has ten digits is printed with an unknown MMSI, and is in no vessel's summary.
- Duplicates are found by their message bits alone, so the values of declared fill bits don't matter, but the repeat indicator does. A record with an unknown MMSI can be a duplicate. `--table` leaves out of its counts the same duplicates as the JSON does.
- Copies whose declared lengths differ aren't duplicates.
- `--from` has to be before `--until` once their fractions are dropped, so two times within one second are a wrong option.
- Duplicates are looked for among the kept records alone. So a copy inside the stretch whose original is outside it is printed in full and counted, unless it also repeats a kept full record. Later copies are then judged against it, so one that's a full record without `--from` and `--until` can become its duplicate.
- What's left out of a stretch is counted by records. A long message counts once, and every copy counts, even with `--dedupe`. So does a record with an unknown MMSI. A report never does.
