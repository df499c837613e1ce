# ais

Decodes recorded AIS ship broadcasts (NMEA 0183 AIVDM sentences) into position and voyage records, and sums up each vessel. It joins interleaved fragments, keeps unavailable values apart from zero, and reports whatever it can't decode by file and line.

## Running it

    stet release -o out/ais
    out/ais examples/harbor.log            # JSON: the records, then the vessels
    out/ais --table examples/harbor.log    # only the vessels, as a table

The last command reports two lines of that log on standard error, and then prints the table:

    examples/harbor.log:4: damaged: the checksum is wrong
    examples/harbor.log:6: incomplete: only fragment 2 of 2 (channel A, sequence 1)
    MMSI       NAME          CATEGORY  MESSAGES   LATITUDE    LONGITUDE    KNOTS  STATUS   DESTINATION  ETA
    351759000  EVER DIADEM   cargo            1    unknown      unknown  unknown  unknown  NEW YORK     05-15 14:00
    367059850  CAPT.J.RIMES  cargo            1  29.543695   -88.810392      8.7  unknown  unknown      unknown
    477553000  unknown       unknown          1  47.582833  -122.345833      0.0  moored   unknown      unknown

Name several logs oldest first, or none to read standard input. The exit code is 0 if nothing was lost but unsupported messages, 1 if anything was damaged, incomplete or ambiguous, and 2 for a wrong option or a log that can't be read. A million lines take about two seconds.

## The JSON

Each line is one object, and its `kind` says what it has.

| `kind` | Message types | Sections |
|-|-|-|
| `position` | 1, 2, 3 (class A), 18, 19 (class B), 27 (long range) | `position`, and for type 19 `ship` |
| `voyage` | 5 | `ship`, `voyage` |
| `static` | 24, parts A and B | `ship` |
| `vessel` | one for each MMSI, in order, after all the records | see below |

A record also has its `file`, `lines`, `channel`, `type` and `mmsi`, and is printed when its last line is read.

- **Unknown is `null`.** A stopped ship has `"speed_knots":0.0`, and one that gave no speed has `"speed_knots":null`. A field that the message type doesn't carry is `null` too. So is a code with no meaning, such as a heading of 400, and then the record's `out_of_range` names the field.
- **The top of a scale means that much or more:** 102.2 knots, a turn of 708.71 degrees a minute, a draught of 25.5 m, 511 m to bow or stern, and 63 m to a side.
- North, east and turns to the right are positive. A ship with no turn indicator may give a `turn` with no rate. An `eta` is in UTC, and has no year.

A vessel's summary counts its `messages`, and its position `reports` as `moving`, `stopped` (a speed of exactly 0) or `unknown_speed`, and gives its `top_speed_knots`. Its `ship` has the latest known value of each particular. `voyage` and `latest_position` are the latest ones, whole, so an old speed or destination never stands in for an unknown one. `last_fix` is the latest known latitude and longitude, with where it was heard. The table takes its coordinates from `last_fix`, and its speed and status from `latest_position`. "Latest" goes by the order of the lines.

## Fragments

Fragments are joined if they're in the same log, agree on address, channel, sequence identifier and count, and arrive in order within 50 lines of the first. Otherwise they're reported as `incomplete`. If a second message begins with the same identifiers while the first is unfinished, both are reported as `ambiguous`, as are any more until they've ended or the window has passed.

`--window LINES` changes the 50. Raise it if a merged feed spreads fragments far apart. Lower it if identifiers come round quickly, as in a log of only voyage messages, where one lost fragment would put the next few in doubt. NOTES.md has the details, and the losses that can't be seen.

## What's left out

- Every other message type is reported as `unsupported`. That includes base stations (4, 11), search-and-rescue aircraft (9), aids to navigation (21), binary and safety messages (6 to 8, 12 to 14, 25, 26) and link management. So are sentences other than VDM and VDO.
- Timestamps and tag blocks around a sentence are skipped, so records have no date, and a tag block's receiver isn't used in joining. Duplicates from several receivers aren't removed.
- These fields aren't decoded: the repeat indicator, special maneuver, RAIM, radio status, class B capability flags, AIS version, type of fixing device, DTE, vendor ID and type 27's latency. A hazardous cargo shows only in the ship type's `code`.

## What's proved, and what's tested

Proved, for every input on which the code returns:
- Joined fragments agree on address, channel, sequence identifier and count, and none is missing, repeated or out of order. A fragment that completes such a set is joined unless its identifiers are marked as in doubt, and a sound fragment never disturbs a set with other identifiers. Deciding what's in doubt and what has expired is only tested.
- A position or voyage message of the standard length is decoded. Its latitude, longitude, speed, course, heading, ETA and draught are what its fields hold (coordinates to the nearest millionth of a degree), and are unknown just when the code is unavailable or meaningless. Taking a field's bits out of the payload, and printing the values, are only tested.
- A message changes no summary but its sender's. Only a speed of zero counts as stopped, and a report with no speed counts as unknown and leaves the top speed alone.

Everything else is only tested: checksums and sentence syntax, the other fields, the rest of the summaries, that damage costs only its own message, that every line is accounted for, and that no input crashes the program. The tests use well-known sample sentences, an encoder of their own, models on generated traffic, and a log of 175,000 lines. Nothing has been compared with another decoder.
