# Notes

## Open questions about the spec
None so far.

## Rules that must always hold
1. I never get a message stitched from fragments whose channel, sequence identifier or numbering disagree.
2. If a set of fragments is incomplete, or could be joined in more than one way, I get a report and no record.
3. A value that the ship didn't give comes out as unknown, and a real zero comes out as zero. That goes for the summaries too.
4. A line with a wrong checksum, or a message of the wrong length, never becomes a record.
5. A damaged line or an unsupported message costs me no other message.
6. Nothing vanishes: each line that isn't blank ends up in one record or one report, with its file and line number.
7. A vessel's summary holds only what that vessel sent.
