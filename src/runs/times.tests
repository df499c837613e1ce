// Where a record's time comes from.
import server/scenarios { CommandResult }
import /src/main { run_for_records, run_for_table, with_tool }
import /src/samples { moored }
import /src/transmitter { sentence_of, tag_block }
import ./expected { RecordJson, Row, moored_position, moored_record, table_of }
import ./ships { at_berth, at_berth_row }

test "a record has its time and its receiver, whatever bytes name it" with scenarios {
  with_tool(() => {
    input = concat([`2027-01-06 05:00:00 \s:pier "7"`, [0xff], `*00\`, "{moored}\n{moored}\n"])
    first = RecordJson {
      lines: [1],
      time: "05:00:00",
      receiver: `pier \"7\"�`,
      channel: "B",
      mmsi: 477_553_000,
    }

    expect run_for_records("", input)
      == CommandResult { stdout: first.position(moored_position) + moored_record([2]) }
  })
}

// What a logger writes around a sentence, and the time that the record should get from it.
data Stamp { before: Text = "", after: Text = "", time: Text? }

// Each stamp is on a report from a different ship, in one log.
fn expect_times(stamps: [Stamp]) {
  var log = List<Text>(), rows = List<Row>()
  for at, stamp in stamps {
    log.push(stamp.before + sentence_of(at_berth(mmsi: at + 1).class_a()) + stamp.after)
    rows.push(at_berth_row(mmsi: at + 1, fix_time: stamp.time))
  }

  expect run_for_table(log) == CommandResult { stdout: table_of(rows) }
}

test "a line's time may be in a tag block, at its start or at its end" with scenarios {
  with_tool(() => expect_times([
    Stamp { before: tag_block("c:1799211600"), time: "05:00:00" },
    Stamp { before: tag_block("c:1799211601999"), time: "05:00:01" },
    Stamp { before: "2027-01-06 05:00:02 ", time: "05:00:02" },
    Stamp { before: "2027-01-06T05:00:03.900Z,", time: "05:00:03" },
    Stamp { before: "2027-01-05T23:30:04-05:30\t", time: "05:00:04" },
    Stamp { after: ",north,1799211605\r", time: "05:00:05" },
    Stamp {
      before: "2027-01-06 09:00:00 " + tag_block("c:1799211606"),
      after: ",1799221599",
      time: "05:00:06",
    },
    Stamp { before: "2028-02-29 23:59:59;", after: ",1799211600", time: "2028-02-29T23:59:59Z" },
    Stamp { time: none },
  ]))
}

test "a bad time is ignored, with no report" with scenarios {
  with_tool(() => expect_times([
    Stamp { before: `\c:1799211600*00\`, time: none },
    Stamp { before: `\c:1799211600*00\`, after: ",1799211602", time: "05:00:02" },
    Stamp { before: `\c:1799211600\`, time: none },
    Stamp { before: tag_block("c:0000000000"), time: none },
    Stamp { before: tag_block("c:17992116005"), time: none },
    Stamp { before: "2027-02-29 05:00:00 ", time: none },
    Stamp { before: "2027-01-06 05:00:00 PM ", time: none },
    Stamp { before: "2000-01-01T00:30:00+01:00 ", time: none },
    Stamp { after: ",1799211600,north", time: none },
    Stamp { after: ",4102444799", time: "2099-12-31T23:59:59Z" },
    Stamp { after: ",4102444800", time: none },
  ]))
}
