// What a record looks like. These tests spell their JSON out, since it's what they are about.
import server/scenarios { CommandResult, run_command }
import /src/main { run_for_records, with_tool }
import /src/samples { moored, voyage_end, voyage_start }
import /src/transmitter { Motion, Particulars, sealed, sentence_of }
import ./expected { moored_record }

test "a message becomes a line of JSON" with scenarios {
  with_tool(() => {
    expect run_for_records(each("", "-"), input: moored) == CommandResult {
      stdout: `{"kind":"position","file":"-","lines":[1],"time":null,"receiver":null,`
        + `"channel":"B","type":1,"mmsi":"477553000",`
        + `"position":{"latitude":47.582833,"longitude":-122.345833,"is_accurate":false,`
        + `"speed_knots":0.0,"course_degrees":51.0,"heading_degrees":181,"status":"moored",`
        + `"turn":"straight","turn_degrees_per_minute":0.00,"utc_second":15,"fix_mode":null}}`
        + "\n",
    }
  })
}

test "unknown values are null" with scenarios {
  with_tool(() => {
    expect run_for_records("", input: sentence_of(Motion { heading: 400 }.class_a())).stdout
      == `{"kind":"position","file":"-","lines":[1],"time":null,"receiver":null,`
        + `"channel":"A","type":1,"mmsi":"002345678",`
        + `"position":{"latitude":null,"longitude":null,"is_accurate":false,"speed_knots":null,`
        + `"course_degrees":null,"heading_degrees":null,"status":null,"turn":null,`
        + `"turn_degrees_per_minute":null,"utc_second":null,"fix_mode":null},`
        + `"out_of_range":["heading"]}`
        + "\n"
  })
}

test "a real voyage message" with scenarios {
  with_tool(() => {
    expect run_for_records("", input: "{voyage_start}\n{voyage_end}\n") == CommandResult {
      stdout: `{"kind":"voyage","file":"-","lines":[1,2],"time":null,"receiver":null,`
        + `"channel":"A","type":5,"mmsi":"351759000",`
        + `"ship":{"name":"EVER DIADEM","call_sign":"3FOF8","imo":9134270,`
        + `"official_number":null,"ship_type":{"code":70,"category":"cargo"},`
        + `"dimensions":{"length_meters":295,"beam_meters":32,`
        + `"to_bow":225,"to_stern":70,"to_port":1,"to_starboard":31},"mother_ship_mmsi":null},`
        + `"voyage":{"destination":"NEW YORK","eta":{"month":5,"day":15,"hour":14,"minute":0},`
        + `"draught_meters":12.2}}`
        + "\n",
    }
  })
}

test "each kind of record is named, and what it doesn't know is null" with scenarios {
  with_tool(() => {
    sent = Particulars { mmsi: 0, name: `"A\B"`, distances: [0, 9, 0, 0] }
    start = `"file":"-","lines":[1],"time":null,"receiver":null,"channel":"A",`
    ship = `"mmsi":null,"ship":{"name":"\"A\\B\"","call_sign":null,"imo":null,`
      + `"official_number":null,"ship_type":null,"dimensions":`
    expect run_command("", input: sentence_of(sent.part_a())).stdout
      == `{"kind":"static",` + "{start}\"type\":24,{ship}" + `null,"mother_ship_mmsi":null}}` + "\n"
    expect run_command("", input: sentence_of(sent.voyage())).stdout
      == `{"kind":"voyage",`
        + "{start}\"type\":5,{ship}"
        + `{"length_meters":9,"beam_meters":null,"to_bow":null,"to_stern":null,"to_port":null,`
        + `"to_starboard":null},"mother_ship_mmsi":null},"voyage":{"destination":null,`
        + `"eta":{"month":null,"day":null,"hour":null,"minute":null},"draught_meters":null}}`
        + "\n"

    both = run_for_records("", input: sentence_of(sent.with_position(Motion {}))).stdout
    expect both.starts_with(`{"kind":"position",`)
    expect both.contains(`,"position":{`) and both.contains(`,"ship":{`)
  })
}

test "an empty channel or sequence identifier is printed as missing" with scenarios {
  with_tool(() => {
    input = sealed("AIVDM,1,1,,,177KQJ5000G?tO`K>RA1wUbN0TKH,0") + "\n" + sealed("AIVDM,2,1,,,1,0")
    expect run_for_records("", input) == CommandResult {
      exit_code: 1,
      stdout: moored_record([1]).replace(`"B"`, "null"),
      stderr: "-:2: incomplete: only fragment 1 of 2 (channel none, sequence none)\n",
    }
  })
}

test "every field that's out of range is named" with scenarios {
  with_tool(() => {
    input = sentence_of(Motion { course: 3601, heading: 400 }.class_a())
    expect run_for_records("", input).stdout
      .ends_with(`"out_of_range":["course","heading"]}` + "\n")
  })
}
