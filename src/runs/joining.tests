// Which fragments are joined, and how the others are reported.
import server/scenarios { CommandResult, write_file }
import /src/main { run_for_records, run_for_table, with_tool }
import /src/samples { moored, moored_fragments }
import /src/transmitter { fragments_of, halves_of, heard_at, tag_block }
import ./expected { Row, ambiguity, moored_record, table_of }
import ./ships {
  alpha, alpha_row, alphas, bravo, bravo_row, bravos, bystander, bystander_row, charlie,
  charlie_row, delta, delta_row,
}

test "fragments are joined across other traffic, within the window" with scenarios {
  (first, second) = moored_fragments()
  with_tool(() => {
    input = "{first}\n{moored}\n{second}\n"
    expect run_for_records("", input)
      == CommandResult { stdout: moored_record([2]) + moored_record([1, 3]) }

    expect run_for_records("--window 1", input) == CommandResult {
      exit_code: 1,
      stdout: moored_record([2]),
      stderr: "-:1: incomplete: only fragment 1 of 2 (channel B, sequence 7)\n"
        + "-:3: incomplete: only fragment 2 of 2 (channel B, sequence 7)\n",
    }

    expect run_for_records("--window 0", input).exit_code == 2
  })
}

test "the window is 50 lines, and blank and damaged lines count" with scenarios {
  (first, second) = moored_fragments()
  with_tool(() => {
    filler = each("\n", "noise\n")
    expect run_for_records("", input: "{first}\n{filler.repeat(49)}{second}").stdout
      == moored_record([1, 51])
    expect run_for_records("", input: "{first}\n{filler.repeat(50)}{second}").stdout == ""
  })
}

test "an ending may be on the window's last line, and no later" with scenarios {
  with_tool(() => {
    late = halves_of(bravo.voyage(), sequence: "2")
    log = [alphas.start, bystander, alphas.end, late.start, "", bystander, late.end]
    expect run_for_table(log, "--window 2") == CommandResult {
      exit_code: 1,
      stdout: table_of([alpha_row, Row { ..bystander_row, messages: 2 }]),
      stderr: "-:4: incomplete: only fragment 1 of 2 (channel A, sequence 2)\n"
        + "-:7: incomplete: only fragment 2 of 2 (channel A, sequence 2)\n",
    }
  })
}

test "an ambiguous set is reported" with scenarios {
  (first, second) = moored_fragments()
  with_tool(() => {
    expect run_for_records("", input: "{first}\n{first}\n{second}\n") == CommandResult {
      exit_code: 1,
      stderr: "-:1,2: ambiguous: more than one message could own fragments 1, 1 of 2"
        + " (channel B, sequence 7)\n"
        + "-:3: ambiguous: more than one message could own fragment 2 of 2"
        + " (channel B, sequence 7)\n",
    }
  })
}

test "fragments from different logs or different addresses aren't joined" with scenarios {
  with_tool(() => {
    write_file("a", moored_fragments().0)
    write_file("b", moored_fragments().1)
    expect run_for_records("a b") == CommandResult {
      exit_code: 1,
      stderr: "a:1: incomplete: only fragment 1 of 2 (channel B, sequence 7)\n"
        + "b:1: incomplete: only fragment 2 of 2 (channel B, sequence 7)\n",
    }

    expect run_for_records(
      "",
      input: "{moored_fragments().0}\n{moored_fragments("AIVDO").1}",
    ).stdout == ""
  })
}

test "a damaged ending loses only its own message" with scenarios {
  (first, second) = moored_fragments()
  with_tool(() => {
    expect run_for_records("", input: "{first}\n{second[..20]}\n{first}\n{second}\n")
      == CommandResult {
        exit_code: 1,
        stdout: moored_record([3, 4]),
        stderr: "-:2: damaged: the sentence doesn't end with a checksum\n"
          + "-:1: incomplete: only fragment 1 of 2 (channel B, sequence 7)\n",
      }
  })
}

test "a damaged ending frees its identifiers, but a damaged beginning holds them" with scenarios {
  with_tool(() => {
    charlies = halves_of(charlie.voyage())
    cut_beginning = halves_of(bravo.voyage(), sequence: "2").start.first_bytes(30)
    deltas = halves_of(delta.voyage(), sequence: "2")
    log: List<Text> = [
      alphas.start,
      alphas.end[..20],
      charlies.start,
      charlies.end,
      cut_beginning,
      deltas.start,
      deltas.end,
    ]
    expect run_for_table(log) == CommandResult {
      exit_code: 1,
      stdout: table_of([charlie_row]),
      stderr: "-:2: damaged: the sentence doesn't end with a checksum\n"
        + "-:1: incomplete: only fragment 1 of 2 (channel A, sequence 1)\n"
        + "-:5: damaged: the sentence doesn't end with a checksum\n"
        + ambiguity("6", "fragment 1 of 2", sequence: 2)
        + ambiguity("7", "fragment 2 of 2", sequence: 2),
    }
  })
}

test "halves that name different receivers aren't joined" with scenarios {
  with_tool(() => {
    log = [
      heard_at("05:00:00", alphas.start, receiver: "north"),
      tag_block("s:east") + bystander,
      heard_at("05:00:01", bravos.end, receiver: "south"),
    ]
    expect run_for_table(log) == CommandResult {
      exit_code: 1,
      stdout: table_of([bystander_row]),
      stderr: ambiguity("1,3", "fragments 1, 2 of 2"),
    }
  })
}

test "halves that name different groups aren't joined" with scenarios {
  with_tool(() => {
    log = [
      tag_block("g:1-2-41,s:north") + alphas.start,
      tag_block("g:2-2-42") + bravos.end,
      bystander,
    ]
    expect run_for_table(log) == CommandResult {
      exit_code: 1,
      stdout: table_of([bystander_row]),
      stderr: ambiguity("1,2", "fragments 1, 2 of 2"),
    }
  })
}

test "a fragment that names nothing doesn't tie two receivers together" with scenarios {
  with_tool(() => {
    alpha_thirds = fragments_of(alpha.voyage(), size: 30)
    log = [
      heard_at("05:00:00", tag_block("s:north") + alpha_thirds[0]),
      alpha_thirds[1],
      tag_block("s:south") + fragments_of(bravo.voyage(), size: 30)[2],
      bystander,
    ]
    expect run_for_table(log) == CommandResult {
      exit_code: 1,
      stdout: table_of([bystander_row]),
      stderr: ambiguity("1,2,3", "fragments 1, 2, 3 of 3"),
    }
  })
}

test "halves are joined if they name the same receiver and group, or one names nothing"
    with scenarios {
  with_tool(() => {
    (charlies, deltas) = (halves_of(charlie.voyage()), halves_of(delta.voyage()))
    log = [
      tag_block("s:north") + alphas.start,
      tag_block("s:north") + alphas.end,
      tag_block("g:1-2-41,s:south") + bravos.start,
      tag_block("g:2-2-41") + bravos.end,
      tag_block("s:east") + charlies.start,
      charlies.end,
      tag_block("s:") + deltas.start,
      tag_block("s:west") + deltas.end,
    ]
    expect run_for_table(log)
      == CommandResult { stdout: table_of([alpha_row, bravo_row, charlie_row, delta_row]) }
  })
}

test "halves that name different stations aren't joined" with scenarios {
  with_tool(() => {
    charlies = halves_of(charlie.voyage(), sequence: "2")
    deltas = halves_of(delta.voyage(), sequence: "3")
    log = [
      alphas.start + ",r003669945,1799211600",
      bravos.end + ",r003669946,1799211601",
      charlies.start + ",d-080,b003669710,1799211602",
      charlies.end + ",d-083,b003669710,1799211602",
      tag_block("s:north") + deltas.start + ",rssi80,1799211603",
      deltas.end + ",rssi83,r003669945,1799211603",
    ]
    expect run_for_table(log) == CommandResult {
      exit_code: 1,
      stdout: table_of([charlie_row, delta_row]),
      stderr: ambiguity("1,2", "fragments 1, 2 of 2"),
    }
  })
}

test "halves whose older tags name different groups aren't joined" with scenarios {
  with_tool(() => {
    charlies = halves_of(charlie.voyage(), sequence: "2")
    log = [
      tag_block("1G2:41") + alphas.start,
      tag_block("2G2:42") + bravos.end,
      tag_block("1G2:43") + charlies.start,
      tag_block("2G2:43") + charlies.end,
    ]
    expect run_for_table(log) == CommandResult {
      exit_code: 1,
      stdout: table_of([charlie_row]),
      stderr: ambiguity("1,2", "fragments 1, 2 of 2"),
    }
  })
}

test "fragments that are more than 5 seconds apart aren't joined" with scenarios {
  with_tool(() => {
    charlies = halves_of(charlie.voyage(), sequence: "2")
    bravo_thirds = fragments_of(bravo.voyage(), size: 30, sequence: "3")
    deltas = halves_of(delta.voyage(), sequence: "4")
    log = [
      heard_at("05:00:00", alphas.start),
      heard_at("05:00:06", bravos.end),
      heard_at("05:00:10", charlies.start),
      heard_at("05:00:15", charlies.end),
      heard_at("05:00:26", bravo_thirds[0]),
      bravo_thirds[1],
      heard_at("05:00:20", bravo_thirds[2]),
      heard_at("05:00:30", deltas.start),
      deltas.end,
    ]
    expect run_for_table(log) == CommandResult {
      exit_code: 1,
      stdout: table_of([charlie_row, delta_row]),
      stderr: ambiguity("1,2", "fragments 1, 2 of 2")
        + ambiguity("5,6,7", "fragments 1, 2, 3 of 3", sequence: 3),
    }
  })
}
