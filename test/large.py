#!/usr/bin/env python3
"""Runs the built program, $PROGRAM, on large logs, and checks every record that it prints."""
import datetime
import functools
import json
import operator
import os
import random
import subprocess

CHARACTERS = "0123456789:;<=>?@ABCDEFGHIJKLMNOPQRSTUVW`abcdefghijklmnopqrstuvw"


def sealed(body):
    return f"!{body}*{functools.reduce(operator.xor, body.encode()):02X}"


def armored(fields):
    bits = "".join(f"{value % 2**width:0{width}b}" for value, width in fields)
    bits += "0" * (-len(bits) % 6)
    return "".join(CHARACTERS[int(bits[at:at + 6], 2)] for at in range(0, len(bits), 6))


def run(lines, *options):
    result = subprocess.run(
        [os.environ["PROGRAM"], *options], input="\n".join(lines), capture_output=True, text=True
    )
    printed = [json.loads(line) for line in result.stdout.splitlines()]
    return result.returncode, printed, result.stderr.splitlines()


def position(mmsi, speed):
    payload = armored([(1, 6), (0, 2), (mmsi, 30), (0, 12), (speed, 10), (0, 108)])
    return sealed(f"AIVDM,1,1,,B,{payload},0")


def voyage(mmsi, sequence):
    """The destination names the sender, and lies across the two fragments."""
    destination = [(ord(character), 6) for character in f"{mmsi:020}"]
    payload = armored([(5, 6), (0, 2), (mmsi, 30), (0, 264), *destination, (0, 2)])
    return (
        sealed(f"AIVDM,2,1,{sequence},A,{payload[:60]},0"),
        sealed(f"AIVDM,2,2,{sequence},A,{payload[60:]},2"),
    )


def busy_day():
    """A receiver goes round its ten sequence identifiers, and one line in a hundred is damaged."""
    rng = random.Random(1)
    lines, expected, damaged = [], {}, set()
    for turn in range(25_000):
        mmsi = 200_000_000 + rng.randrange(5000)
        first, second = voyage(mmsi, turn % 10)
        lines.append(first)
        start = len(lines)
        for _ in range(5):
            sender, speed = 200_000_000 + rng.randrange(5000), rng.choice([0, 123, 1023])
            lines.append(position(sender, speed))
            expected[(len(lines),)] = (str(sender), None if speed == 1023 else speed / 10)
        lines.append(second)
        expected[(start, len(lines))] = (str(mmsi), f"{mmsi:020}")

    for index in rng.sample(range(len(lines)), len(lines) // 100):
        lines[index] = lines[index][:rng.randrange(1, len(lines[index]))]
        damaged.add(index + 1)
    expected = {where: value for where, value in expected.items() if damaged.isdisjoint(where)}

    code, printed, reports = run(lines)
    assert code == 1, code
    assert expected == {
        tuple(record["lines"]): (
            record["mmsi"],
            record["voyage"]["destination"] if "voyage" in record else record["position"]["speed_knots"],
        )
        for record in printed
        if record["kind"] != "vessel"
    }
    assert damaged == {int(report.split(":")[1]) for report in reports if ": damaged: " in report}
    assert sum(item["messages"] for item in printed if item["kind"] == "vessel") == len(expected)


def merged_feed():
    """Five receivers each go round their own sequence identifiers, and lose one line in ten."""
    rng = random.Random(2)
    lines = []
    for turn in range(5000):
        # A receiver's identifier comes round only after the window, but another's may be the same.
        heard = [voyage(200_000_000 + rng.randrange(5000), (turn + n // 2) % 10) for n in range(5)]
        for half in (0, 1):
            for receiver in rng.sample(range(5), 5):
                if rng.random() >= 0.1:
                    lines.append(f"\\s:{receiver}*00\\{heard[receiver][half]}")

    code, printed, _ = run(lines)
    records = [record for record in printed if record["kind"] == "voyage"]
    assert code == 1 and len(records) > 1000, (code, len(records))
    assert all(record["voyage"]["destination"] == record["mmsi"].zfill(20) for record in records)


def time_text(seconds):
    return datetime.datetime.fromtimestamp(seconds, datetime.timezone.utc).strftime("%FT%TZ")


def stamped(line, seconds, rng):
    """Writes a time in any of the three places."""
    zone = datetime.timezone(datetime.timedelta(minutes=rng.randrange(-1439, 1440)))
    return rng.choice([
        f"\\{sealed(f'c:{seconds:010}')[1:]}\\{line}",
        f"{datetime.datetime.fromtimestamp(seconds, zone).isoformat()} {line}",
        f"{line},{seconds:010}999",
    ])


def a_century():
    """Python's calendar checks the program's, on every day from 2000 through 2099."""
    rng = random.Random(3)
    times = [day + rng.randrange(86_400) for day in range(946_684_800, 4_102_444_800, 86_400)]
    rng.shuffle(times)
    line = position(200_000_000, 0)
    code, (*records, vessel), reports = run([stamped(line, time, rng) for time in times])
    assert (code, reports) == (0, [])
    assert [record["time"] for record in records] == [time_text(time) for time in times]
    assert vessel["first_heard"] == time_text(min(times))
    assert vessel["last_heard"] == vessel["last_fix"]["heard_at"]["time"] == time_text(max(times))


def one_message_repeats():
    """Two million copies, in pairs that are 10 seconds apart and over 10 from any other pair."""
    times = [1_799_211_600 + 21 * pair + late for pair in range(1_000_000) for late in (0, 10)]
    line = position(200_000_000, 0)
    for order in (times, times[::-1], random.Random(4).sample(times, len(times))):
        result = subprocess.run(
            [os.environ["PROGRAM"], "--table", "--dedupe", "10"],
            input="".join(f"{line},{time}\n" for time in order),
            capture_output=True,
            text=True,
            timeout=60,
        )
        assert (result.returncode, result.stderr) == (0, "")
        assert result.stdout.splitlines()[1].split()[3] == "1000000"


def one_hour_of_a_day():
    """A shuffled day has two copies of a message for each second, and one more with no time."""
    rng = random.Random(5)
    midnight = 1_799_193_600
    hour = range(midnight + 5 * 3600, midnight + 6 * 3600)
    ships = [position(200_000_000 + ship, 0) for ship in range(10)]
    heard = [
        (ships[time % 10], known)
        for time in range(midnight, midnight + 86_400)
        for known in (time, time, None)
    ]
    rng.shuffle(heard)
    lines = [line if time is None else stamped(line, time, rng) for line, time in heard]

    code, printed, reports = run(
        lines, "--dedupe", "0", "--from", time_text(hour.start), "--until", time_text(hour.stop)
    )
    records, vessels = printed[:-10], printed[-10:]
    assert code == 0, code
    assert reports == ["ais: left out 165600 outside the stretch and 86400 with no time"]
    assert [(record["lines"], record["time"]) for record in records] == [
        ([number], time_text(time))
        for number, (_, time) in enumerate(heard, 1)
        if time is not None and time in hour
    ]
    assert [(vessel["messages"], vessel["first_heard"], vessel["last_heard"]) for vessel in vessels] == [
        (360, time_text(hour[ship]), time_text(hour[ship - 10])) for ship in range(10)
    ]


def many_open_sets():
    lines = [sealed(f"AIVDM,2,1,{sequence},A,5,0") for sequence in range(200_000)]
    code, printed, reports = run(lines, "--window", "100000")
    assert (code, printed, len(reports)) == (1, [], len(lines))


def long_lines():
    lines = ["x" * 20_000_000, sealed(f"AIVDM,1,1,,A,{'1' * 2_000_000},0"), position(1, 0)]
    code, printed, reports = run(lines)
    assert (code, printed[0]["lines"], len(reports)) == (1, [3], 2)

    first, second = voyage(200_000_000, 1)
    many_tags = "\\c:1," * 1_000_000 + "s:north\\"
    code, printed, reports = run([many_tags + first, "\\s:south\\" + second])
    assert (code, printed, len(reports)) == (1, [], 1)

    # Millions of near misses come before a $ sentence, an older group tag and a station.
    code, printed, reports = run([
        "$AAAA" * 2_000_000 + "," + position(1, 0),
        "\\" + "1G:1," * 2_000_000 + "1G2:41\\" + first,
        "\\2G2:42\\" + second,
        voyage(1, 2)[0] + ",r1-" * 2_000_000 + ",r1",
        voyage(1, 2)[1] + ",r2",
    ])
    assert (code, printed) == (1, [])
    assert [report.split(": ")[:2] for report in reports] == [
        ["-:1", "damaged"], ["-:2,3", "ambiguous"], ["-:4,5", "ambiguous"]
    ]


busy_day()
merged_feed()
a_century()
one_message_repeats()
one_hour_of_a_day()
many_open_sets()
long_lines()
