#!/usr/bin/env python3
"""Runs the built program, $PROGRAM, with a standard error that fails in each way that it can."""
import os
import pathlib
import resource
import subprocess

SOUND = "!AIVDM,1,1,,B,177KQJ5000G?tO`K>RA1wUbN0TKH,0*5C"
UNSUPPORTED = "!AIVDM,1,1,,A,4000000000000000000000000000,0*22"
BEGINNING = "!AIVDM,2,1,1,A,55?MbV02;H;s<HtKR20EHE:0@T4@Dn2222222216L961O5Gf0NSQEp6ClRp8,0*1C"

# Each thing that's written to standard error, with lines that cause it and its usual exit code.
CAUSES = [
    (b"unsupported", [UNSUPPORTED, UNSUPPORTED], 0),
    (b"damaged", ["noise"], 1),
    (b"incomplete", [BEGINNING], 1),
    (b"ambiguous", [BEGINNING, BEGINNING], 1),
    (b"left out", [SOUND], 0),
]


def run(lines, options, stderr, **more):
    """A record that's kept follows the lines, so that there's still something to print."""
    return subprocess.run(
        [os.environ["PROGRAM"], "--from", "2027-01-06T05:00:00Z", *options],
        input="\n".join([*lines, f"{SOUND},1799211600"]).encode(),
        stdout=subprocess.PIPE,
        stderr=stderr,
        **more,
    )


def run_with_room(lines, options, room):
    """Standard error is a file that takes only `room` bytes."""
    path = pathlib.Path("reports")
    with path.open("wb") as file:
        result = run(
            lines, options, file,
            preexec_fn=lambda: resource.setrlimit(resource.RLIMIT_FSIZE, (room, room)),
        )
    return result.returncode, result.stdout, path.read_bytes()


def run_with_no_reader(lines, options):
    reader, writer = os.pipe()
    os.close(reader)
    result = run(lines, options, writer)
    os.close(writer)
    return result.returncode, result.stdout


def run_with_full_disk(lines, options):
    with open("/dev/full", "wb") as full:
        result = run(lines, options, full)
    return result.returncode, result.stdout


for word, lines, usual_code in CAUSES:
    for options in ([], ["--table"]):
        whole = run(lines, options, subprocess.PIPE)
        assert word in whole.stderr and b"477553000" in whole.stdout, whole

        for room in range(len(whole.stderr) + 1):
            code = 2 if room < len(whole.stderr) else usual_code
            result = run_with_room(lines, options, room)
            assert result == (code, whole.stdout, whole.stderr[:room]), (word, room, result)

        assert run_with_no_reader(lines, options) == (2, whole.stdout), word
        assert run_with_full_disk(lines, options) == (2, whole.stdout), word

# The same goes for a named log, with no options and nothing else to print.
pathlib.Path("log").write_text(UNSUPPORTED + "\n")
for device, code in (("/dev/null", 0), ("/dev/full", 2)):
    with open(device, "wb") as file:
        assert subprocess.run([os.environ["PROGRAM"], "log"], stderr=file).returncode == code
