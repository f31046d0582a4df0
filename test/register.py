#!/usr/bin/env python3
"""Splits against a register of thousands of sites and a long chain of old codes, with kills."""
import os
import subprocess

import exports
import kills

PROGRAM = os.environ["PROGRAM"]
OPTIONS = ["--checkpoint-bytes", "1000000", "--max-open-files", "13"]
HEADER = b"ring,site\n"
SITES, OLD_CODES, UNKNOWN_CODES = 3000, 50_000, 2500

rows = [b"S%d,\n" % site for site in range(SITES)]
rows += [b"OLD%d,old%d\n" % (step, step + 1) for step in range(OLD_CODES)]
rows.append(b"OLD%d,S0\n" % OLD_CODES)
with open("register.csv", "wb") as file:
    file.write(b"code,now\n" + b"".join(rows))

# The last 12 sites are quiet, and the others keep turning up until the export's end.
records = {b"S%d" % site: [] for site in range(SITES)}
export, rejects, unknown = [HEADER], [b"line,reason,record\n"], {}
for line in range(2, 100 * (SITES - 12)):
    site = b"S%d" % (line // 100)
    cell = [site, b" " + site.lower(), b'"%s\t"' % site][line % 3]
    if line % 7 == 0:
        site, cell = b"S0", b"Old%d" % (line % OLD_CODES)
    elif line % 11 == 0:
        site, cell = None, b"u%d " % (line % UNKNOWN_CODES)
    record = b"R%08d,%s" % (line, cell)
    export.append(record + b"\n")
    if site:
        records[site].append(record + b"\n")
    else:
        rejects.append(b'%d,unknown site code,"%s"\n' % (line, record))
        unknown.setdefault(cell.strip().upper(), []).append(line)
with open("export.csv", "wb") as file:
    file.write(b"".join(export))

expected, summary = {"rejects.csv": b"".join(rejects)}, [b"site,records,bytes\n"]
for site, filed in sorted(records.items()):
    contents = expected["sites/%s.csv" % site.decode()] = HEADER + b"".join(filed)
    summary.append(b"%s,%d,%d\n" % (site, len(filed), len(contents)))
unknown_rows = [b"code,records,first_line\n"] + [
    b"%s,%d,%d\n" % (code, len(unknown[code]), unknown[code][0])
    for code in sorted(unknown, key=lambda code: (-len(unknown[code]), code))
]


def check(folder):
    exports.check(folder, expected)
    for name, lines in [("summary.csv", summary), ("unknown.csv", unknown_rows)]:
        with open(os.path.join(folder, name), "rb") as file:
            assert file.readlines() == lines, name + " differs"


for path in ["sites/S1.csv", "sites/S1000.csv", "sites/S2000.csv", "sites/S2990.csv", "unknown.csv"]:
    run = subprocess.Popen([PROGRAM, "export.csv", "out", "--register", "register.csv"] + OPTIONS)
    kills.when_file_appears(run, "out/" + path)
    if os.path.exists("out/summary.csv"):
        check("out")

# The last run gets the register from a pipe, with its rows the other way round.
run = subprocess.run(
    [PROGRAM, "export.csv", "out", "--register", "/dev/stdin"] + OPTIONS,
    input=b"code,now\n" + b"".join(reversed(rows)),
    stdout=subprocess.PIPE,
    check=True,
)
assert run.stdout.endswith(b"\n3,000 sites, 12 with no records, 2,500 unknown codes\n"), run
assert sorted(os.listdir("out")) == ["checkpoint", "rejects.csv", "sites", "summary.csv", "unknown.csv"]
check("out")

for bad in ["missing.csv", "missing/register.csv", "out", "export.csv"]:
    run = subprocess.run([PROGRAM, "export.csv", "unused", "--register", bad], stderr=subprocess.PIPE)
    assert run.returncode == 2 and b"the register" in run.stderr, run
    assert not os.path.exists("unused")
