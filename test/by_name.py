#!/usr/bin/env python3
"""Gives thousands of files awkward names on a real disk, with kills."""
import os
import subprocess

import exports
import kills

PROGRAM = os.environ["PROGRAM"]
OPTIONS = ["--register", "register.csv", "--checkpoint-bytes", "1000000", "--max-open-files", "13"]
SITES = 2000


def name_of(site):
    return [
        b"St Abb's Head %d" % site,
        b'"Spurn", the Point %d' % site,
        ("Ynys Môn %d" % site).encode(),
        ("Ynys Môn %d" % site).encode("latin-1"),
        ("\U0010fef4 %d" % site).encode(),  # This is how Stet spells a byte that isn't UTF-8.
        b"-N\\S: *?%d." % site,
        (b"%d" % site).ljust(251, b"\xf4"),
    ][site % 7]


def path_of(site):
    return os.fsdecode(b"sites/%s.csv" % name_of(site))


def read(path):
    with open(path, "rb") as file:
        return file.read()


export, files = exports.make(100_000, SITES - 10)
with open("export.csv", "wb") as file:
    file.write(export)
with open("register.csv", "wb") as file:
    file.write(b"code,name\n")
    file.writelines(b'S%d,"%s"\n' % (site, name_of(site).replace(b'"', b'""')) for site in range(SITES))

command = [PROGRAM, "export.csv", "by-name", "--by-name"] + OPTIONS
for site in [1, 500, 1000, 1500, SITES - 5]:
    kills.when_file_appears(subprocess.Popen(command), "by-name/" + path_of(site))

totals = subprocess.check_output(command)
expected = {path_of(site): files.get("sites/S%d.csv" % site, exports.HEADER) for site in range(SITES)}
exports.check("by-name", {**expected, "rejects.csv": files["rejects.csv"]})

assert totals == subprocess.check_output([PROGRAM, "export.csv", "by-code"] + OPTIONS)
for report in ["summary.csv", "unknown.csv"]:
    assert read("by-name/" + report) == read("by-code/" + report), report + " differs"
