"""Makes exports for the scripts, and works out the files that they should give."""
import os
import random

HEADER = b"ring,species,site,date,remarks\n"
BAD_SITES = {b"": b"missing site code", b"../escape": b"unsafe site code"}


def make(record_count, site_count):
    """Returns an export and its files by path. New sites keep turning up until its end."""
    rng = random.Random(1)
    export = [HEADER]
    files = {"rejects.csv": [b"line,reason,record\n"]}
    line = 2
    for ring in range(record_count):
        site = b"S%d" % rng.randrange(1 + min(site_count - 1, ring * site_count // record_count + 50))
        if ring % 997 == 0:
            site = rng.choice(list(BAD_SITES))
        remarks = b'"worn, ""old""\nring"' if ring % 101 == 0 else b"caught in a mist net at dawn"
        record = b"R%08d,Erithacus rubecula,%s,2026-05-01,%s\n" % (ring, site, remarks)
        export.append(record)
        if site in BAD_SITES:
            quoted = record[:-1].replace(b'"', b'""')
            files["rejects.csv"].append(b'%d,%s,"%s"\n' % (line, BAD_SITES[site], quoted))
        else:
            files.setdefault("sites/%s.csv" % site.decode(), [HEADER]).append(record)
        line += record.count(b"\n")
    return b"".join(export), {path: b"".join(parts) for path, parts in files.items()}


def check(folder, expected):
    found = {"rejects.csv"} | {"sites/" + name for name in os.listdir(folder + "/sites")}
    assert found == set(expected), found ^ set(expected)
    for path, contents in expected.items():
        with open(os.path.join(folder, path), "rb") as file:
            assert file.read() == contents, path + " differs"
