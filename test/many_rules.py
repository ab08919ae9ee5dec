#!/usr/bin/env python3
"""Splits a build like TeX Live's, with a rule for each of thousands of packages. A wildcard in those
rules may change neither the release nor, by much, the time that it takes."""
import filecmp
import os
import resource
import shutil
import subprocess

FILES, PACKAGES = 450_000, 4_800
ROOT = "/usr/share/texmf-dist"
TOPS = ["tex", "doc", "source", "fonts"]
MAX_SLOWDOWN = 5

# The name that tells the rules apart may come anywhere, beside names that they all have.
WILD = [
    f"{ROOT}/*/*/pkgN/**",
    f"{ROOT}/**/pkgN/**",
    f"{ROOT}/*/latex/pkgN/**",
    "/**/latex/pkgN/** /**/latex/pkgN/*.sty",
    f"{ROOT}/**/pkgN/** {ROOT}/**/pkgN/**/latex",
    f"{ROOT}/**/pkgN/**\nsystem /**/pkgN/none",
]


def split(patterns, out):
    """Returns the processor time that it took, which other programs' load hardly changes."""
    with open("policy", "w") as policy:
        policy.write(f"system {ROOT}\nruntime /**\n")
        for n in range(PACKAGES):
            policy.write(f"extra pkg{n}\nextra:pkg{n} {patterns}\n".replace("pkgN", f"pkg{n}"))

    before = resource.getrusage(resource.RUSAGE_CHILDREN).ru_utime
    command = [os.environ["PROGRAM"], *f"tex 1 --listing list --policy policy --first-release --out {out}".split()]
    subprocess.run(command, check=True, stdout=subprocess.DEVNULL, timeout=60)
    return resource.getrusage(resource.RUSAGE_CHILDREN).ru_utime - before


with open("list", "w") as listing:
    for n in range(FILES):
        listing.write(f"f\t644\t1\t{ROOT}/{TOPS[n // PACKAGES % 4]}/latex/pkg{n % PACKAGES}/file{n}.sty\n")

spelled_out = split(" ".join(f"{ROOT}/{top}/latex/pkgN/**" for top in TOPS), "expected")
names = sorted(os.listdir("expected"))
for pattern in WILD:
    seconds = split(pattern, "out")
    assert seconds < MAX_SLOWDOWN * spelled_out, f"{pattern}: {seconds:.1f} s, against {spelled_out:.1f} s"
    assert sorted(os.listdir("out")) == names, pattern
    assert filecmp.cmpfiles("expected", "out", names, shallow=False)[0] == names, pattern
    shutil.rmtree("out")
