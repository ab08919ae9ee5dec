#!/usr/bin/env python3
"""Splits a build with more files than TeX Live, and then tries four upgrades that each take over
nearly all of them: into the documentation package, through a long chain of folds, from a kept
package, and from manifests that had directories in their place."""
import os
import string
import subprocess

FILES, LINKS, EXCEPTIONS = 400_000, 50_000, 10_000
LANGUAGES = [a + b for a in string.ascii_lowercase[:10] for b in string.ascii_lowercase]


def data_file(n):
    return f"/usr/share/foo/set{n % 997}/part{n % 13}/file{n}.dat"


def write(name, lines):
    with open(name, "w") as file:
        file.writelines(line + "\n" for line in lines)


def split(arguments):
    command = [os.environ["PROGRAM"], "foo", *arguments.split(), "--listing", "list", "--policy", "policy"]
    return subprocess.check_output(command, text=True, timeout=120)


write("list", [f"f\t644\t1\t{data_file(n)}" for n in range(FILES)]
      + [f"l\t777\t1\t/usr/include/link{n}\t../..{data_file(n)}" for n in range(LINKS)]
      + [f"f\t644\t1\t/usr/share/locale/{language}/foo.mo" for language in LANGUAGES])
write("policy", ["system /usr /usr/* /usr/share/locale/*", "runtime /**", "development /usr/include/**",
                 "language /usr/share/locale/{lang}/**"] + [f"discard /**/*.tmp{n}" for n in range(50)])
write("local", ["documentation /usr/share/foo/**"] + [f"runtime {data_file(n)}" for n in range(EXCEPTIONS)])

split("1 --first-release --out first")
summary = split("2 --exceptions local --previous first --out second")

files = {line.split()[0]: line.split()[1] for line in summary.splitlines()}
assert files["foo"] == str(EXCEPTIONS) and files["foo-dev"] == str(LINKS), summary
assert files["foo-doc"] == str(FILES - EXCEPTIONS), summary
assert all(files[f"foo-lang-{language}"] == "1" for language in LANGUAGES), summary
with open("second/foo-doc.description") as description:
    taken = {line.strip() for line in description if line.endswith(".dat\n")}
assert taken == {data_file(n) for n in range(EXCEPTIONS, FILES)}

# Each set becomes an extra package, a child of the one before it, and all but the first are folded.
SETS = 997
write("chain", [f"extra s{n}\nextra:s{n} /usr/share/foo/set{n}/**\nrequire-external extra:s{n} other{n}" for n in range(SETS)]
      + [f"parent extra:s{n} extra:s{n - 1}\nfold extra:s{n} {FILES}" for n in range(1, SETS)])
summary = split("3 --exceptions chain --previous first --out third")
assert ["foo-s0", str(FILES), str(FILES)] in [line.split() for line in summary.splitlines()], summary
assert summary.count(" is folded into foo-s0\n") == SETS - 1, summary
with open("third/foo-s0.description") as description:
    required = {line.split()[1] for line in description if line.startswith("Requires: ")}
assert required == {f"other{n}" for n in range(SETS)}

# The runtime package is renamed and the old one kept, so every file is taken from it, but no directory.
write("keeping", ["name runtime foo2", "keep {name}"] + [f"keep *other{n}-?" for n in range(EXCEPTIONS)])
summary = split("4 --exceptions keeping --previous first --out fourth")
assert summary.endswith(f"\n{FILES:,} takeovers declared\nfoo is kept\n"), summary
with open("fourth/foo2.description") as description:
    assert "Obsoletes:" not in description.read()

# Each file used to be a directory that no line lists, and each set a link where the base system now has one.
os.mkdir("inverted")
write("inverted/index", ["program foo", "version 0", "runtime old", "package old", "package links"])
write("inverted/old.manifest", [f"f\t644\t1\t{data_file(n)}/a/b" for n in range(FILES)])
write("inverted/links.manifest", [f"l\t777\t1\t/usr/share/foo/set{n}\tx" for n in range(SETS)])
write("sets", ["system /usr/share/foo/*"])
summary = split("5 --exceptions sets --previous inverted --out fifth")
assert summary.endswith(f"\n{FILES + SETS:,} takeovers declared\n"), summary
