#!/usr/bin/env python3
"""Splits random folders on the real disk, and lets the kernel judge the links.

Each package is installed alone with what it requires, and all of its links have to work there.
A build has to stop just when one of its links was broken to begin with. Some builds are for a base
system that has links of its own, and some have extra packages and random parents.
"""
import os
import random
import shutil
import subprocess

POLICY = """
runtime /**
development /**/h /b/**/c
documentation /doc/** /a/doc
language /a/{lang}/** /b/{lang}
fold language 4
"""
NAMES = ["a", "b", "c", "h", "de", "doc"]
SYSTEM_LINKS = {"/h": "/a", "/a/c": "/b/de"}


def random_family(rng):
    """Returns statements that add two extra packages, and give every kind a parent and a limit."""
    kinds = ["development", "documentation", "extra:one", "extra:two"]
    rng.shuffle(kinds)
    kinds = ["runtime", *kinds, "language"]
    lines = ["extra one two\n", "extra:one /c/**\n", "extra:two /**/b/a\n"]
    for at, kind in enumerate(kinds[1:], 1):
        lines += [f"parent {kind} {rng.choice(kinds[:at])}\n", f"fold {kind} {rng.choice([0, 4, 30])}\n"]
    return lines


def make_base_system(root, links):
    """Returns its folders. Its links are relative here, since root isn't the kernel's /."""
    folders = ["/a", "/b", "/b/de"] if links else []
    for folder in [""] + folders:
        os.mkdir(root + folder)
    for path, target in links.items():
        os.symlink(os.path.relpath(target, os.path.dirname(path)), root + path)
    return folders


def stays_inside(root, folder, target):
    """Whether no part of the target leads above root, which the kernel wouldn't treat as /."""
    names = target.split("/")
    stops = (os.path.realpath(os.path.join(folder, *names[:n + 1])) for n in range(len(names)))
    return all((stop + "/").startswith(root + "/") for stop in stops)


def make_build(rng, root, links):
    """Returns whether all of the build's links work."""
    folders = [root] + [root + folder for folder in make_base_system(root, links)]
    for _ in range(40):
        folder = rng.choice(folders)
        path = os.path.join(folder, rng.choice(NAMES))
        if os.path.lexists(path):
            continue
        if rng.random() < 0.5:
            os.mkdir(path)
            folders.append(path)
        else:
            with open(path, "w") as file:
                file.write("x" * rng.randrange(6))

    for _ in range(600):
        folder = rng.choice(folders)
        path = os.path.join(folder, rng.choice(NAMES))
        target = "/".join(rng.choices(NAMES + ["..", "..", "."], k=rng.randint(1, 4)))
        if os.path.lexists(path) or not stays_inside(root, folder, target):
            continue
        is_sound = os.path.exists(os.path.join(folder, target))
        if is_sound or rng.random() < 0.001:
            os.symlink(target, path)
            if not is_sound:
                return False
    return True


def entries(package):
    with open(f"out/{package}.manifest") as file:
        return [line.rstrip("\n").split("\t") for line in file]


def with_requirements(package, found):
    found.add(package)
    with open(f"out/{package}.description") as file:
        required = [line.split()[1] for line in file if line.startswith("Requires: ")]
    for other in required:
        if other not in found:
            with_requirements(other, found)
    return found


def install(packages, root, links):
    """Makes only what the manifests list, so a directory without an owner is an error."""
    make_base_system(root, links)
    listed = [entry for package in packages for entry in entries(package)]
    for kind, _, _, path, *target in sorted(listed, key=lambda entry: entry[3]):
        if kind == "d":
            os.mkdir(root + path)
        elif kind == "l":
            os.symlink(target[0], root + path)
        else:
            open(root + path, "x").close()
    return [entry[3] for entry in listed]


def check(seed, links, has_family):
    """Returns whether the build was split."""
    works = make_build(random.Random(seed), os.path.realpath("stage"), links)
    listing = subprocess.check_output(["find", "stage", "-printf", r"%y\t%m\t%s\t/%P\t%l\n"], text=True)
    with open("list", "w") as file:
        file.write(listing)
    with open("local", "w") as file:
        file.writelines(f"system-link {path} {target}\ndiscard {path}\n" for path, target in links.items())
        if has_family:
            file.writelines(random_family(random.Random(seed)))
    arguments = "foo 1 --listing list --policy ../policy --exceptions local --first-release --out out".split()
    ran = subprocess.run([os.environ["PROGRAM"], *arguments], capture_output=True, text=True)
    assert ran.returncode == (0 if works else 1), (seed, ran.stderr)
    if not works:
        assert " -> " in ran.stderr and not os.path.exists("out"), (seed, ran.stderr)
        return False

    packages = [name[:-len(".manifest")] for name in os.listdir("out") if name.endswith(".manifest")]
    built = [line.split("\t")[3] for line in listing.splitlines()]
    base = ["/", *make_base_system("base", links), *links]
    assert sorted(install(packages, "all", links) + base) == sorted(built), seed
    for package in packages:
        for path in install(with_requirements(package, set()), package, links):
            assert os.path.exists(package + path), (seed, package, path)
    return True


with open("policy", "w") as policy:
    policy.write(POLICY)
for links, has_family in [({}, False), (SYSTEM_LINKS, False), ({}, True)]:
    outcomes = []
    for seed in range(100):
        os.mkdir("work")
        os.chdir("work")
        outcomes.append(check(seed, links, has_family))
        os.chdir("..")
        shutil.rmtree("work")
    assert outcomes.count(True) >= 50 and outcomes.count(False) >= 5, outcomes
