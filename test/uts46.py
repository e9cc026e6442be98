#!/usr/bin/env python3
"""Compares the host that each character gives with the UTS 46 table in Python's idna package.

If one were mapped differently, a name could be matched as one host and then reached as another.
"""
import os
import re
import subprocess
import sys
import tempfile

JOINERS = {0x200C, 0x200D}

# Browsers refuse these ideographic description characters, so no name with one can be registered.
DESCRIPTIONS = {*range(0x2FF0, 0x3000), 0x31EF}


def skip(reason):
    with open(os.environ["SKIP_FILE"], "w") as file:
        file.write(reason)
    sys.exit(0)


try:
    import idna
    import idna.uts46data
except ImportError:
    skip("Python's idna package isn't installed")


def run_each_character():
    with tempfile.TemporaryDirectory() as folder:
        program = os.path.join(folder, "each_character")
        build = ["stet", "build", "tests/each_character.stet", "--dev", "-o", program]
        subprocess.run(build, check=True)
        version, *lines = subprocess.check_output([program], text=True).splitlines()
    return version, {int(code): host for code, host in map(str.split, lines)}


def encode(label):
    return label if label.isascii() else "xn--" + label.encode("punycode").decode()


def expected_host(code):
    name = f"a{chr(code)}b.com"
    if code not in DESCRIPTIONS:
        try:
            name = idna.uts46_remap(name, std3_rules=False, transitional=False)
        except idna.IDNAError:
            return None

    # The package refuses invisible characters, which browsers drop or keep.
    if name == "ab.com" or code in JOINERS:
        return None
    host = ".".join(map(encode, name.split(".")))
    return host if re.fullmatch(r"[a-z0-9_.-]+", host) else None


version, hosts = run_each_character()
if version != idna.uts46data.__version__:
    skip(f"Stet has Unicode {version}, and Python's idna has {idna.uts46data.__version__}")

wrong = [code for code in range(0x110000) if hosts.get(code) != expected_host(code)]
for code in wrong[:20]:
    print(f"U+{code:04X} gives {hosts.get(code)}, and should give {expected_host(code)}")
sys.exit(1 if wrong else 0)
