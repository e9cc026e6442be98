#!/usr/bin/env python3
"""Runs README.md's examples as they're shown, in a new program that has added the package."""
import pathlib
import re
import subprocess
import tempfile

package = pathlib.Path.cwd()
readme = (package / "README.md").read_text(encoding="utf-8")
examples = re.findall(r"^```stet\n(.*?)^```$", readme, re.DOTALL | re.MULTILINE)
assert examples and all('\ntest "' in example for example in examples), "an example has no test"

with tempfile.TemporaryDirectory() as folder:
    program = pathlib.Path(folder, "program")
    subprocess.run(["stet", "new", program, "tool", "empty"], check=True)
    subprocess.run(["stet", "add", package, "local/hostrules"], cwd=program, check=True)
    for number, example in enumerate(examples, start=1):
        (program / "src" / f"example_{number}.stet").write_text(example, encoding="utf-8")
    subprocess.run(["stet", "test", "--thorough"], cwd=program, check=True)
