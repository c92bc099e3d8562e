#!/usr/bin/env python3
"""Whatever the built program prints, and however that's lost, it says so and exits with 3."""
import os
import subprocess

reader, closed_pipe = os.pipe()
os.close(reader)
read_only = os.open(os.devnull, os.O_RDONLY)
full_disk = os.open("/dev/full", os.O_WRONLY)

for arguments in ["- --stock 1000 --kerf 2", "--help", "-h"]:
    for output in [full_disk, closed_pipe, read_only]:
        run = subprocess.run([os.environ["PROGRAM"], *arguments.split()], text=True,
                             input="length,quantity\n400,2\n", stdout=output, stderr=subprocess.PIPE)
        assert run.returncode == 3, run
        assert run.stderr.startswith("cutplan: the output is incomplete"), run
