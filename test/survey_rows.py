#!/usr/bin/env python3
"""Checks that the built program, $PROGRAM, doesn't hold a survey's rows back until it ends.

A row that's still in the program's buffer is lost if a long survey is stopped, or is killed for want
of memory. This kind of socket keeps each write apart, so the check doesn't depend on timing.
"""
import socket
import subprocess

from harness import command_line, sample

reader, writer = socket.socketpair(socket.AF_UNIX, socket.SOCK_SEQPACKET)
with subprocess.Popen(command_line("survey", sample("inglenook")), stdout=writer) as run:
    writer.close()
    writes = list(iter(lambda: reader.recv(65536), b""))

assert run.returncode == 0
assert writes == b"".join(writes).splitlines(keepends=True), "rows were held back"
assert writes[0].startswith(b"Par") and writes[-1].startswith(b"All")
