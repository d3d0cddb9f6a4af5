"""Runs the built program, and reads back its report and its chart."""
import dataclasses
import os
import subprocess
from xml.etree import ElementTree

SVG = "{http://www.w3.org/2000/svg}"


@dataclasses.dataclass
class Section:
    """A paragraph of the report. Most are a heading, a line of column names, and a table's body."""

    lines: list

    @property
    def heading(self):
        return self.lines[0]

    @property
    def body(self):
        return self.lines[2:]

    def rows(self):
        """Returns the words of each line of the body."""
        return [line.split() for line in self.body]

    def strokes(self):
        """Returns the time, the strength and the whole description of each line of the list."""
        return [line.split(maxsplit=2) for line in self.body]


def report(*arguments):
    """Returns the sections that a run prints. The run has to succeed."""
    command = [os.environ["PROGRAM"], *arguments]
    printed = subprocess.run(command, check=True, stdout=subprocess.PIPE, encoding="utf-8").stdout
    return [Section(paragraph.splitlines()) for paragraph in printed.split("\n\n")]


def staffs_of(chart):
    return ElementTree.parse(chart).findall(f"{SVG}g")
