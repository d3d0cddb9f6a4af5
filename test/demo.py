"""Writes a synthetic practice session into a folder: python3 test/demo.py FOLDER [REPETITIONS]"""
import pathlib
import sys

from helpers import demo

demo.write_session(pathlib.Path(sys.argv[1]), int(sys.argv[2]) if len(sys.argv) > 2 else 4)
