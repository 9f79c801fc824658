#!/usr/bin/env python3
"""Does what test/long_line.py does, over a song of 64 chords that's edited on the way,
and with octave jumps.

It takes over a minute, so the gate leaves it out:

    stet build && SITE=site/tmp/site slow/long_song.py
"""
import pathlib
import sys

sys.dont_write_bytecode = True
sys.path.insert(0, str(pathlib.Path(__file__).resolve().parents[1] / "test"))
import long_line

long_line.run("C#7sus4/G# | F#m7b5/C# | Am | D/F#\n" * 16, 64, jumps=True)
