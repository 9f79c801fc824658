"""Reads the files that Save MIDI writes."""
TUNE, BASS = 0, 1


def notes_in(file, channel):
    """Gives each of a channel's notes, with the milliseconds at which it starts and ends."""
    notes, sounding = [], {}
    at, now_ms = 22, 0
    while at < len(file):
        # Each event is a wait, at seven bits to a byte, and then three bytes.
        wait_ms = 0
        while file[at] >= 0x80:
            wait_ms = (wait_ms + file[at] - 0x80) * 128
            at += 1
        now_ms += wait_ms + file[at]
        status, note = file[at + 1], file[at + 2]
        if status == 0x90 + channel:
            sounding[note] = [note, now_ms, None]
            notes.append(sounding[note])
        if status == 0x80 + channel:
            sounding.pop(note)[2] = now_ms
        at += 4
    return [tuple(note) for note in notes]


def tune_in(file):
    return [note for note, _, _ in notes_in(file, TUNE)]
