"""Stores and reads the volunteers' shorthand for litter pickups.

A log is UTF-8 text with one walk on each line:

    DATE START up|down DISTANCE L|R BAGS [via LANDMARK...] [# note]
    2027-01-03 mill up 1.2km L 4 via otter-pool  # two tyres as well
    2027-01-04 400m above fork down 600m L 3 via otter-pool

START is a landmark, or DISTANCE above|below LANDMARK. L and R are the walker's
own left and right. Run this file to store a walk:

    python3 cleanup_log.py LOG 2027-01-03 mill up 1.2km L 4 via otter-pool
"""

import datetime
import os
import re
import sys
from dataclasses import dataclass

if os.name == "posix":
    import fcntl

_LINE_END = re.compile(r"\r\n|\r|\n")
_WORD = re.compile(r"[^ \t\f]+")
_DATE = re.compile(r"[0-9]{4}-[0-9]{2}-[0-9]{2}")
_METRES = re.compile(r"([0-9]{1,9})m", re.ASCII | re.IGNORECASE)
_KILOMETRES = re.compile(r"([0-9]{1,6})(?:\.([0-9]{1,3}))?km", re.ASCII | re.IGNORECASE)
_BAGS = re.compile(r"[0-9]{1,9}")
_HEADINGS = {"u": "up", "up": "up", "d": "down", "down": "down"}
_HANDS = {"l": "left", "left": "left", "r": "right", "right": "right"}


@dataclass(frozen=True)
class Offset:
    metres: int
    side: str  # "above" or "below"


@dataclass(frozen=True)
class Entry:
    date: datetime.date
    start: str
    heading: str  # "up" or "down"
    metres: int
    hand: str  # "left" or "right", as the walker faced
    bags: int
    via: tuple[str, ...] = ()
    offset: Offset | None = None  # from `start` to where the walk began


def _parse_metres(word):
    if match := _METRES.fullmatch(word):
        return int(match[1])
    if match := _KILOMETRES.fullmatch(word):
        return int(match[1]) * 1000 + int((match[2] or "").ljust(3, "0"))
    raise ValueError(f"{word!r} isn't a distance such as 300m or 1.2km")


def _parse_distance(word):
    metres = _parse_metres(word)
    if metres == 0:
        raise ValueError("a walk is at least a metre long")
    return metres


def parse_entry(line):
    """Returns the Entry on a line that has no note, or raises ValueError."""
    words = _WORD.findall(line)
    is_measured = len(words) > 2 and words[2].lower() in ("above", "below")
    start_at = 3 if is_measured else 1
    if len(words) < start_at + 5:
        raise ValueError("expected DATE START up|down DISTANCE L|R BAGS")
    date = words[0]
    start, heading, distance, hand, bags, *rest = words[start_at:]
    if not _DATE.fullmatch(date):
        raise ValueError(f"{date!r} isn't a date such as 2027-01-03")
    offset = Offset(_parse_distance(words[1]), words[2].lower()) if is_measured else None
    if heading.lower() not in _HEADINGS:
        raise ValueError(f"{heading!r} isn't up or down")
    metres = _parse_distance(distance)
    if hand.lower() not in _HANDS:
        raise ValueError(f"{hand!r} isn't L or R")
    if not _BAGS.fullmatch(bags):
        raise ValueError(f"{bags!r} isn't a number of bags")
    if rest and (rest[0].lower() != "via" or len(rest) == 1):
        raise ValueError("only 'via' and landmarks may follow the bags")
    return Entry(
        datetime.date.fromisoformat(date),
        start,
        _HEADINGS[heading.lower()],
        metres,
        _HANDS[hand.lower()],
        int(bags),
        tuple(rest[1:]),
        offset,
    )


def parse(text):
    """Yields (line number, Entry or ValueError) for each line with more than a note on it."""
    for number, line in enumerate(_LINE_END.split(text.removeprefix("\ufeff")), start=1):
        shorthand = line.partition("#")[0]
        if _WORD.search(shorthand):
            try:
                yield number, parse_entry(shorthand)
            except ValueError as error:
                yield number, error


def read(path):
    """Returns what `parse` finds in the log at `path`, as a list."""
    with open(path, encoding="utf-8", newline="") as log:
        return list(parse(log.read()))


def format_entry(entry):
    """Returns the line for an Entry. Raises ValueError if it wouldn't read back the same."""
    start = entry.start
    if entry.offset:
        start = f"{entry.offset.metres}m {entry.offset.side} {start}"
    line = (
        f"{entry.date.isoformat()} {start} {entry.heading} {entry.metres}m"
        f" {entry.hand[:1].upper()} {entry.bags}"
    )
    if entry.via:
        line += " via " + " ".join(entry.via)
    if list(parse(line)) != [(1, entry)]:
        raise ValueError(f"{line!r} wouldn't read back as the same walk")
    return line


def append(path, entry):
    """Adds an Entry to the end of the log at `path`, which is created if it's missing.

    If the line can't all be written, as on a full disk, none of it is left there.
    """
    line = format_entry(entry).encode() + b"\n"
    with open(path, "ab+", buffering=0) as log:
        # Writers take turns, so that one that takes its line back can't remove another's.
        if os.name == "posix":
            fcntl.flock(log, fcntl.LOCK_EX)

        # An editor may have left the last line unfinished.
        size = log.seek(0, os.SEEK_END)
        if size > 0:
            log.seek(size - 1)
            if log.read(1) != b"\n":
                line = b"\n" + line
        try:
            while line:
                line = line[log.write(line) :]
        except OSError:
            # The start of a line can read as another walk, such as one with 1 bag and not 12.
            log.truncate(size)
            raise


def main(arguments):
    if not arguments:
        sys.exit(__doc__)
    try:
        append(arguments[0], parse_entry(" ".join(arguments[1:])))
    except (ValueError, OSError) as error:
        sys.exit(f"cleanup_log: {error}")


if __name__ == "__main__":
    main(sys.argv[1:])
