"""The Python side of old_reader.stet."""

import cleanup_log
from stet import Direction, Entry, Hand, Heading, Offset, OldLine


def convert(found):
    if isinstance(found, ValueError):
        return None
    return Entry(
        date=found.date,
        start=found.start,
        offset=found.offset and Offset(found.offset.metres, Direction(found.offset.side)),
        heading=Heading(found.heading),
        metres=found.metres,
        hand=Hand(found.hand),
        bags=found.bags,
        via=list(found.via),
    )


def read(log):
    return [OldLine(number, convert(found)) for number, found in cleanup_log.parse(log)]
