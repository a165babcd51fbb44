#!/usr/bin/env python3
"""Tests the Python module by itself. It runs in an empty folder."""

import resource
import sys
import unittest
from concurrent.futures import ThreadPoolExecutor
from contextlib import contextmanager
from dataclasses import replace
from datetime import date
from pathlib import Path

sys.path.insert(0, str(Path(__file__).resolve().parent.parent / "python"))

import cleanup_log
from cleanup_log import Entry, Offset

WALK = Entry(date(2027, 1, 3), "mill", "up", 1200, "left", 4, ("weir", "pool"))


@contextmanager
def disk_full_at(size):
    """Lets no file grow past `size` bytes. As on a full disk, a write stores what fits."""
    limits = resource.getrlimit(resource.RLIMIT_FSIZE)
    resource.setrlimit(resource.RLIMIT_FSIZE, (size, limits[1]))
    try:
        yield
    finally:
        resource.setrlimit(resource.RLIMIT_FSIZE, limits)


def was_stored(path, walk):
    try:
        cleanup_log.append(path, walk)
    except OSError:
        return False
    return True


class Reading(unittest.TestCase):
    def test_notes_and_blank_lines_are_skipped_but_numbered(self):
        text = "\ufeff# January\r\n\r2027-01-03 mill U 1.2KM l 4 VIA weir pool # tyres\n"
        self.assertEqual(list(cleanup_log.parse(text)), [(3, WALK)])

    def test_a_bad_line_does_not_hide_the_next(self):
        for bad in [
            "2027-01-03 mill up 300m L",
            "2027-02-30 mill up 300m L 1",
            "2027-01-03 mill north 300m L 1",
            "2027-01-03 mill up 300 L 1",
            "2027-01-03 mill up 0m L 1",
            "2027-01-03 mill up 300m X 1",
            "2027-01-03 mill up 300m L -1",
            "2027-01-03 mill up 300m L 1 via",
            "2027-01-03 0m above mill up 300m L 1",
            "2027-01-03 1000000km below mill up 300m L 1",
            "2027-01-03 300 m above mill up 300m L 1",
            "2027-01-03 300m above up 300m L 1",
        ]:
            (_, error), after = cleanup_log.parse(f"{bad}\n{cleanup_log.format_entry(WALK)}")
            self.assertIsInstance(error, ValueError, bad)
            self.assertEqual(after, (2, WALK))

    def test_a_start_is_measured_just_if_the_third_word_says_so(self):
        for start, landmark, offset in [
            ("400m above mill", "mill", Offset(400, "above")),
            ("0.05KM BELOW below", "below", Offset(50, "below")),
            ("above", "above", None),
            ("300m", "300m", None),
        ]:
            entry = cleanup_log.parse_entry(f"2027-01-03 {start} up 1200m L 4 via weir pool")
            self.assertEqual(entry, replace(WALK, start=landmark, offset=offset))


class Storing(unittest.TestCase):
    def test_a_walk_gets_its_own_line_after_an_unfinished_one(self):
        Path("unfinished.log").write_text("# January")
        cleanup_log.append("unfinished.log", WALK)
        self.assertEqual(cleanup_log.read("unfinished.log"), [(2, WALK)])

    def test_a_walk_that_would_be_misread_is_not_stored(self):
        for via in ["old weir", "weir#2", "weir\n", ""]:
            with self.assertRaises(ValueError):
                cleanup_log.append("refused.log", replace(WALK, via=(via,)))
        self.assertFalse(Path("refused.log").exists())

    def test_walks_stored_at_the_same_time_are_all_kept(self):
        walks = [replace(WALK, bags=bags) for bags in range(200)]
        with ThreadPoolExecutor(8) as pool:
            list(pool.map(lambda walk: cleanup_log.append("busy.log", walk), walks))
        self.assertCountEqual([entry for _, entry in cleanup_log.read("busy.log")], walks)

    def test_a_walk_stored_again_after_a_full_disk_counts_once(self):
        walk = replace(WALK, bags=12)
        with disk_full_at(len("2027-01-03 mill up 1200m L 1")), self.assertRaises(OSError):
            cleanup_log.append("again.log", walk)
        cleanup_log.append("again.log", walk)
        self.assertEqual(cleanup_log.read("again.log"), [(1, walk)])

    def test_a_walk_is_stored_whole_if_it_fits_and_otherwise_leaves_no_trace(self):
        log = Path("full.log")
        line = b"2027-01-03 mill up 1200m L 4 via weir pool\n"
        for before, added in [(b"", line), (line, line), (b"# unfinished", b"\n" + line)]:
            for room in range(len(added) + 2):
                log.write_bytes(before)
                with disk_full_at(len(before) + room):
                    stored = was_stored(log, WALK)
                self.assertEqual(stored, room >= len(added))
                self.assertEqual(log.read_bytes(), before + added if stored else before)

    def test_a_walk_that_does_not_fit_harms_none_stored_at_the_same_time(self):
        # The long walks never fit, and the short ones all do.
        short = [replace(WALK, bags=bags) for bags in range(0, 400, 2)]
        long = [replace(WALK, bags=bags, start="m" * 20_000) for bags in range(1, 400, 2)]
        walks = sorted(short + long, key=lambda walk: walk.bags)
        with disk_full_at(20_000), ThreadPoolExecutor(8) as pool:
            stored = list(pool.map(lambda walk: was_stored("crowded.log", walk), walks))
        self.assertEqual(stored, [walk in short for walk in walks])
        self.assertCountEqual([entry for _, entry in cleanup_log.read("crowded.log")], short)

    def test_the_command_stores_a_walk(self):
        cleanup_log.main("command.log 2027-01-03 mill u 1.2km left 4 via weir pool".split())
        self.assertEqual(Path("command.log").read_text(), "2027-01-03 mill up 1200m L 4 via weir pool\n")

    def test_the_command_stores_a_measured_start_in_metres(self):
        cleanup_log.main("measured.log 2027-01-04 1.4KM Above mill d 600m L 3 via pool".split())
        self.assertEqual(
            Path("measured.log").read_text(), "2027-01-04 1400m above mill down 600m L 3 via pool\n"
        )

    def test_a_measured_start_that_would_be_misread_is_not_stored(self):
        for offset in [Offset(0, "above"), Offset(10**9, "below"), Offset(5, "up")]:
            with self.assertRaises(ValueError):
                cleanup_log.append("unmeasured.log", replace(WALK, offset=offset))
        self.assertFalse(Path("unmeasured.log").exists())


unittest.main()
