#!/usr/bin/env python3
"""Holds README.md to what it says about the stack, by calling a library from threads of that size."""

import glob
import itertools
import re
import subprocess
import sys
import tempfile
import threading
import unittest
import zipfile
from concurrent.futures import ThreadPoolExecutor

DEFAULT_NESTING = 5000

folder = tempfile.TemporaryDirectory()
subprocess.run(["stet", "build", "--lib", "python", "test/host/deep.stet", "-o", folder.name], check=True)
zipfile.ZipFile(glob.glob(f"{folder.name}/*.whl")[0]).extractall(f"{folder.name}/site")
sys.path.insert(0, f"{folder.name}/site")
import stet_deep as deep


def limits():
    """README.md's table, from a stack's size in MiB to the nesting that it's enough for."""
    with open("README.md", encoding="utf-8") as readme:
        rows = re.findall(r"^\| (\d+) MiB \| ([\d,]+)", readme.read(), re.MULTILINE)
    return {int(size): int(nesting.replace(",", "")) for size, nesting in rows}


def on_stack(mebibytes, function, *arguments):
    threading.stack_size(mebibytes << 20)
    with ThreadPoolExecutor(1) as thread:
        return thread.submit(function, *arguments).result()


def accepted(count):
    return f"{count} claims, {count} shown, {count} queries"


class Stack(unittest.TestCase):
    def test_a_small_stack_gets_claims_or_a_refusal(self):
        limit = limits()[1]
        self.assertGreaterEqual(limit, 250)
        self.assertEqual(on_stack(1, deep.else_ifs, 200, limit), accepted(1))
        self.assertEqual(on_stack(1, deep.else_ifs, max(1000, limit + 1), limit), "too deep")
        self.assertEqual(on_stack(1, deep.long_sum, 3000, limit), "too deep")

    def test_a_usual_stack_is_enough_for_those_at_the_default(self):
        self.assertEqual(on_stack(8, deep.else_ifs, 1000, DEFAULT_NESTING), accepted(1))
        self.assertEqual(on_stack(8, deep.long_sum, 3000, DEFAULT_NESTING), accepted(1))

    def test_no_shape_overflows_a_small_stack_at_its_limit(self):
        self.check_deepest(1, limits()[1], deep.Nest, deep.Chain)

    def test_length_needs_no_stack(self):
        for nest in deep.Nest:
            with self.subTest(nest=nest):
                report = on_stack(1, deep.longest, nest, 10_000, limits()[1])
                self.assertEqual(report, accepted(report.split()[0]))

    def test_a_task_far_past_the_limit_is_refused(self):
        self.assertEqual(on_stack(1, deep.else_ifs, 100_000, limits()[1]), "too deep")
        self.assertEqual(on_stack(1, deep.long_sum, 1_000_000, limits()[1]), "too deep")

    # Each of these takes seconds, so they're just the shapes that were measured to need the most.
    def test_the_default_has_the_stack_that_it_needs(self):
        [size] = [size for size, limit in limits().items() if limit == DEFAULT_NESTING]
        nests = [deep.Nest.else_ifs_before_a_break, deep.Nest.loops]
        self.check_deepest(size, DEFAULT_NESTING, nests, [deep.Chain.left_operands])

    def check_deepest(self, mebibytes, limit, nests, chains):
        for nest, chain in itertools.product(nests, chains):
            with self.subTest(nest=nest, chain=chain):
                report = on_stack(mebibytes, deep.deepest, nest, chain, limit, limit)
                self.assertEqual(report, accepted(report.split()[0]))

                # So nothing deeper of this shape gets through.
                report = on_stack(mebibytes, deep.deepest, nest, chain, limit + 1, limit)
                self.assertEqual(report, "too deep")


unittest.main()
