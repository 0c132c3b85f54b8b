#!/usr/bin/env python3
# Checks how the package's work and memory grow with the tree, on the families in
# tests/growth.tests. `stet eval --cost` counts them, so the machine's speed and load make no difference.
import re
import subprocess
import sys

# Work that grows as size^power takes 4^power times as much on a tree that's four times the size.
# Twice that is allowed, which is halfway to the next power. Memory always has to be linear.
SIZES = (128, 512)
LINEAR, QUADRATIC = 1, 2

# A candidate takes time in proportion to the tree, however its names depend on each other.
CASES = [
    (f"first_candidates(:{naming}, :{use}, :{order}, {{size}})", LINEAR)
    for naming in ("once", "twice", "all_alike")
    for use in ("in_link", "in_required_child", "in_child_with_filler")
    for order in ("after_node", "earlier", "later")
]

# So does checking a tree, however deep it is and wherever its names and its flaws are.
CASES += [("check_nested_lets({size})", LINEAR), ("check_misfit(16 * {size})", LINEAR)]
CASES += [
    (f"check_nest(:{definitions}, :{uses}, :{order}, {{size}})", LINEAR)
    for definitions in ("at_top", "at_each_level", "nowhere")
    for uses in ("at_bottom", "at_each_level")
    for order in ("after_node", "earlier", "later")
]

# Surroundings change neither of those, however many nodes a hoist misplaces or how deep they are.
CASES += [(f"hoist_from_loop(:{breaks}, 4 * {{size}})", LINEAR) for breaks in ("wide", "deep")]
CASES += [("check_stray_break(4 * {size})", LINEAR)]

# Nor does it matter how many nodes a refused candidate has to mend, how deep they are or how many
# share a slot.
CASES += [
    (f"refuse_mended(:{stray}, :{mending}, :{order}, {shape})", LINEAR)
    for stray in ("use", "misplaced")
    for mending in ("filled", "deleted", "with_parent")
    for order in ("earlier", "later")
    for shape in ("2 * {size}, 1", "1, 8 * {size}")
]

# A tree that repeats itself has few different candidates, about as many as it has nodes. The work
# has to go by those, and not by all the edits that lead to them.
CASES += [("shrink_parentheses({size} / 2)", QUADRATIC)]
NESTS = (
    "wrapper", "left_operand", "right_operand", "middle_operand", "two_kinds", "with_use", "else_if"
)
CASES += [(f"exhaust(:{unit}, {{size}} / 4)", QUADRATIC) for unit in (*NESTS, "sibling")]

# The work from one stop check to the next is in proportion to the tree, however few candidates
# there are to be found.
CASES += [(f"stop_early(:{unit}, 16 * {{size}})", LINEAR) for unit in NESTS]

# Each combination of surroundings has fillers to work out, but no copy of their texts to keep.
CASES += [("fill_everywhere({size})", QUADRATIC)]


def costs(lines):
    command = ["stet", "eval", "tests/growth.tests", "--cost"]
    printed = subprocess.run(command, input="\n".join(lines), text=True, capture_output=True)

    # A line that panics or fails doesn't end in `=> true`.
    found = re.findall(r"=> true\n\s+cost: (\d+) units of work, and (\d+) bytes", printed.stdout)
    if len(found) != len(lines):
        sys.exit(f"not every line was true:\n{printed.stdout}{printed.stderr}")
    return [(int(work), int(memory)) for work, memory in found]


measured = costs([call.format(size=size) for call, _ in CASES for size in SIZES])
too_steep = 0
for (call, power), small, large in zip(CASES, measured[::2], measured[1::2]):
    most_work, most_memory = 2 * 4**power, 2 * 4**LINEAR
    work, memory = large[0] / small[0], large[1] / small[1]
    is_too_steep = work > most_work or memory > most_memory
    too_steep += is_too_steep
    verdict = f", but the limits are {most_work} and {most_memory}" if is_too_steep else ""
    print(f"{call.format(size='n')}: {work:.1f} times the work, {memory:.1f} the memory{verdict}")

sys.exit(f"{too_steep} of {len(CASES)} grow too fast" if too_steep else 0)
