#!/usr/bin/env python3
"""Runs the built program, and reads its SVG back as a viewer would."""
import os
import re
import subprocess
import textwrap
import xml.etree.ElementTree as tree
from pathlib import Path

EXAMPLES = Path(__file__).resolve().parent.parent / "examples"
README = (EXAMPLES.parent / "README.md").read_text(encoding="utf-8")


def run(record, *options):
    command = [os.environ["PROGRAM"], "-", *options]
    return subprocess.run(command, input=record.encode(), stdout=subprocess.PIPE, check=True).stdout


def layer(svg, name):
    return svg.find(f"{{*}}g[@id='{name}']")


def span(animation):
    begin = int(re.fullmatch(r"clock\.begin\+(\d+)ms", animation.get("begin"))[1])
    return range(begin, begin + int(animation.get("dur").removesuffix("ms")))


def is_shown(group, time):
    switch = group.find("{*}set[@attributeName='display']")
    if switch is not None and time in span(switch):
        return switch.get("to") != "none"
    return group.get("display") != "none"


def pieces_at(svg, time):
    """Returns the pieces on screen, such as ["F d5"], by the names of the spaces under them."""
    spaces = layer(svg, "board").find("{*}g")
    names = {
        f"translate({circle.get('cx')} {circle.get('cy')})": label.text
        for circle, label in zip(spaces[::2], spaces[1::2])
    }
    return sorted(
        f"{sprite.find('.//{*}use').get('href')[-1]} {names[sprite.find('{*}g').get('transform')]}"
        for sprite in layer(svg, "pieces")
        if is_shown(sprite, time)
    )


def check(record, snapshots, *options):
    """Checks the SVG against the snapshots and the list of moves, and returns that list."""
    svg = tree.fromstring(run(record, *options))
    holds = [span(banner.find("{*}set")) for banner in layer(svg, "snapshots")]
    holds[0] = range(holds[0].start)  # The first banner is on by default, and is switched off.
    assert len(holds) == len(snapshots)
    for hold, snapshot in zip(holds, snapshots):
        expected = sorted(f"{symbol} {name}" for symbol in snapshot for name in snapshot[symbol].split())
        assert pieces_at(svg, hold[0]) == pieces_at(svg, hold[-1]) == expected, snapshot

    listing = run(record, "--list", *options).decode()
    guesses = [verdict.startswith("guess") for verdict in re.findall(r"^  \d+\. .*\((.*)\)$", listing, re.M)]
    dashes = [
        {"stroke-dasharray" in path.attrib for path in trail.findall("{*}path")}
        for trail in layer(svg, "trails")
    ]
    assert dashes == [{guess} for guess in guesses]
    assert len(layer(svg, "cuts")) == listing.count("CUT.")
    return listing


def grid(size):
    return "board\n" + f"  {' '.join('|' * size)}\n".join([f"  {'-'.join('o' * size)}\n"] * size)


def duel(board, rule, snapshots):
    pieces = "".join(f"side {side} red\npiece {side} man of {side}\n  {rule}\n" for side in "AB")
    return board + pieces + "".join(
        "snapshot\n" + "".join(f"  {symbol} at {names}\n" for symbol, names in snapshot.items())
        for snapshot in snapshots
    )


def test_examples():
    check((EXAMPLES / "fox-and-geese.txt").read_text(), [
        {"F": "d5", "G": "a3 b3 c3 d3 e3 f3 g3 c2 d2 e2 c1 d1 e1"},
        {"F": "b3", "G": "a3 d3 e3 f3 g3 c2 d2 e2 c1 d1 e1"},
        {"F": "b3", "G": "d4 f4 a3 d3 e3 g3 c2 e2 c1 d1 e1"},
        {"F": "d6", "G": "c5 f5 c4 e4 d3 f3 g3 c2 e2"},
        {"F": "e7", "G": "c6 e5 c4 e4 d3 f3 g3 c2 e2"},
    ])
    check((EXAMPLES / "lily-pond.txt").read_text(), [
        {"F": "SW sw S", "N": "NE SE", "H": "N"},
        {"F": "sw S mid", "N": "ne SE", "H": "n"},
        {"F": "S NE", "N": "se", "H": "ne"},
    ])


def test_the_first_replay_in_the_readme():
    record, commands, listing = map(textwrap.dedent, re.findall(r"^    .*\n(?:\n*    .*\n)*", README, re.M)[:3])
    assert record == (EXAMPLES / "chase.txt").read_text()
    os.mkdir("tmp")
    os.symlink(os.environ["PROGRAM"], "tmp/main")
    os.symlink(EXAMPLES, "examples")
    assert subprocess.check_output(["sh", "-ec", commands.removeprefix("stet build\n")]).decode() == listing
    assert Path("tmp/chase.svg").read_bytes() == run(record)


def test_the_notes_in_the_readme():
    blocks = re.findall(r"^    (?:title )?The long way round\n(?:\n*    .*\n)+", README, re.M)
    record, listing = map(textwrap.dedent, blocks)
    assert check(record, [{"F": "a1", "G": "c1 d2"}, {"F": "c1", "G": "d2"}]) == listing


def test_the_most_turns():
    spaces = "".join(f"space s{x} {x} 0\n" for x in range(1002))
    board = spaces + "line " + " ".join(f"s{x}" for x in range(1002)) + "\n"
    snapshots = [{"A": "s0", "B": "s1001"}, {"A": "s500", "B": "s501"}]
    listing = check(duel(board, "step", snapshots), snapshots, "--turns", "1000")
    assert "1,000 turns, one of 2 shortest" in listing, listing[:200]


def test_a_long_playtest():
    snapshots = [{"A": "a1", "B": "h8"}, {"A": "b2", "B": "h6"}] * 100
    assert "CUT" not in check(duel(grid(8), "step", snapshots), snapshots)


def test_endless_chains_of_jumps_are_a_cut():
    columns = "abcdefghijklmnopqrs"
    posts = " ".join(f"{columns[x]}{y + 1}" for x in range(19) for y in range(19) if (x + y) % 2)
    snapshots = [{"A": "a1", "B": posts}, {"A": "s19", "B": posts}]
    listing = check(duel(grid(19), "jump chain", snapshots), snapshots)
    assert "gave up while trying 1 turn." in listing, listing


def remember(moves):
    return f"  turns {len(moves)}\n" + "".join(f"  played {move}\n" for move in moves)


# With these 60 pieces to jump, a1 has far more chains than the effort could list.
POSTS = [f"{'abcdefghijk'[x]}{y + 1}" for x in range(11) for y in range(11) if (x + y) % 2]


def test_every_move_remembered_among_endless_chains():
    rows = [[f"{column}{row}" for column in "acegik"] for row in range(1, 12, 2)]
    snake = [name for at, row in enumerate(rows) for name in (row[::-1] if at % 2 else row)]
    moves = [f"A {' '.join(snake)}", "B m13 m12", f"A {' '.join(snake[::-1])}", "B m12 m13"] * 250
    snapshots = [{"A": "a1", "B": " ".join(POSTS + ["m13"])}] * 2
    listing = check(duel(grid(13), "step\n  jump chain", snapshots) + remember(moves), snapshots)
    assert listing.count("(certain, remembered)") == 1000, listing[:200]


def test_every_move_remembered_among_required_captures():
    left = [name for name in POSTS if name not in ("b1", "c2", "b3", "a2")]
    snapshots = [{"A": "a1", "B": " ".join(names)} for names in (POSTS, left)]
    record = "captures required\n" + duel(grid(11), "capture by jump chain", snapshots)
    assert "(certain, remembered)" in check(record + remember(["A a1 c1 c3 a3 a1"]), snapshots)
    assert "No explanation fits the notes." in check(record + remember(["A a1 c1"]), snapshots)


def test_the_most_remembered_turns_with_other_ways_open():
    spaces = "".join(f"space s{x} {x} 0\n" for x in range(1004))
    board = spaces + "line " + " ".join(f"s{x}" for x in range(1004)) + "\n"
    snapshots = [{"A": "s0", "B": "s1003"}, {"A": "s500", "B": "s503"}, {"A": "s500", "B": "s504"}]
    played = "".join(f"  played A s{x} s{x + 1}\n  played B s{1003 - x} s{1002 - x}\n" for x in range(500))
    record = duel(board, "step", snapshots[:2]) + played + "snapshot\n  A at s500\n  B at s504\n"
    listing = check(record, snapshots, "--turns", "1000")
    assert "1,000 turns. The search's limits leave other ways open." in listing, listing[:200]
    assert listing.count("(certain, order guessed, remembered)") == 1000, listing[:200]


test_examples()
test_the_first_replay_in_the_readme()
test_the_notes_in_the_readme()
test_the_most_turns()
test_a_long_playtest()
test_endless_chains_of_jumps_are_a_cut()
test_every_move_remembered_among_endless_chains()
test_every_move_remembered_among_required_captures()
test_the_most_remembered_turns_with_other_ways_open()
