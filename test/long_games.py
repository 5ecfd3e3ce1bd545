#!/usr/bin/env python3
"""Times the built program on long games whose gaps are all easy."""
import os
import random
import re
import subprocess

SECONDS = 10  # Each takes well under one.
COLUMNS = "abcdefgh"
BOARD = "board\n" + "  | | | | | | | |\n".join(["  o-o-o-o-o-o-o-o\n"] * 8)
PIECES = {"A": ("Red", "ant"), "B": ("White", "bee")}

EVERY_ROUND = """
c2c3 b7b6 c3b3 a7b7 d2d3 e7e6 h2h3 e8e7 d1d2 b6c6 g2g3 a8a7 e1d1 f7f6 g3g4 a7a6 h3g3 e7f7 d3c3
c6c5 g3g2 b7a7 d2d3 a6a5 a2a3 a5a4 g4f4 e6e5 a1a2 c7c6 g2g3 b8b7 e2e1 f6e6 a2a1 d7d6 c3c4 f8e8
d3e3 d8d7 f2f3 d6d5 e1e2 d5d4 f4g4 c8d8 g4g5 f7f8 d1d2 h7h6 a1a2 f8f7 g5g6 b7c7 c1c2 e5e4 b3b4
f7e7 d2d1 g8f8 g1g2 e6d6 g3h3 e7e6 d1d2 d4d3 c4c3 e6e7 h3g3 e4e5 h1g1 e5e6 e2e1 g7f7 g6g7 a7a6
e3e2 c6b6 g3h3 h8g8 e1d1 d3d4 c3d3 c7c6 g1h1 a6a7 g7g6 g8g7 h3g3 a7b7 d1c1 e6e5 g6f6 d4e4 f6f5
e4e3 g2g1 a4a5 e2f2 a5a6 c1d1 g7g6 g3h3 e7e6 f2e2 e6f6 d1c1 f6e6 b4a4 b7c7 f3f4 c7b7 a2a1 f8g8
b2b3 e3e4 d3c3 h6h7 d2d1 f7f6 e2e1 h7h8 c2d2 g6g5 f4g4 e8e7 h3h2 a6a5 d2e2 g8f8 g1g2 f8g8 b3b2
e4e3 h1g1 e3f3 b2c2 d8c8 a3a2 g8g7 e2d2 c8c7 g2g3 e5e4 g1g2 f6f7 f1g1 d7d8 a2a3 h8g8
""".split()

EVERY_THREE = """
a2a3 b7b6 a3a2 h7h6 c2c3 b6c6 d2c2 f7f6 g2g3 h6h5 d1d2 h5h4 b2b3 h4g4 h2h3 g7h7 e2e3 c6d6 d2e2
g4g5 e1d1 g5h5 e3d3 h5h6 c3c4 a7b7 a2b2 d6d5 d3d2 f6f7 e2e1 h6g6 g1g2 a8a7 g3f3 a7a8 c4c3 d5e5
a1a2 e5d5 f1g1 d5d4 b3b4 g8g7 f2f1 f8g8 f3f2 h7h6 b4b3 g6g5 g2h2 h8h7 h3h4 f7f6 h4h5 e8f8 f2f3
f6e6 c3c4 e6e5
""".split()


def opening():
    return {column + row: "AB"[row > "2"] for column in COLUMNS for row in "1278"}


def record(moves, every, says_who_began):
    text, at = BOARD, opening()
    for symbol, (side, name) in PIECES.items():
        text += f"side {side} {side.lower()}\npiece {symbol} {name} of {side}\n  step\n"
    for turn in range(len(moves) + 1):
        if turn % every == 0:
            text += f"snapshot S{turn // every}\n" + "  next Red\n" * (turn == 0 and says_who_began)
            text += "".join(f"  {symbol} at {space}\n" for space, symbol in at.items())
        for move in moves[turn:turn + 1]:
            at[move[2:]] = at.pop(move[:2])
    return text


def listing(text, *options):
    command = [os.environ["PROGRAM"], "-", "--list", *options]
    return subprocess.run(
        command, input=text.encode(), stdout=subprocess.PIPE, check=True, timeout=SECONDS
    ).stdout.decode()


def test_written_down_every_round():
    assert listing(record(EVERY_ROUND, 2, True)) == "Playtest replay\n" + "".join(
        f"\nS{gap} → S{gap + 1}\n  2 turns, the only shortest explanation.\n"
        f"  1. Red: ant {red[:2]} → {red[2:]} (certain)\n"
        f"  2. White: bee {white[:2]} → {white[2:]} (certain)\n"
        for gap, (red, white) in enumerate(zip(EVERY_ROUND[::2], EVERY_ROUND[1::2]))
    )


def test_written_down_every_three_turns():
    text = record(EVERY_THREE, 3, True)
    listed = listing(text)
    assert listed == listing(text, "--turns", "5")
    assert ["".join(move) for move in re.findall(r"(..) → (..) \(", listed)] == EVERY_THREE
    counts = [int(count or 1) for count in re.findall(r"3 turns, (?:one of (\d+)|the only)", listed)]
    assert counts == [8, 2, 2, 1, 2, 2, 4, 2, 2, 2, 2, 19, 2, 2, 2, 2, 2, 2, 2, 2], counts


def random_moves(seed, turns):
    rng, at, moves = random.Random(seed), opening(), []
    for turn in range(turns):
        start, end = rng.choice([
            (start, end)
            for start in sorted(at) if at[start] == "AB"[turn % 2]
            for x, y in [(1, 0), (-1, 0), (0, 1), (0, -1)]
            for end in [chr(ord(start[0]) + x) + chr(ord(start[1]) + y)]
            if end[0] in COLUMNS and end[1] in "12345678" and end not in at
        ])
        at[end] = at.pop(start)
        moves.append(start + end)
    return moves


def test_random_games():
    for seed in range(3):
        for every in range(1, 6):
            for says_who_began in (True, False):
                listed = listing(record(random_moves(seed, 180), every, says_who_began))
                assert "CUT" not in listed, (seed, every, says_who_began)


def test_one_hard_gap_slows_no_other():
    text = record(random_moves(3, 180), 2, True)
    far = "snapshot Far\n" + "".join(f"  {symbol} at {space}\n" for space, symbol in opening().items())
    assert listing(text.replace("snapshot S45\n", far + "snapshot S45\n")).count("CUT") == 2


def test_higher_limits_cost_nothing_where_they_change_nothing():
    text = record(random_moves(4, 3000), 2, True)
    assert listing(text, "--turns", "1000", "--effort", "1000000000") == listing(text)


test_written_down_every_round()
test_written_down_every_three_turns()
test_random_games()
test_one_hard_gap_slows_no_other()
test_higher_limits_cost_nothing_where_they_change_nothing()
