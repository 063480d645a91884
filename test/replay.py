#!/usr/bin/env python3
"""Follows the built program's printed instructions, as a helper would, on example and random plans.

It shares no code with the program. It checks that the piano keeps the margin and arrives, that the
gaps are as stated, and that the SVG shows the same plan, the right way up, and animates those same
moves. For a box, it also checks the tips and the headroom. Each plan is run again with --doors, which
has to add its lines and change nothing else. Points are complex numbers.
"""
import cmath
import itertools
import math
import os
import random
import re
import subprocess
import sys
import tempfile
import xml.etree.ElementTree as ElementTree
from collections import namedtuple
from concurrent.futures import ThreadPoolExecutor
from pathlib import Path

USUAL_MARGIN = 0.5
FRAME = 0.5  # No point moves more than this many centimetres between measurements.
SVG = "{http://www.w3.org/2000/svg}"
COMPASS = {"east": 1, "north": 1j, "west": -1, "south": -1j}
ABOVE = dict(zip("ABCD", "EFGH"))

Box = namedtuple("Box", "length depth height ceiling")

# `height` is none unless the piano is a box. `lintels` are the polygons that are overhead.
Doorway = namedtuple("Doorway", "name doors height lintels")

# `walls` are their faces. `start` and `end` are the piano's outlines, and `middle` is where that starts.
Plan = namedtuple("Plan", "walls doorways box breadth start end middle")

# What the program gave for a plan. `groups` are the SVG's, by id, and `door_lines` are those that --doors adds.
Run = namedtuple("Run", "margin has_arrived report door_lines svg groups")

# One printed instruction. `action` is its sentence without the doorways that are `named` in it.
Step = namedtuple("Step", "number sentence action named nearest")

# The piano between moves. `corners` gives each letter's position in the outline.
Piano = namedtuple("Piano", "outline corners middle is_on_end")

# A step as a helper makes it. `outline_at` takes the fraction that has been made, and `frames` are close
# together. `path` is the middle's. `begins` and `ends` are times in the animation.
Move = namedtuple("Move", "step is_tip outline_at frames path travel height breadth begins ends after")


def point(word):
    return complex(*map(float, word.split(",")))


def turned(degrees):
    return cmath.rect(1, math.radians(degrees))


def sides(polygon):
    return list(zip(polygon, polygon[1:] + polygon[:1]))


def to_segment(p, a, b):
    along = 0 if a == b else min(1, max(0, ((p - a) / (b - a)).real))
    return abs(a + (b - a) * along - p)


def gap(outline, walls):
    """The least distance from a corner to a side. Frames are too close for one to slip across."""
    middle = sum(outline) / len(outline)
    radius = max(abs(p - middle) for p in outline)
    least = math.inf
    for a, b in walls:
        if to_segment(middle, a, b) - radius < least:
            for p, q in sides(outline):
                least = min(least, to_segment(p, a, b), to_segment(a, p, q), to_segment(b, p, q))
    return least


def overlap(first, second):
    """Whether two convex polygons overlap. They don't if some side has them on opposite sides."""
    for a, b in sides(first) + sides(second):
        ours, theirs = ([((p - a) * (b - a).conjugate()).imag for p in each] for each in (first, second))
        if min(ours) > max(theirs) or min(theirs) > max(ours):
            return False
    return True


def depth_to(door, other):
    """How far it is from a door to another that's parallel and straight ahead. It's infinite if that isn't."""
    a, b = door
    c, d = sorted(((end - a) / (b - a) * abs(b - a) for end in other), key=lambda end: end.real)
    is_ahead = abs(math.degrees(cmath.phase(d - c))) <= 5 and c.real < abs(b - a) and d.real > 0
    return abs((c + d).imag / 2) if is_ahead else math.inf


def span_in(door, a, b, half):
    """How far from a the door begins and ends, if it lies along the wall from a to b."""
    ends = [(end - a) / (b - a) * abs(b - a) for end in door]
    opens, closes = sorted(end.real for end in ends)
    if all(abs(end.imag) < 0.01 for end in ends) and closes > -half and opens < abs(b - a) + half:
        return opens, closes


def ends_reached(door, points, half):
    """How many of a door's ends a `wall` line reaches, where it lies along the door."""
    along = [(a, b) for a, b in zip(points, points[1:]) if span_in(door, a, b, half)]
    return sum(any(to_segment(end, a, b) <= half + 1 for a, b in along) for end in door)


def cut_doors(walls, doors):
    """Returns the faces of what the doors leave of the walls, and the polygons that are above each door."""
    faces, lintels = [], [[] for _ in doors]
    for points, half in walls:
        for a, b in zip(points, points[1:]):
            along = (b - a) / abs(b - a)
            spans = [(-half, abs(b - a) + half)]
            strip = lambda low, high: [a + complex(*corner) * along
                                       for corner in [(low, -half), (high, -half), (high, half), (low, half)]]
            for i, door in enumerate(doors):
                if (span := span_in(door, a, b, half)) and (
                        0 < ends_reached(door, points, half) == max(ends_reached(door, *wall) for wall in walls)):
                    opens, closes = span
                    lintels[i].append(strip(opens, closes))
                    spans = [part for low, high in spans
                             for part in [(low, min(high, opens)), (max(low, closes), high)]]
            for low, high in spans:
                if high - low > 0.001:
                    faces += sides(strip(low, high))
    return faces, lintels


def join_doors(doors):
    """Returns the doors' positions in each doorway, and the polygon between each two that face, by the first's."""
    doorway_of, between = list(range(len(doors))), []
    for (i, first), (j, second) in itertools.combinations(enumerate(doors), 2):
        least, most = sorted([depth_to(first, second), depth_to(second, first)])
        if 1 < least and most <= 60:
            joins = [list(zip(first, ends)) for ends in (second, second[::-1])]
            (a, b), (c, d) = min(joins, key=lambda join: sum(abs(a - b) for a, b in join))
            between.append((i, [a, c, d, b]))
        if least <= 1 or most <= 60:
            doorway_of = [doorway_of[i] if each == doorway_of[j] else each for each in doorway_of]
    groups = [[i for i, each in enumerate(doorway_of) if each == doorway] for doorway in dict.fromkeys(doorway_of)]
    return groups, between


def read_walls(wall_lines, door_lines, has_heights):
    """Returns the faces of the walls, including the doorways' sides, and the doorways."""
    doors = [[point(word) for word in words[:2]] for words in door_lines]
    walls = [([point(word) for word in words if "," in word], float(words[-1]) / 2 if "thick" in words else 0)
             for words in wall_lines]
    faces, lintels = cut_doors(walls, doors)
    groups, between = join_doors(doors)
    for i, (a, c, d, b) in between:
        faces += sides([a, b, b, a]) + sides([c, d, d, c])
        lintels[i].append([a, c, d, b])

    doorways = []
    for group in groups:
        names = [re.sub(r" ?high [\d.]+$", "", " ".join(door_lines[i][2:])) for i in group]
        height = min(float(door_lines[i][-1]) for i in group) if has_heights else None
        doorways.append(Doorway(next(filter(None, names), "the doorway"), [doors[i] for i in group], height,
                                sum((lintels[i] for i in group), [])))
    return faces, doorways


def read_shape(words):
    """Returns the piano's outline around its middle, at an angle of 0, and its breadth."""
    if "by" in words:
        words = [f"0,{words[2]}", f"{words[0]},{words[2]}", f"{words[0]},0", "0,0"]
    shape = [point(word) for word in words]
    xs, ys = [p.real for p in shape], [p.imag for p in shape]
    middle = complex(min(xs) + max(xs), min(ys) + max(ys)) / 2
    return [p - middle for p in shape], min(max(xs) - min(xs), max(ys) - min(ys))


def read_plan(text):
    lines = [words for line in text.splitlines() if (words := line.split("#")[0].split())]
    given = lambda keyword: [words[1:] for words in lines if words[0] == keyword]
    [piano], [start], [end] = given("piano"), given("start"), given("end")
    box = Box(*map(float, piano[::2]), float(given("ceiling")[0][0])) if piano.count("by") == 2 else None
    walls, doorways = read_walls(given("wall"), given("door"), has_heights=box is not None)
    shape, breadth = read_shape(piano)
    placed = lambda at, angle: [point(at) + p * turned(float(angle)) for p in shape]
    return Plan(walls, doorways, box, breadth, placed(*start), placed(*end), point(start[0]))


def same(first, second, within=0.001):
    return len(first) == len(second) and all(abs(a - b) <= within for a, b in zip(first, second))


def corners_of(polygon):
    return [point(word) for word in polygon.get("points").split()]


def words_in(element):
    return [text.text for text in element.iter(SVG + "text")]


def drawn_piano(group):
    [polygon] = [each for each in group.iter(SVG + "polygon") if each.get("class") == "piano"]
    return corners_of(polygon)


def numbers(element, name):
    return [[float(word) for word in part.split()] for part in element.get(name).split(";")]


def key_times(animation):
    return [time for [time] in numbers(animation, "keyTimes")]


def page_maps(element, outer=lambda p: p):
    """Yields each element, with the function that takes its points to the page, where y runs down."""
    to_page = outer
    for kind, values in re.findall(r"(\w+)\((.*?)\)", element.get("transform", "")):
        n = [float(word) for word in re.split("[ ,]", values)]
        a, b, c, d, e, f = {"matrix": n, "translate": [1, 0, 0, 1, *n], "scale": [n[0], 0, 0, n[1], 0, 0]}[kind]
        to_page = lambda p, rest=to_page, x=complex(a, b), y=complex(c, d), shift=complex(e, f): (
            rest(p.real * x + p.imag * y + shift))
    yield element, to_page
    for child in element:
        yield from page_maps(child, to_page)


def check_floor(svg, walls, outlines):
    """Checks that the picture has just the plan's walls, and these dashed outlines, with north up."""
    maps = dict(page_maps(svg))
    polygons = list(svg.iter(SVG + "polygon"))
    still = [each for each in polygons if each.get("points")]
    drawn = [face for each in polygons if each.get("class") == "wall" for face in sides(corners_of(each))]
    assert len(drawn) == len(walls) and all(any(same(face, wall) for face in drawn) for wall in walls)
    dashed = [corners_of(each) for each in polygons if each.get("stroke-dasharray")]
    assert len(dashed) == len(outlines)
    assert all(any(same(each, outline, within) for each in dashed) for outline, within in outlines)

    # Every shape is at one scale and origin, with east to the right and north up the page.
    origin = maps[polygons[0]](0)
    scale = (maps[polygons[0]](1) - origin).real
    assert scale > 0
    for shape in polygons + list(svg.iter(SVG + "polyline")) + list(svg.iter(SVG + "circle")):
        assert same([maps[shape](p) for p in (0, 100, 100j)], [origin, origin + 100 * scale, origin - 100j * scale])
    _, _, width, height = map(float, svg.get("viewBox").split())
    for polygon in still:
        assert all(0 < p.real < width and 0 < p.imag < height for p in map(maps[polygon], corners_of(polygon)))

    for text in svg.iter(SVG + "text"):
        assert same([maps[text](p) - maps[text](0) for p in (1, 1j)], [1, 1j]), f"{text.text} isn't upright"
    assert "↑ N" in words_in(svg)


def check_letters(group, outline, corners):
    """Checks that the piano carries the printed letters, each nearer its own corner than any other's."""
    drawn = {text.text: point(re.match(r"translate\((.*?)\)", text.get("transform"))[1])
             for text in group.iter(SVG + "text") if text.get("class") != "caption" and text.text != "on end"}
    assert list(drawn) == list(corners)
    assert ("on end" in words_in(group)) == ("".join(corners) in ("BCGF", "DAEH"))
    for letter, at in drawn.items():
        nearest = min(corners, key=lambda other: abs(outline[corners[other]] - at))
        assert nearest == letter, f"{letter} is drawn at corner {nearest}"


def check_motion(motion, sentence, outline, corners, middle):
    """Checks that a push or a pivot is animated as it's worded. Returns where it takes a point, and how far."""
    if pivot := re.search(r"Pivot it ([\d.]+)° (\w+) around .*?(middle|[A-H]+)\.$", sentence):
        degrees = float(pivot[1]) * {"anticlockwise": 1, "clockwise": -1}[pivot[2]]
        held = [middle] if pivot[3] == "middle" else [outline[corners[c]] for c in pivot[3]]
        center = sum(held) / len(held)
        moved = lambda p, t: center + (p - center) * turned(degrees * t)
        travel = max(abs(p - center) for p in outline) * math.radians(abs(degrees))
        kind, rest, done = "rotate", [0, center.real, center.imag], [degrees, center.real, center.imag]
    else:
        shift = sum(float(cm) * COMPASS[way] for cm, way in re.findall(r"([\d.]+) cm (\w+)", sentence))
        moved = lambda p, t: p + shift * t
        travel = abs(shift)
        kind, rest, done = "translate", [0, 0], [shift.real, shift.imag]

    assert motion.get("type") == kind
    assert same(sum(numbers(motion, "values"), []), rest + rest + done + done)
    return moved, travel


def tipped(box, sentence, outline, corners):
    """Returns the outline and the lettered corners after a tip, and the rectangle that it covers."""
    at = {letter: outline[i] for letter, i in corners.items()}
    if onto := re.fullmatch(r"\d+\. Tip it onto end (BC|DA)\.", sentence):
        assert list(corners) == list("ABCD")
        hinge, length = onto[1], box.height
        rising = {"BC": "AD", "DA": "CB"}[hinge]
        landing = [ABOVE[letter] for letter in hinge]
        order = [*hinge, *landing[::-1]]
    else:
        assert re.fullmatch(r"\d+\. Tip it back onto its feet\.", sentence)
        hinge, length = "BC" if "F" in corners else "DA", box.length
        rising = [ABOVE[letter] for letter in hinge]
        landing, order = {"BC": "AD", "DA": "CB"}[hinge], "ABCD"
    way = at[hinge[0]] - at[rising[0]]
    at.update({down: at[fixed] + way / abs(way) * length for down, fixed in zip(landing, hinge)})
    covered = [at[letter] for letter in {"BC": "AFGD", "DA": "EBCH"}[hinge]]
    return [at[letter] for letter in order], {letter: i for i, letter in enumerate(order)}, covered


def check_roll(group, before, after, corners, covered):
    """Checks that a tip is drawn from one footprint to the next, and returns when it begins and ends."""
    [roll] = [g for g in group.iter(SVG + "g") if g.get("class") == "roll"]
    [standing] = [g for g in group.iter(SVG + "g") if g.find(SVG + "polygon[@class='piano']") is not None]
    assert same(drawn_piano(standing), before) and not list(group.iter(SVG + "animateTransform"))
    check_letters(standing, before, corners)
    assert words_in(roll) == [c for c in corners if any(abs(before[corners[c]] - p) < 0.001 for p in after)]
    old_top, new_top = ([[point(word) for word in frame.split()] for frame in each.get("values").split(";")]
                        for each in roll.iter(SVG + "animate"))
    for face, footprint in [(old_top[0], before), (new_top[-1], after)]:
        assert all(min(abs(p - q) for q in face) < 0.001 for p in footprint)
    assert all(min(to_segment(p, *side) for side in sides(covered)) < 0.001 for p in sum(old_top + new_top, []))
    [times] = {each.get("keyTimes") for each in roll.iter(SVG + "animate")}
    _, begins, *_, ends, _ = map(float, times.split(";"))
    assert key_times(standing.find(SVG + "animate"))[1] == begins
    return begins, ends


def follow_tip(plan, piano, step, group):
    box = plan.box
    landed, corners, covered = tipped(box, step.action, piano.outline, piano.corners)
    begins, ends = check_roll(group, piano.outline, landed, piano.corners, covered)
    after = Piano(landed, corners, sum(landed) / 4, not piano.is_on_end)
    return Move(step, is_tip=True, outline_at=lambda t: covered, frames=[covered], path=[piano.middle, after.middle],
                travel=FRAME, height=math.hypot(box.length, box.height), breadth=box.depth,
                begins=begins, ends=ends, after=after)


def follow_push_or_pivot(plan, piano, step, group):
    [motion] = group.iter(SVG + "animateTransform")
    [moving] = [g for g in group.iter(SVG + "g") if motion in list(g)]
    assert moving.get("transform") is None  # The motion would replace it.
    assert same(drawn_piano(moving), piano.outline)
    check_letters(moving, piano.outline, piano.corners)
    _, begins, ends, _ = key_times(motion)
    moved, travel = check_motion(motion, step.action, piano.outline, piano.corners, piano.middle)

    if piano.is_on_end:
        height, breadth = plan.box.length, min(plan.box.height, plan.box.depth)
    else:
        height, breadth = plan.box and plan.box.height, plan.breadth
    outline_at = lambda t: [moved(p, t) for p in piano.outline]
    count = math.ceil(travel / FRAME)
    fractions = [i / count for i in range(count + 1)]
    return Move(step, is_tip=False, outline_at=outline_at, frames=[outline_at(t) for t in fractions],
                path=[moved(piano.middle, t) for t in fractions], travel=travel, height=height, breadth=breadth,
                begins=begins, ends=ends, after=piano._replace(outline=outline_at(1), middle=moved(piano.middle, 1)))


def follow(plan, run, piano, steps):
    """Makes each step, and checks that it's animated as it's worded."""
    moves = []
    for step in steps:
        group = run.groups[f"move-{step.number}"]
        assert " ".join(t.text for t in group if t.get("class") == "caption") == step.sentence
        moves.append((follow_tip if "Tip it" in step.sentence else follow_push_or_pivot)(plan, piano, step, group))
        piano = moves[-1].after
    return moves


def check_timing(run, moves):
    """Checks that the moves are shown one after another, and that each is made while it's shown."""
    hidden_at = key_times(run.groups["before"].find(SVG + "animate"))[2]
    for move in moves:
        _, shown, hidden, _ = key_times(run.groups[f"move-{move.step.number}"].find(SVG + "animate"))
        assert hidden_at == shown < move.begins < move.ends == hidden
        hidden_at = hidden


def walls_in(move, plan, margin):
    """The walls' faces, and those of the doorways that are too low for this move."""
    low = [doorway for doorway in plan.doorways if plan.box and doorway.height - move.height < margin - 1e-6]
    return plan.walls + [face for doorway in low for lintel in doorway.lintels for face in sides(lintel)]


def check_gap(move, walls, margin):
    number = move.step.number
    if move.is_tip:
        assert not any(overlap(move.frames[0], list(face)) for face in walls), f"move {number} lands on a wall"
    least = min(gap(frame, walls) for frame in move.frames)
    assert least >= margin - 1e-5, f"move {number} comes within {least}"
    assert least - FRAME / 2 - 0.1 <= float(move.step.nearest) <= least + 1e-5, f"move {number}: {least}"


def check_tightest(plan, run, moves):
    """Checks the tightest moment and its marks. Returns any outline that's dashed for it, and how exact that is."""
    stated, number = re.search(r"Tightest moment: ([\d.]+) cm.*?(?:move (\d+)|stands)", run.report).groups()
    assert f"{stated} cm" in words_in(run.svg)
    assert all(run.margin <= float(stated) <= float(move.step.nearest) for move in moves)
    if number is None:
        return []

    move = moves[int(number) - 1]
    walls = walls_in(move, plan, run.margin)
    flash = key_times(run.groups["flash"].find(SVG + "animate"))[2]
    then = move.outline_at((flash - move.begins) / (move.ends - move.begins))
    slack = 0.1 + move.travel / 900  # The flash is timed to a millisecond.
    assert move.step.nearest == stated and abs(gap(then, walls) - float(stated)) <= slack
    ring = run.groups["tightest"][0]
    spot = complex(float(ring.get("cx")), float(ring.get("cy")))
    for boundary in (walls, sides(then)):
        assert abs(min(to_segment(spot, *side) for side in boundary) - float(stated) / 2) <= slack
    on_wall = point(re.search(r"from the wall at (\S+),", run.report)[1])
    assert min(to_segment(on_wall, *face) for face in walls) <= 0.1
    assert abs(abs(on_wall - spot) - float(stated) / 2) <= 0.15
    return [(then, slack)]


def overhead(plan, move):
    """Yields the headroom under all that a move may be beneath, and whether a frame shows that it is."""
    yield round(plan.box.ceiling - move.height, 6), "the ceiling", move.step.number, True
    for name, _, top, lintels in plan.doorways:
        is_beneath = any(overlap(frame, lintel) for frame in move.frames for lintel in lintels)
        if is_beneath or any(gap(frame, sum(map(sides, lintels), [])) <= FRAME / 2 for frame in move.frames):
            yield round(top - move.height, 6), name, move.step.number, is_beneath


def check_headroom(plan, run, moves):
    headrooms = [each for move in moves if plan.box for each in overhead(plan, move)]
    stated = re.findall(r"^Least headroom: ([\d.]+) cm, under (.*), in move (\d+)\.$", run.report, re.M)
    if not headrooms:
        assert not stated
        return

    # Between frames, a corner may have dipped beneath a doorway that they only show it near.
    first = min((each for each in headrooms if each[3]), key=lambda each: each[0])
    possible = [each for i, each in enumerate(headrooms) if (each[0], i) <= (first[0], headrooms.index(first))]
    assert first[0] >= run.margin - 1e-5
    [line] = stated
    assert line in [(f"{math.floor(room * 10 + 1e-5) / 10:g}", name, number) for room, name, number, _ in possible]


def meetings(path, door):
    """Yields how many of a path's straight pieces have been walked, each time that it comes onto a door."""
    a, b = door
    for i, (here, there) in enumerate(zip(path, path[1:])):
        p, q = (here - a) / (b - a), (there - a) / (b - a)
        fraction = p.imag / (p.imag - q.imag) if p.imag * q.imag < 0 else 1
        if to_segment(here, a, b) > 1e-6 >= to_segment(here + (there - here) * fraction, a, b):
            yield round(i + fraction, 6)


def passed_by(path, doorways):
    met = [(at, doorway) for doorway in doorways for door in doorway.doors for at in meetings(path, door)]
    return list({id(doorway): doorway for _, doorway in sorted(met, key=lambda each: each[0])}.values())


def check_door_line(line, move, doorway, walls):
    """Checks that a line gives the mover's figure, or less only if something by the door is that near."""
    width = min(abs(b - a) for a, b in doorway.doors)
    start = f"Through {doorway.name}, in move {move.step.number}: {math.floor(width * 10 + 1e-5) / 10:g} cm wide"
    if width <= move.breadth + 1e-6:
        assert line == start + ".", line
        return

    spare = float(re.fullmatch(re.escape(start) + r", with ([\d.]+) cm to spare on each side\.", line)[1])
    movers = (width - move.breadth) / 2
    jambs = [side for lintel in doorway.lintels for side in sides(lintel)[1::2]]  # These bound the opening.
    assert spare <= min(movers, *(gap(frame, jambs) for frame in move.frames)) + 1e-5, line

    # The parts of the walls that are in line with the jambs, or within 1 cm of it.
    a, b = doorway.doors[0]
    level = lambda p: ((p - a) / (b - a)).imag * abs(b - a)
    levels = [level(p) for jamb in jambs for p in jamb]
    low, high = min(levels) - 1, max(levels) + 1
    beyond = lambda p: level(p) - min(max(level(p), low), high)
    clipped = lambda p, q: p + (q - p) * beyond(p) / (level(p) - level(q)) if beyond(p) else p
    in_line = [(clipped(p, q), clipped(q, p)) for p, q in walls if beyond(p) * beyond(q) <= 0]
    nearest = min(gap(frame, in_line) for frame in move.frames)
    assert spare >= min(movers, nearest - FRAME) - 0.1, f"{line} There's {nearest}"


def check_doorways(plan, run, moves):
    """Checks that each move names the doorways that it meets, and that --doors gives a line for each."""
    passages = []
    for move in moves:
        passed = passed_by(move.path, plan.doorways)
        assert move.step.named == " and ".join(doorway.name for doorway in passed), move.step.sentence
        passages += [(move, doorway) for doorway in passed]

    assert len(run.door_lines) == len(passages)
    for line, (move, doorway) in zip(run.door_lines, passages):
        check_door_line(line, move, doorway, walls_in(move, plan, run.margin))


def run_with_doors(folder, options, plain):
    """Returns the lines that --doors adds, once it has checked that it changes nothing else."""
    run = subprocess.run([os.environ["PROGRAM"], "--doors", "plan", "doors.svg", *options],
                         cwd=folder, capture_output=True, text=True)
    added = re.findall(r"^Through .*", run.stdout, re.M)
    before, after = re.fullmatch(r"(?s)(.*Tightest moment[^\n]*\n(?:Least head[^\n]*\n)?)(.*)", plain.stdout).groups()
    assert (run.returncode, run.stdout) == (plain.returncode, before + "".join(line + "\n" for line in added) + after)
    assert (folder / "doors.svg").read_bytes() == (folder / "route.svg").read_bytes()
    return added


def run_program(text, expected_code, margin):
    folder = Path(tempfile.mkdtemp(dir="."))
    (folder / "plan").write_text(text)
    options = ["--limit", "200000"] + (["--margin", str(margin)] if margin else [])
    plain = subprocess.run([os.environ["PROGRAM"], "plan", "route.svg", *options],
                           cwd=folder, capture_output=True, text=True)
    assert plain.returncode in (0, 1) and expected_code in (None, plain.returncode), plain.stderr
    door_lines = run_with_doors(folder, options, plain)
    svg = ElementTree.parse(folder / "route.svg").getroot()
    groups = {g.get("id"): g for g in svg.iter(SVG + "g") if g.get("id")}
    return Run(margin or USUAL_MARGIN, plain.returncode == 0, plain.stdout, door_lines, svg, groups)


def printed_steps(run):
    """Returns the instructions, once it has checked that they count from 1, as the animated moves do."""
    steps = []
    for sentence, number, nearest in re.findall(r"^((\d+)\. .*) Nearest wall: ([\d.]+) cm\.$", run.report, re.M):
        action, _, named = sentence[:-1].partition(", through ")
        steps.append(Step(number, sentence, action + ".", named, nearest))
    assert [f"move-{step.number}" for step in steps] == [name for name in run.groups if "move" in name]
    assert [int(step.number) for step in steps] == list(range(1, len(steps) + 1))
    return steps


def marked_piano(plan, report):
    """The piano at the start, with its corners marked as the report says."""
    corners = {letter: min(range(len(plan.start)), key=lambda i: abs(plan.start[i] - point(at)))
               for letter, at in re.findall(r"([A-H]) at ([-\d.]+,[-\d.]*\d)", report)}
    marked = [point(at) for at in re.findall(r"^Its middle is at (\S+)\.$", report, re.M)]
    assert same(marked, [plan.middle] if "around its middle" in report else [])
    return Piano(plan.start, corners, plan.middle, is_on_end=False)


def check_still(group, piano, has_steps):
    """Checks the piano that's shown before or after the moves. Its letters are only printed if it has some."""
    assert same(drawn_piano(group), piano.outline)
    if has_steps:
        check_letters(group, piano.outline, piano.corners)


def check_ending(plan, run, last, tips):
    """Checks that the piano has arrived, or else is at the closest approach, and that the report says which."""
    report = run.report
    assert ("Mark its top corners too" in report) == (tips > 0)
    if run.has_arrived:
        assert same(last.outline, plan.end, within=0.1) and not last.is_on_end
        assert re.findall(r" and (\d+) tips\.$", report, re.M) == ([str(tips)] if tips else [])
    else:
        assert abs(point(re.search(r"Closest approach: (\S+) at", report)[1]) - last.middle) <= 0.1
        assert re.search(r"grid as fine as [\d.]+ cm and [\d.]+°", report) and "impossible" not in report
        assert f"The search kept {run.margin:g} cm from the walls" in report
        assert ("°, on end " in report) == last.is_on_end


def check_lettering(plan, run):
    """Checks the picture's headlines, its doorways' labels and its last words."""
    headlines = re.findall(r"^(?:The piano goes|No route|There may|Tipping|Closest approach|Tightest moment|Least head).*",
                           run.report, re.M)
    assert words_in(run.svg)[:len(headlines)] == headlines
    assert [words for words in words_in(run.svg) if words.endswith(" cm high")] == [
        f"{doorway.name}, {doorway.height:g} cm high" for doorway in plan.doorways if plan.box]
    assert ("It's through." in words_in(run.groups["after"])) == run.has_arrived


def check(text, expected_code, margin):
    """Returns whether the piano went through, and how often it was tipped."""
    run, plan = run_program(text, expected_code, margin), read_plan(text)
    first = marked_piano(plan, run.report)
    moves = follow(plan, run, first, printed_steps(run))
    last = moves[-1].after if moves else first
    tips = sum(move.is_tip for move in moves)

    for move in moves:
        check_gap(move, walls_in(move, plan, run.margin), run.margin)
    check_headroom(plan, run, moves)
    check_doorways(plan, run, moves)
    check_ending(plan, run, last, tips)

    check_timing(run, moves)
    check_still(run.groups["before"], first, bool(moves))
    check_still(run.groups["after"], last, bool(moves))
    check_lettering(plan, run)
    dashed = [plan.start, plan.end] + ([] if run.has_arrived else [last.outline])
    check_floor(run.svg, plan.walls, [(outline, 0.001) for outline in dashed] + check_tightest(plan, run, moves))
    return run.has_arrived, tips


class Tilted:
    """Writes the points and the poses of a plan that has been turned about its origin."""

    def __init__(self, degrees, places=4):
        self.degrees, self.places = degrees, places

    def at(self, x, y, places=None):
        p, places = complex(x, y) * turned(self.degrees), places or self.places
        return f"{p.real:.{places}f},{p.imag:.{places}f}"

    def line(self, *points):
        return " ".join(self.at(x, y) for x, y in points)

    def pose(self, x, y, angle=0):
        return f"{self.at(x, y, places=1)} {self.degrees + angle}"


def random_plan(rng):
    """Two rooms and a hall between them, at any angle, with doors that may be too narrow."""
    floor = Tilted(rng.choice([0, 0, rng.randrange(3600) / 10]))
    hall, thick = rng.randrange(85, 150), rng.choice([0, 10])
    lines = [f"wall {floor.line((0, 0), (520 + hall, 0), (520 + hall, 400), (0, 400), (0, 0))} thick {thick}"]
    for x in (260, 260 + hall):
        y = rng.randrange(20, 260)
        lines += [f"wall {floor.line((x, 0), (x, 400))} thick {thick}",
                  f"door {floor.line((x, y), (x, y + rng.uniform(55, 120)))}"]
    shape = rng.choice(["150 by 60", "180 by 45", "0,0 130,0 130,45 45,45 45,100 0,100", "0,0 140,10 30,70"])
    start, end = (f"{floor.at(x, 200, places=1)} {rng.randrange(360)}" for x in (130, 390 + hall))
    return "\n".join(lines + [f"piano {shape}", f"start {start}", f"end {end}"])


def rooms_from_inside(rng):
    """A narrow hall and a room, at any angle, with only a door each to show the wall between them."""
    floor = Tilted(rng.choice([0, rng.randrange(3600) / 10]))
    hall, width = rng.randrange(100, 150), rng.randrange(80, 110)
    far = hall + rng.randrange(5, 60)
    lines = []
    for low, high, y in [(0, hall, hall), (far, far + 250, far)]:
        ends = [floor.at(x + rng.randrange(-4, 5), y) for x in (200, 200 + width)]
        rng.shuffle(ends)
        lines += [f"wall {floor.line((0, low), (450, low), (450, high), (0, high), (0, low))}",
                  "door " + " ".join(ends)]
    return "\n".join(lines + ["piano 150 by 60", f"start {floor.pose(90, 45)}", f"end {floor.pose(240, far + 150)}"])


def furnished_door(rng):
    """Two rooms, at any angle, with a leaf, a post, a wardrobe or a crate in the wide door between them."""
    floor = Tilted(rng.choice([0, rng.randrange(3600) / 10]))
    x, arm = rng.randrange(130, 230), 20 * turned(rng.randrange(10, 40))
    furniture = rng.choice([f"{floor.line((100, 250), (x, 250))} thick 4", f"{floor.line((x, 250), (x + 4, 250))} thick 20",
                            floor.line((80, 250), (x, 250), (x, 300), (80, 300), (80, 250)),
                            f"{floor.line((180 - arm.real, 250 - arm.imag), (180 + arm.real, 250 + arm.imag))} thick 30"])
    lines = [f"wall {floor.line((0, 250), (400, 250), (400, y), (0, y), (0, 250))}" for y in (0, 520)]
    lines += [f"wall {furniture}", f"door {floor.line((100, 250), (260, 250))}"]
    lines += [f"door {floor.line((260, 250), (100, 250))} the same door"] * rng.randrange(2)
    rng.shuffle(lines)
    return "\n".join(lines + ["piano 150 by 50", f"start {floor.pose(180, 100, 90)}", f"end {floor.pose(180, 420, 90)}"])


def box_plan(rng):
    """A narrow hall, a corner and a room, at any angle, with doors that are often just too low for something."""
    floor = Tilted(rng.choice([0, rng.randrange(3600) / 10]), places=6)
    length, height = rng.choice([(150, 110), (150.37, 81.1), (100, 180.5), (175, 50)])
    diagonal = math.hypot(length, height)
    high = lambda: f"high {rng.choice([length + 2, max(length, height) + 2, diagonal - 1, diagonal + 2, 240]):.1f}"
    hall, thick, y = rng.randrange(88, 105), rng.choice([0, 10, 30]), rng.randrange(170, 260)
    west = 450 - hall
    corners = [(0, 0), (450, 0), (450, 620), (west, 620), (west, hall), (0, hall), (0, 0)]
    lines = [f"wall {floor.line(*corners)}"]
    for name, door_y in [("", y), ("the far door", y + thick + 20)][:rng.choice([1, 2])]:
        lines += [f"wall {floor.line((west, door_y), (450, door_y))} thick {thick}",
                  f"door {floor.line((west + 5, door_y), (445, door_y))} {name} {high()}"]
    ceiling = rng.choice([diagonal - 1, diagonal + 2, 240, 240])
    return "\n".join(lines + [f"ceiling {ceiling:.1f}", f"piano {length} by 60 by {height}",
                              f"start {floor.pose(100, hall / 2, rng.choice([0, 180]))}",
                              f"end {floor.pose(450 - hall / 2, 520, rng.choice([90, 270]))}"])


def check_or_show(case):
    try:
        return check(*case)
    except AssertionError:
        print(f"this plan failed, with margin {case[2]}:\n{case[0]}")
        raise


def example(name):
    return (Path(__file__).parent.parent / "examples" / f"{name}.plan").read_text()


# Each case is a plan, the exit code if it's known, and the margin if it's not the usual one.
chosen = [
    (example("hall"), 0, None),
    (example("grand"), 0, None),
    (example("stuck"), 1, None),
    (example("tip"), 0, None),
    # There's no room to set it down again, so the closest approach is on end.
    ("wall 0,0 500,0 500,260 410,260 410,90 0,90 0,0\nceiling 240\npiano 150 by 60 by 120\n"
     "start 100,45 0\nend 455,180 90", 1, None),
    # The usual routes come closer than these margins. Only the second plan has room for a wider one.
    (example("hall"), 1, 2.5),
    ("wall 0,0 700,0 700,500 0,500 0,0\nwall 350,0 350,300\npiano 150 by 60\nstart 150,100 0\nend 550,100 0", 0, 45),
    # It has to back away from the house to turn.
    ("wall 0,0 500,0 500,400 0,400 0,0\ndoor 200,0 270,0\npiano 150 by 60\nstart 100,-40 0\nend 400,300 90", 0, None),
    # In a large plan, a slim piano is only a few letters deep.
    ("wall 0,0 1400,0 1400,1400\npiano 180 by 45\nstart 150,100 0\nend 500,300 90", 0, None),
]
seeds = range(int(sys.argv[1]) if len(sys.argv) > 1 else 10)
plans = [draw(random.Random(seed)) for draw in (random_plan, rooms_from_inside) for seed in seeds]
drawn = [(plan, None, None) for plan in plans]
drawn += [(plan, None, [0.1, 1.7, 4, 9.5][i % 4]) for i, plan in enumerate(plans[::2])]
drawn += [(furnished_door(random.Random(seed)), None, None) for seed in seeds]
drawn += [(box_plan(random.Random(seed)), None, [None, 0.1, 1.7][seed % 3]) for seed in range(2 * len(seeds))]

with ThreadPoolExecutor(4) as pool:
    arrivals, tip_counts = zip(*list(pool.map(check_or_show, chosen + drawn))[len(chosen):])
assert any(arrivals) and not all(arrivals), "the random plans should include both outcomes"
assert 2 in tip_counts, "the random plans should include tips"
print(f"{sum(arrivals)} of {len(arrivals)} runs on random plans went through, and {sum(map(bool, tip_counts))} tipped")
