#!/usr/bin/env python3
"""Checks every statement that the built program prints against Python's own fractions."""
import csv
import io
import math
import os
import random
import re
import subprocess
from collections import Counter
from fractions import Fraction

REJECTION = re.compile(
    r"Impossible: .*\n\nStandardize .*\n(?P<weights>(?:  .*\n)+)"
    r"The sum's variance would be exactly (?P<variance>\S+), .*\n\n"
    r"To pass, .* by (?P<enough>\S+)%\. (?P<too_little>\S+)% isn't enough\.\n"
    r"Shrunk by (?P<used>\S+)% .* at (?P<places>\d+) places?, .*\n\n"
    r"(?P<repair>(?s:.*))"
)


class Sample:
    """A square of whole numbers that count units of a last place, and the same as fractions."""

    def __init__(self, units, places):
        self.units, self.places = units, places
        self.table = [[Fraction(x, 10**places) for x in row] for row in units]


def run_process(text, *arguments):
    return subprocess.run(
        [os.environ["PROGRAM"], *arguments], input=text, capture_output=True, text=True
    )


def run(text, *arguments):
    done = run_process(text, *arguments)
    assert done.stderr == "", done.stderr
    return done.returncode, done.stdout


def symmetric(size, places, below):
    """The sample whose entries on and below the diagonal are these counts of its last place."""
    lower = [[below(i, j) for j in range(i + 1)] for i in range(size)]
    units = [[lower[max(i, j)][min(i, j)] for j in range(size)] for i in range(size)]
    return Sample(units, places)


def spelled(units, places):
    """One of the many ways to write units / 10^places."""
    exponent = random.choice([0, 0, random.randint(-30, 30)])
    zeros = max(random.choice([0, 0, 3]), -(places + exponent))
    places += exponent + zeros
    digits = str(abs(units) * 10**zeros).zfill(places + random.randint(0, 2))
    point = len(digits) - places
    sign = "-" if units < 0 else random.choice(["", "", "+"])
    fraction = "." + digits[point:] if places else random.choice(["", "."])
    suffix = random.choice([f"e{exponent}", f"E{exponent:+03}"]) if exponent else ""
    return sign + digits[:point] + fraction + suffix


def laid_out(sample):
    """The table in a random layout, and the names that its variables should get."""
    size = len(sample.units)
    separator = random.choice(",;\t ")
    shape = random.choice(["square", "lower"] + (["upper"] if separator != " " else []))
    rows = [
        [
            "" if j < i and shape == "upper" else spelled(x, sample.places)
            for j, x in enumerate(row[: i + 1] if shape == "lower" else row)
        ]
        for i, row in enumerate(sample.units)
    ]

    has_top, has_side = random.choice([False, True]), random.choice([False, True])
    names = [random.choice(["v", "a b", "a,b", "é;", 'the "x"']) + str(i) for i in range(size)]
    if has_side:
        rows = [[name] + row for name, row in zip(names, rows)]
    if has_top:
        rows.insert(0, random.choice([[], [""], ["name"]]) + names if has_side else names)

    text = io.StringIO()
    ending = random.choice(["\n", "\r\n"])
    # Between spaces, a last name with a comma or a semicolon has to be quoted (see NOTES.md).
    needs_quotes = separator == " " and has_side and any(c in names[-1] for c in ",;")
    quoting = csv.QUOTE_ALL if needs_quotes or random.random() < 0.3 else csv.QUOTE_MINIMAL
    csv.writer(text, delimiter=separator, lineterminator=ending, quoting=quoting).writerows(rows)
    return text.getvalue(), names if has_top or has_side else [f"x{i + 1}" for i in range(size)]


def rank_if_possible(table):
    """Textbook elimination in fractions, which always takes the largest pivot."""
    rank = 0
    while any(any(row) for row in table):
        k = max(range(len(table)), key=lambda i: table[i][i])
        if table[k][k] <= 0:
            return None
        rest = [i for i in range(len(table)) if i != k]
        top = table[k]
        table = [[table[i][j] - top[i] * top[j] / top[k] for j in rest] for i in rest]
        rank += 1
    return rank


def shrunk(table, percent, groups=()):
    """Shrinks each correlation that isn't within one of the groups."""
    keep = 1 - Fraction(percent) / 100
    return [
        [x if is_kept(i, j, groups) else x * keep for j, x in enumerate(row)]
        for i, row in enumerate(table)
    ]


def is_kept(i, j, groups):
    return i == j or any(i in group and j in group for group in groups)


def default_places(sample):
    """As many as the table needs, and at least 4."""
    units, places = sample.units, sample.places
    while places > 4 and all(x % 10 == 0 for row in units for x in row):
        units, places = [[x // 10 for x in row] for row in units], places - 1
    return max(places, 4)


def check_rejection(sample, *arguments):
    """Checks all that needs no elimination, and returns the output's parts and the repair."""
    text, names = laid_out(sample)
    code, output = run(text, *arguments)
    assert code == 1, output
    parts = REJECTION.fullmatch(output)

    lines = [line.split(maxsplit=1) for line in parts["weights"].splitlines()]
    weights = {names.index(name): int(weight) for weight, name in lines}
    assert len(weights) == len(lines) and 0 not in weights.values()
    assert math.gcd(*weights.values()) == 1 and weights[min(weights)] > 0
    table = sample.table
    variance = sum(v * w * table[i][j] for i, v in weights.items() for j, w in weights.items())
    assert variance == Fraction(parts["variance"]) < 0
    assert Fraction(parts["enough"]) - Fraction(parts["too_little"]) == Fraction(1, 100)

    header, *rows = csv.reader(io.StringIO(parts["repair"]))
    assert header == [""] + names and [row[0] for row in rows] == names
    repair = [[Fraction(cell) for cell in row[1:]] for row in rows]
    asked = int(arguments[1]) if arguments else default_places(sample)
    assert int(parts["places"]) == asked
    unit = 10 ** int(parts["places"])
    exact = shrunk(table, parts["used"])
    assert repair == [[Fraction(int(x * unit), unit) for x in row] for row in exact]
    assert run(parts["repair"])[0] == 0
    return parts, repair


def check_acceptance(sample, rank):
    code, output = run(laid_out(sample)[0])
    assert code == 0, output
    if rank < len(sample.table):
        assert f"rank {rank} of {len(sample.table)}," in output
    else:
        assert "rank" not in output


def check_fully(sample, *arguments):
    table = sample.table
    rank = rank_if_possible(table)
    if rank is not None:
        return check_acceptance(sample, rank)
    parts, repair = check_rejection(sample, *arguments)
    assert rank_if_possible(shrunk(table, parts["enough"])) is not None
    assert rank_if_possible(shrunk(table, parts["too_little"])) is None
    assert rank_if_possible(repair) is not None


def is_possible(table):
    return rank_if_possible(table) is not None


def part(square, members):
    return [[square[i][j] for j in members] for i in members]


def as_row(cells):
    text = io.StringIO()
    csv.writer(text, lineterminator="").writerow(cells)
    return text.getvalue()


def evidence_in(output):
    return "\n\n".join(output.split("\n\n")[:2]) + "\n\n"


def printed(x, places):
    """The decimal x at these places, or as many more as it needs."""
    while (x * 10**places).denominator != 1:
        places += 1
    whole, fraction = divmod(int(abs(x) * 10**places), 10**places)
    return ("-" if x < 0 else "") + str(whole) + (f".{fraction:0{places}}" if places else "")


def rounded(table, percent, groups, places):
    unit = 10**places
    return [
        [x if is_kept(i, j, groups) else Fraction(int(x * unit), unit) for j, x in enumerate(row)]
        for i, row in enumerate(shrunk(table, percent, groups))
    ]


def check_least(table, groups, percent):
    assert is_possible(shrunk(table, percent, groups))
    assert not is_possible(shrunk(table, Fraction(percent) - Fraction(1, 100), groups))


def first_to_pass(table, groups, places, start, steps=10_001):
    """The first percentage, in so many steps from `start`, whose rounded table is possible."""
    failed = None
    for step in range(steps):
        percent = min(Fraction(start) + Fraction(step, 100), 100)
        candidate = rounded(table, percent, groups, places)
        if candidate != failed and is_possible(candidate):
            return percent
        failed = candidate


def keeps_something(groups):
    return any(len(group) > 1 for group in groups)


def as_repair(table, names, places):
    lines = [[""] + names] + [[n] + [printed(x, places) for x in r] for n, r in zip(names, table)]
    return "".join(as_row(line) + "\n" for line in lines)


def random_lists(names, option):
    """The arguments for --keep or --doubt, and the groups that they keep."""
    order, lists = random.sample(range(len(names)), len(names)), []
    while len(order) >= 2 and (not lists or random.random() < 0.5):
        count = random.randint(2, len(order)) if option == "--keep" else random.randint(1, 2)
        lists, order = lists + [order[:count]], order[count:]
    arguments = [word for listed in lists for word in (option, as_row(names[i] for i in listed))]
    return arguments, lists if option == "--keep" else [order]


def check_keeping(sample, option):
    """Checks all that's printed for random lists of names, and returns the kind of answer."""
    table, size = sample.table, len(sample.table)
    text, names = laid_out(sample)
    arguments, groups = random_lists(names, option)
    asked = random.randint(0, 6)
    code, output = run(text, "--places", str(asked), *arguments)
    if is_possible(table):
        assert (code, output) == run(text)
        return "possible"

    assert code == 1
    for members in map(sorted, groups):
        if not is_possible(part(table, members)):
            rows = zip(members, part(table, members))
            own = "".join(as_row([names[i]] + [printed(x, 0) for x in r]) + "\n" for i, r in rows)
            ending = "These correlations are all kept, so no repair can pass.\n"
            assert output == evidence_in(run(own)[1]) + ending
            return "no repair"

    needed, too_little, used = re.findall(r"(\d+\.\d\d)%", output)
    check_least(table, groups, needed)
    assert Fraction(needed) - Fraction(too_little) == Fraction(1, 100)
    assert (used == needed) == is_possible(rounded(table, needed, groups, asked))
    if keeps_something(groups):
        assert Fraction(used) == first_to_pass(table, groups, asked, needed)
    repair = rounded(table, used, groups, asked)
    assert is_possible(repair) and Fraction(used) >= Fraction(needed)
    assert output == (
        evidence_in(run(text)[1])
        + f"To pass with {sum(math.comb(len(g), 2) for g in groups)} of {math.comb(size, 2)} "
        + f"correlations kept, the rest have to shrink toward 0 by {needed}%. "
        + f"{too_little}% isn't enough.\nShrunk by {used}% and rounded toward 0 at {asked} "
        + f"place{'' if asked == 1 else 's'}, this table passes exactly as printed:\n\n"
        + as_repair(repair, names, asked)
    )
    return "repair" if used == needed else "further"


def check_suspects(sample):
    """Checks all that's printed, and returns the kind of answer."""
    table, size = sample.table, len(sample.table)
    text, names = laid_out(sample)
    code, output = run(text, "--suspects")
    if is_possible(table):
        assert (code, output) == run(text)
        return "possible"

    found = []
    for i in range(size):
        others = [j for j in range(size) if j != i]
        if is_possible(part(table, others)):
            needed = re.search(r"by (\S+)%", run(text, "--doubt", as_row([names[i]]))[1])[1]
            check_least(table, [others], needed)
            found.append((Fraction(needed), i, needed))

    ending = "Doubting one variable isn't enough, whichever it is.\n"
    if found:
        width = max(len(needed) for _, _, needed in found)
        ending = "Doubting any one of these would do, if its correlations shrink by:\n"
        ending += "".join(f"  {needed:>{width}}%  {names[i]}\n" for _, i, needed in sorted(found))
    assert (code, output) == (1, evidence_in(run(text)[1]) + ending)
    return "suspects" if found else "no suspects"


def check_repair_only(sample, option):
    """Checks both streams against a run without the option, and returns the kind of answer."""
    table = sample.table
    text, names = laid_out(sample)
    arguments, groups = random_lists(names, option) if option else ([], [])
    asked = random.choice([0, 1, 1, 2, 3, None])
    if asked is None:
        asked = default_places(sample)
    else:
        arguments += ["--places", str(asked)]

    code, report = run(text, *arguments)
    done = run_process(text, "--repair-only", *arguments)
    assert done.returncode == code == (0 if is_possible(table) else 1)
    if code == 1:
        assert done.stderr + done.stdout == report
        assert done.stdout == report.partition("exactly as printed:\n\n")[2]
        return "repair" if done.stdout else "nothing"

    used = "0"
    if not is_possible(rounded(table, used, groups, asked)):
        used = re.search(r"Shrunk by (\S+)%", done.stderr)[1]
        report += (
            "\nRounding alone would make it impossible.\n"
            + f"Shrunk by {used}% and rounded toward 0 at {asked} "
            + f"place{'' if asked == 1 else 's'}, this table passes exactly as printed:\n\n"
        )

    if keeps_something(groups):
        assert Fraction(used) == first_to_pass(table, groups, asked, 0)
    repair = rounded(table, used, groups, asked)
    assert is_possible(repair)
    assert (done.stdout, done.stderr) == (as_repair(repair, names, asked), report)
    return "shrunk" if used != "0" else "itself" if repair == table else "rounded"


def check_shares(size, places):
    """Keeps three shares of a whole, with no --places, and returns the kind of answer."""
    half = 10**places // 2
    lower = [[random.randint(-half, half) for _ in range(i)] for i in range(size)]
    lower[1:3] = [-half], [-half, -half]
    for row in lower[3:]:
        row[2] = -row[0] - row[1]
    sample = symmetric(size, places, lambda i, j: 2 * half if i == j else lower[i][j])
    table, groups = sample.table, [range(3)]
    text, names = laid_out(sample)
    code, output = run(text, "--keep", as_row(names[:3]))
    assert code == (0 if is_possible(table) else 1)
    if code == 0:
        return "possible"

    needed = re.search(r"toward 0 by (\S+)%", output)[1]
    check_least(table, groups, needed)
    usual = default_places(sample)
    near = first_to_pass(table, groups, usual, needed, steps=100)
    needs = max(len(printed(x, 0).partition(".")[2]) for row in table for x in row)
    used, at = (near, usual) if near else (Fraction(needed), needs + 4)
    assert output.endswith(
        f"Shrunk by {printed(used, 2)}% and rounded toward 0 at {at} places, "
        + "this table passes exactly as printed:\n\n"
        + as_repair(rounded(table, used, groups, at), names, at)
    )
    return "usual places" if near else "more places"


def real_table(size, dimensions, nonzero, coordinate, places):
    """The dot products of unit vectors, each with `nonzero` coordinates of one magnitude."""
    assert nonzero * coordinate**2 == 10**places
    vectors = []
    for _ in range(size):
        axes = random.sample(range(dimensions), nonzero)
        vectors.append({axis: random.choice([-coordinate, coordinate]) for axis in axes})

    def dot(i, j):
        return sum(x * vectors[j].get(axis, 0) for axis, x in vectors[i].items())

    return symmetric(size, places, dot)


def noisy_table(most_variables, least_strength):
    """Random correlations. Tables stop being possible at a strength of about 1."""
    size, places = random.randint(2, most_variables), random.choice([1, 2, 5, 17])
    unit = 10**places
    reach = int(unit * random.uniform(least_strength, 2) / size**0.5)
    return symmetric(size, places, lambda i, j: unit if i == j else random.randint(-reach, reach))


def small_singular_table():
    return real_table(random.randint(3, 8), random.randint(4, 5), 4, 5, 2)


def nudged(sample, extra_places):
    """Changes one correlation by 1 in a new last place."""
    units = [[x * 10**extra_places for x in row] for row in sample.units]
    i, j = random.sample(range(len(units)), 2)
    units[i][j] = units[j][i] = units[i][j] + random.choice([-1, 1])
    return Sample(units, sample.places + extra_places)


def expect_each_kind(answers, kinds):
    """Each kind of answer was checked several times."""
    assert len(answers) == kinds and min(answers.values()) >= 3, answers


def test_plain_runs():
    for _ in range(60):
        noise = noisy_table(20, 0.5)
        check_fully(noise, "--places", str(random.randint(0, 6)))

        singular = real_table(len(noise.table), random.randint(4, 12), 4, 5, 2)
        check_fully(singular)
        check_fully(nudged(singular, random.choice([0, 3, 25])))


def test_large_table():
    """It's too large to eliminate in fractions, but it's singular, so a nudge breaks it."""
    large = real_table(300, 250, 100, 1, 2)
    check_acceptance(large, rank=250)
    check_rejection(nudged(large, 0))


def test_keeping_and_suspects():
    answers = Counter()
    for _ in range(40):
        noise, singular = noisy_table(8, 1), small_singular_table()
        for sample in [noise, nudged(singular, random.choice([0, 3, 25]))]:
            answers.update(check_keeping(sample, option) for option in ["--keep", "--doubt"])
            answers.update([check_suspects(sample)])
    expect_each_kind(answers, 6)


def test_repair_only():
    answers, options = Counter(), [None, "--keep", "--doubt"]
    for _ in range(40):
        for sample in [noisy_table(8, 0.5), small_singular_table()]:
            answers.update(check_repair_only(sample, option) for option in options)
    expect_each_kind(answers, 5)


def test_default_places():
    answers = Counter()
    for size in range(6, 13):
        answers.update(check_shares(size, places) for places in [2, 3, 4, 17])
    assert answers["usual places"] >= 3 and answers["more places"] >= 3, answers


random.seed(1)
test_plain_runs()
test_large_table()
test_keeping_and_suspects()
test_repair_only()
test_default_places()
