#!/usr/bin/env python3
"""Compares the built program with textbook formulas, on random experiments.

The formulas share nothing with the program's: exact tests add up integers, the score interval
solves Farrington and Manning's cubic, and the melded one integrates in the rates themselves.
"""
import math
import os
import random
import subprocess
from fractions import Fraction
from statistics import NormalDist

NORMAL = NormalDist()
RUNNING_TOTALS_WARNING = (
    "Warning: these look like running totals. Give only each date's new visitors."
)


def doubled_tail(ways, observed):
    tail = min(sum(ways[: observed + 1]), sum(ways[observed:]))
    return min(1.0, float(Fraction(2 * tail, sum(ways))))


def is_large(visitors, total, weight, whole):
    expected = Fraction(total * weight, whole)
    return min(visitors, total - visitors, expected, total - expected) >= 100


def share_test(visitors, total, weight, whole):
    if is_large(visitors, total, weight, whole):
        expected = Fraction(total * weight, whole)
        z = (visitors - expected) / math.sqrt(expected * (whole - weight) / whole)
        return "approximate", 2 * NORMAL.cdf(-abs(z))
    ways = [(whole - weight) ** total]
    for k in range(total):
        ways.append(ways[-1] * (total - k) * weight // ((k + 1) * (whole - weight)))
    return "exact", doubled_tail(ways, visitors)


def whole_split_p(rows, total, whole):
    """Integrates the density of the statistic's square root."""
    planned = [(n, Fraction(total * weight, whole)) for n, _, weight in rows]
    root = math.sqrt(sum((n - expected) ** 2 / expected for n, expected in planned))
    degrees, steps = len(rows) - 1, 10_000
    points = [root + 12 * (i + 0.5) / steps for i in range(steps)]
    area = sum(x ** (degrees - 1) * math.exp(-x * x / 2) for x in points) * 12 / steps
    return area / 2 ** (degrees / 2 - 1) / math.gamma(degrees / 2)


def whole_split_test(rows):
    """Returns the p, or None if there's no test, and how many variants were set aside."""
    def large_among(rows):
        total, whole = sum(row[0] for row in rows), sum(row[2] for row in rows)
        return [row for row in rows if is_large(row[0], total, row[2], whole)]

    left = large_among(rows)
    p = None
    if len(left) >= 3 and large_among(left) == left:
        p = whole_split_p(left, sum(row[0] for row in left), sum(row[2] for row in left))
    return p, len(rows) - len(left)


def score(x1, n1, x0, n0, effect):
    """The z of x1/n1 - x0/n0, if the true difference is `effect`."""
    p1, p0, ratio = x1 / n1, x0 / n0, n0 / n1
    a = 1 + ratio
    b = -(1 + ratio + p1 + ratio * p0 + effect * (ratio + 2))
    c = effect**2 + effect * (2 * p1 + ratio + 1) + p1 + ratio * p0
    d = -p1 * effect * (1 + effect)
    v = b**3 / (3 * a) ** 3 - b * c / (6 * a * a) + d / (2 * a)
    u = math.copysign(math.sqrt(b * b / (3 * a) ** 2 - c / (3 * a)), v)
    r1 = 2 * u * math.cos((math.pi + math.acos(v / u**3)) / 3) - b / (3 * a)
    r0 = r1 - effect
    return (p1 - p0 - effect) / math.sqrt(r1 * (1 - r1) / n1 + r0 * (1 - r0) / n0)


def at_least(x, n, rate):
    """The binomial chance of x or more in n, which is also the CDF of Beta(x, n - x + 1)."""
    if not 0 < rate < 1:
        return float(rate >= 1 or (x == 0 and rate == 0))
    return 1 - sum(math.comb(n, k) * rate**k * (1 - rate) ** (n - k) for k in range(x))


def melded(x1, n1, x0, n0, effect):
    """The chance that Beta(x1, n1 - x1 + 1) - Beta(x0 + 1, n0 - x0) is at most `effect`."""
    if x0 == n0:
        return at_least(x1, n1, 1 + effect)
    if x1 == 0:
        return 1 - at_least(x0 + 1, n0, -effect)
    steps, scale = 1000, n0 * math.comb(n0 - 1, x0)
    rates = [(i + 0.5) / steps for i in range(steps)]
    return sum(
        scale * r**x0 * (1 - r) ** (n0 - x0 - 1) * at_least(x1, n1, r + effect) for r in rates
    ) / steps


def check_lower_limit(method, counts, points, tail):
    """The chance has to cross `tail` within a last printed digit of the limit."""
    def chance(effect):
        if method == "exact":
            return melded(*counts, effect)
        return NORMAL.cdf(-score(*counts, effect))

    assert chance((points - 0.01) / 100) <= tail <= chance((points + 0.01) / 100), (counts, points)


def finding(low, high, gain):
    if low > gain:
        return "better it sells more, by enough to be worth having"
    if high < 0:
        return "worse it sells less"
    if high < gain:
        return "undecided any gain is too small to be worth having"
    if low > 0:
        return "undecided it sells more, but perhaps not by enough"
    return "undecided the counts allow both a loss and a worthwhile gain"


def run_program(text, gain, confidence, *options):
    command = [os.environ["PROGRAM"], "--min-gain", str(gain), "--confidence", str(confidence)]
    run = subprocess.run([*command, *options], input=text, text=True, capture_output=True)
    sections = [[line.split() for line in part.splitlines()] for part in run.stdout.split("\n\n")]
    return run.returncode, sections


def check(rows, gain, confidence):
    text = "variant,visitors,purchases,split\n" + "".join(
        f"v{i},{n},{x},{weight}\n" for i, (n, x, weight) in enumerate(rows)
    )
    code, sections = run_program(text, gain, confidence)
    return check_report(text, code, sections, rows, gain, confidence)


def check_report(text, code, sections, rows, gain, confidence, factor=1, failed_date=None):
    summary, traffic, criteria, effects, verdicts = sections
    stated = f"Intervals: {confidence}% confidence, corrected for {len(rows) - 1}"
    assert criteria[1][:-1] == stated.split() and criteria[2][-1] == f"{gain}.", text

    def check_p(printed, p):
        if printed.startswith("<"):
            assert p < float(printed[1:]), (text, p)
        if printed != "<0.0001":
            assert abs(float(printed.lstrip("<")) - p) < 0.000051, (text, p)

    total, whole = sum(row[0] for row in rows), sum(row[2] for row in rows)
    assert traffic[-1][:2] == ["Total", str(total)]
    has_split_passed = True
    for (n, _, weight), line in zip(rows, traffic[1:-1], strict=True):
        method, p = share_test(n, total, weight, whole)
        p = min(1, p * (1 if len(rows) == 2 else len(rows)))
        assert (line[1], line[5]) == (str(n), method), text
        check_p(line[6], p)
        has_split_passed = has_split_passed and p >= 0.001
    outcome = "passed" if has_split_passed else "FAILED, with an adjusted p below 0.001."
    p, left_out = whole_split_test(rows)
    if len(rows) == 2:
        assert summary[-1][0] != "Whole", text
    elif p is None:
        assert summary[-1] == "Whole split: not tested, since some counts are small".split(), text
    else:
        printed = summary[-1][4].rstrip(",")
        noun = "variant" if left_out == 1 else "variants"
        clause = f", leaving out {left_out} {noun} with small counts" if left_out else ""
        assert summary[-1] == f"Whole split: chi-square p {printed}{clause}".split(), text
        check_p(printed, p)
        if left_out:
            tiny_outcomes.add((noun, p < 0.001))
        if has_split_passed and p < 0.001:
            has_split_passed, outcome = False, "FAILED, with a whole-split p below 0.001."
    if has_split_passed and failed_date:
        has_split_passed, outcome = False, f"FAILED, on {failed_date}."
    assert code == (0 if has_split_passed else 1), text
    assert summary[0][2:] == outcome.split(), text

    (n0, x0, _), others = rows[0], rows[1:]
    tail = (1 - confidence / 100) / (len(others) * factor) / 2
    seen = set()
    for (n1, x1, _), line, verdict in zip(others, effects[2:], verdicts[1:], strict=True):
        sold, both = x0 + x1, n0 + n1
        expected = [Fraction(n * k, both) for n in (n0, n1) for k in (sold, both - sold)]
        if min(x0, x1, n0 - x0, n1 - x1, *expected) < 100:
            ways = [math.comb(n0, k) * math.comb(n1, sold - k) for k in range(sold + 1)]
            method, p = "exact", doubled_tail(ways, x0)
        else:
            method, p = "approximate", 2 * NORMAL.cdf(-abs(score(x1, n1, x0, n0, 0)))
        assert line[5] == method, text
        assert abs(float(line[1].rstrip("%")) - 100 * x1 / n1) < 0.0051, text
        assert abs(float(line[2]) - 100 * (x1 / n1 - x0 / n0)) < 0.0051, text
        check_p(line[6], p)
        check_p(line[7], min(1, p * len(others) * factor))

        low, high = float(line[3]), float(line[4])
        check_lower_limit(method, (x1, n1, x0, n0), low, tail)
        check_lower_limit(method, (x0, n0, x1, n1), -high, tail)
        failed = "undecided the traffic split failed its check"
        words = " ".join(verdict[1:])
        assert words == (finding(low, high, gain) if has_split_passed else failed), text
        wordings.add(words)
        seen.add((method, verdict[1] if has_split_passed else "split failed"))
    return seen


def check_random(experiments, fewest, most):
    seen = set()
    wordings.clear()
    for _ in range(experiments):
        size, spread = rng.choice([(6, 0.3), (25, 0.3), (3000, 0.03), (200_000, 0.005)])
        rows = []
        for _ in range(rng.randint(fewest, most)):
            weight = rng.randint(1, 3)
            n = max(1, round(rng.gauss(size * weight, 2 * math.sqrt(size * weight))))
            rows.append((n, round(n * (0.3 + rng.uniform(-spread, spread))), weight))
        seen |= check(rows, rng.choice([0, 0.2, 2]), rng.choice([80, 95, 99]))

    assert len(seen) == 8, f"each test should reach each outcome, but there were only {seen}"
    assert len(wordings) == 6, f"each reason should be given, but there were only {wordings}"


def check_random_with_tiny(experiments):
    for _ in range(experiments):
        weights = [40] * rng.randint(2, 4) + [rng.randint(1, 11) for _ in range(rng.randint(1, 2))]
        rng.shuffle(weights)
        counts = [max(1, round(rng.gauss(10 * w, 2 * math.sqrt(10 * w)))) for w in weights]
        check([(n, n // 20, weight) for n, weight in zip(counts, weights)], 0, 95)

    assert len(tiny_outcomes) == 4, f"each noun should pass and fail, but got {tiny_outcomes}"


def lowest_split_p(rows):
    total, whole = sum(row[0] for row in rows), sum(row[2] for row in rows)
    shares = [share_test(n, total, weight, whole) for n, _, weight in rows]
    lowest = min(p for _, p in shares) * (1 if len(rows) == 2 else len(rows))
    p, _ = whole_split_test(rows)
    return lowest if p is None else min(lowest, p)


def check_first(text, gain, confidence, planned, firsts):
    """`firsts` is what a team would have noted, had it read every day's report so far."""
    code, sections = run_program(text, gain, confidence, "--looks", str(planned))
    seventh = ["Variant First verdict Date Look Visitors".split()]
    for name, *_ in sections[4][1:]:
        seventh.append([name, *(firsts.get(name, ["none"]) if code == 0 else ["withheld"])])
    run = run_program(text, gain, confidence, "--looks", str(planned), "--first")
    assert run == (code, [*sections, seventh]), text
    first_outcomes.update(row[1] for row in seventh[1:])
    if code != 0 and firsts:
        first_outcomes.add("withheld a verdict")


def resemble_running_totals(days):
    series = [[day[i][k] for day in days] for i in range(len(days[0])) for k in (0, 1)]
    visitors = [sum(n for n, _, _ in day) for day in days]
    never_fall = all(counts == sorted(counts) for counts in series)
    return len(days) >= 3 and never_fall and visitors[-1] >= 2 * visitors[0]


def check_daily(days, planned, gain, confidence):
    """Reads the experiment after each day, as a team would. Returns how the splits came out."""
    so_far = [(0, 0, weight) for _, _, weight in days[0]]
    lines, history, failed_date, outcomes = [], [], None, set()
    firsts = {}
    for number, day in enumerate(days, 1):
        date = f"2027-{number:02}-{20 - number}"
        for i, (n, x, weight) in enumerate(day):
            if number == 1:
                lines.append(f"{date},v{i},{n},{x},{weight}\n")
            elif n > 0:
                lines.insert(rng.randint(0, len(lines)), f"{date},V{i},{n},{x},{weight}.0\n")
        so_far = [(a[0] + b[0], a[1] + b[1], a[2]) for a, b in zip(so_far, day)]
        if not failed_date and lowest_split_p(day) < 0.001 / planned:
            failed_date = date

        text = "date,variant,visitors,purchases,split\n" + "".join(lines)
        code, (*sections, table) = run_program(text, gain, confidence, "--looks", str(planned))
        factor = 2 * (planned - 1) if number < planned else min(planned, 2)
        summary, traffic, criteria, effects, verdicts = sections
        stated = f"Look {number} of {planned}: corrected by a further factor of {factor}."
        assert criteria.pop(2) == stated.split(), text
        if resemble_running_totals(days[:number]):
            assert summary.pop() == RUNNING_TOTALS_WARNING.split(), text
            outcomes.add("warned")
        assert summary[-1][0] != "Warning:", text
        check_report(text, code, sections, so_far, gain, confidence, factor, failed_date)

        look = [date, traffic[-1][1], "passed" if code == 0 else "FAILED"]
        for line, verdict in zip(effects[2:], verdicts[1:], strict=True):
            history.append([*look, line[0], *line[2:5], line[7], verdict[1]])
            if verdict[1] != "undecided":
                firsts.setdefault(verdict[0], [verdict[1], date, str(number), traffic[-1][1]])
        withheld = [[*row[:-1], "undecided"] for row in history]
        assert table[1:] == (history if code == 0 else withheld), text
        outcomes.add(" ".join(summary[0][2:4]))
        check_first(text, gain, confidence, planned, firsts)
    return outcomes


def check_random_daily(experiments):
    outcomes = set()
    wordings.clear()
    for _ in range(experiments):
        size, spread = rng.choice([(10, 0.3), (3000, 0.03), (200_000, 0.005)])
        pages = [
            (rng.randint(1, 3), 0.3 + rng.uniform(-spread, spread))
            for _ in range(rng.randint(2, 4))
        ]
        days = []
        for _ in range(rng.randint(1, 5)):
            # Some later days are so quiet that a page has no row.
            traffic = 1 if days and rng.random() < 0.2 else size
            day = []
            for weight, rate in pages:
                drawn = rng.gauss(traffic * weight, 2 * math.sqrt(traffic * weight))
                n = max(0 if days else 1, round(drawn))
                day.append((n, round(n * rate), weight))
            days.append(day)
        planned = rng.choice([len(days), len(days) + 1, 28, 366])
        outcomes |= check_daily(days, planned, rng.choice([0, 0.2, 2]), rng.choice([80, 95, 99]))

    assert outcomes == {"passed", "FAILED, with", "FAILED, on"}, outcomes
    assert first_outcomes == {"better", "worse", "none", "withheld", "withheld a verdict"}, first_outcomes
    assert len(wordings) == 6, f"each reason should be given, but there were only {wordings}"


rng = random.Random(1)
wordings, first_outcomes, tiny_outcomes = set(), set(), set()
check_random(120, 2, 4)
check_random(120, 5, 12)
check_random_daily(60)
check_random_with_tiny(40)
growing = [[(1000 * k, 300 * k, 1), (1010 * k, 330 * k, 1)] for k in (1, 2, 3, 2)]
assert check_daily(growing, 14, 0, 95) == {"passed", "warned"}
