#!/usr/bin/env python3
"""Loads random overlapping runs, and compares timelines and choices with a slow model in exact fractions."""
import collections
import datetime
import itertools
import math
import random
import re
from decimal import Decimal
from fractions import Fraction

from support.server import Client, Server

FIELDS = ["temp", "wind", "u", "wind_speed", "v", "rain"]
THOUSANDTH = Fraction(1, 1000)
rng = random.Random(2027)


def time_text(hours, layout="%Y-%m-%dT%HZ"):
    return (datetime.datetime(2028, 2, 28, 12) + datetime.timedelta(minutes=int(hours * 60))).strftime(layout)


def weights(points, position):
    """Returns how much each point counts toward a position, or None if that's outside them."""
    if position in points:
        return {position: 1}
    for low, high in zip(points, points[1:]):
        if low < position < high:
            return {low: Fraction(high - position) / (high - low), high: Fraction(position - low) / (high - low)}


class Run:
    def __init__(self, model, issued, meridian):
        self.model, self.issued, self.name = model, issued, f"{model}@{time_text(issued)}"
        self.steps = [Fraction(rng.choice([1, 2, 6]), 2) for _ in range(2)]
        south, west = rng.randint(-3, 0), meridian + rng.randint(-3, 0)
        self.latitudes = [south + i * self.steps[0] for i in range(rng.randint(1, 6))]
        self.longitudes = [west + i * self.steps[1] for i in range(rng.randint(1, 6))]
        self.leads = sorted(rng.sample(range(14), rng.randint(1, 8)))
        self.fields = rng.sample(FIELDS, rng.randint(1, len(FIELDS)))
        self.values = {}
        for field, point in itertools.product(self.fields, self.points()):
            total = rng.randint(0, 900_000) * THOUSANDTH
            for lead in self.leads:
                total += rng.choice([0, 1, rng.randint(0, 9000)]) * THOUSANDTH
                other = rng.randint(-50_000, 50_000) * THOUSANDTH
                self.values[field, lead, point] = total if field == "rain" else other

    def points(self):
        return itertools.product(self.latitudes, self.longitudes)

    def send(self, producer):
        axes = zip([self.latitudes, self.longitudes], self.steps)
        lat, lon = (f"{float(axis[0])}..{float(axis[-1])}/{float(step)}" for axis, step in axes)
        hours = ",".join(map(str, self.leads))
        producer.ask(f"BEGIN {self.name} lat={lat} lon={lon} hours={hours} fields={','.join(self.fields)}")
        pieces = list(itertools.product(self.fields, self.leads))
        for field, lead in rng.sample(pieces, len(pieces)):
            numbers = " ".join(str(float(self.values[field, lead, point])) for point in self.points())
            producer.ask(f"PUT {self.name} {field} {lead} {numbers}")

    def works_out(self, field):
        return field == "wind_speed" and field not in self.fields and {"u", "v"} <= set(self.fields)

    def reaches(self, lat, lon):
        return weights(self.latitudes, lat) and weights(self.longitudes, lon)

    def value(self, field, lat, lon, hour):
        """Returns the exact value and the leads that it used, or None."""
        times = weights(self.leads, hour - self.issued)
        if times and self.works_out(field):
            u, v = (self.value(component, lat, lon, hour)[0] for component in "uv")
            return Fraction(math.hypot(u, v)), set(times)
        if times:
            axes = [times, weights(self.latitudes, lat), weights(self.longitudes, lon)]
            corners = itertools.product(*(axis.items() for axis in axes))
            return sum(self.values[field, t, (y, x)] * a * b * c for (t, a), (y, b), (x, c) in corners), set(times)


class Choice:
    """Each term is a name, and a range of leads or None."""

    def __init__(self, terms=(), excluded=(), as_of=None):
        self.terms, self.excluded, self.as_of = terms, excluded, as_of

    def request(self):
        words = [f"{name}+{window[0]}..{window[-1]}" if window else name for name, window in self.terms]
        others = [f"-{name}" for name in self.excluded]
        if self.as_of is not None:
            others.append(f"asof={time_text(self.as_of)}")
        for word in others:
            words.insert(rng.randint(0, len(words)), word)
        return " ".join(["USE", *words])

    def tries(self, runs):
        """Yields each term's runs in turn, with its window."""
        for name, window in self.terms or [("*", None)]:
            for run in sorted(runs, key=lambda run: (math.prod(run.steps), -run.issued, run.model)):
                is_too_new = self.as_of is not None and run.issued > self.as_of
                is_excluded = run.model in self.excluded or run.name in self.excluded
                if name in ["*", run.model, run.name] and not is_too_new and not is_excluded:
                    yield run, window


def random_choice():
    def name():
        model = rng.choice("abcd")
        return rng.choice([model, f"{model}@{time_text(rng.choice([0, 3, 6]))}"])

    def term():
        first = rng.randint(0, 13)
        return rng.choice(["*", name(), name()]), rng.choice([None, range(first, first + rng.randint(1, 6))])

    terms = [term() for _ in range(rng.choice([0, 1, 2, 3, 5, 13]))]
    return Choice(terms, [name() for _ in range(rng.randint(0, 2))], rng.choice([None, None, rng.randint(-1, 6)]))


def expected(runs, choice, field, lat, lon, hour):
    """Returns the value and its source, or None and the reason for the gap."""
    with_field = [run for run in runs if field in run.fields or run.works_out(field)]
    nearby = [run for run in with_field if run.reaches(lat, lon)]
    answers = {}
    for run in nearby:
        now = run.value(field, lat, lon, hour)
        before = run.value(field, lat, lon, hour - 1) if field == "rain" else (0, set())
        if now and before:
            answers[run] = now[0] - before[0], f"{run.name}+" + "..".join(map(str, sorted(now[1] | before[1])))
    for run, window in choice.tries(answers):
        if window is None or hour - run.issued in window:
            return answers[run]
    return None, "not_chosen" if answers else "no_hour" if nearby else "no_area" if with_field else "no_field"


def along(waypoints, hour):
    hour = min(max(hour, min(waypoints)), max(waypoints))
    shares = weights(sorted(waypoints), hour).items()
    return [sum(waypoints[time][axis] * share for time, share in shares) for axis in range(2)]


def check_speed(runs, cells, seen):
    """If a row also shows the components that its speed was worked out from, they give it exactly."""
    readings = dict(cell.split("=") for cell in cells)
    amounts, sources = zip(*(readings[field].split(":") for field in ["u", "v", "wind_speed"]))
    for run in runs:
        if run.works_out("wind_speed") and all(source.startswith(run.name) for source in sources):
            u, v, speed = map(Decimal, amounts)
            assert speed == round((u * u + v * v).sqrt(), 3), cells
            seen["speed beside its components"] += 1


def check_timeline(reader, runs, choice, meridian, seen):
    # Legs last a power of two of quarter hours, so that every position is exact in millionths.
    times = itertools.accumulate([rng.randint(-8, 60)] + rng.choices([1, 2, 4, 8, 16], k=rng.randint(0, 5)))
    waypoints = {
        Fraction(time, 4): (Fraction(rng.randint(-12, 12), 4), meridian + Fraction(rng.randint(-12, 12), 4))
        for time in times
    }
    places = {time: f"{float(lat)},{float((lon + 180) % 360 - 180)}" for time, (lat, lon) in waypoints.items()}
    first, last = math.floor(min(waypoints)), math.ceil(max(waypoints))
    if len(waypoints) == 1:
        last += rng.randint(0, 20)
        query = f"POINT {','.join(FIELDS)} {places[min(places)]} {time_text(first)}..{time_text(last)}"
    else:
        stops = (f"{place}@{time_text(time, '%Y-%m-%dT%H:%MZ')}" for time, place in places.items())
        query = f"ROUTE {','.join(FIELDS)} {' '.join(stops)}"

    rows = reader.fetch_all(query, rng.randint(1, 9))
    assert [row.split()[0] for row in rows] == [time_text(hour) for hour in range(first, last + 1)], query
    without_speed = reader.fetch_all(query.replace("wind_speed,", ""), 240)
    assert without_speed == [re.sub(r" wind_speed=\S+", "", row) for row in rows], query
    for hour, row in enumerate(rows, first):
        _, place, *cells = row.split()
        lat, lon = along(waypoints, hour)
        assert list(map(Fraction, place.split(","))) == [lat, (lon + 180) % 360 - 180], (query, row)
        assert [cell.split("=")[0] for cell in cells] == FIELDS, (query, row)
        check_speed(runs, cells, seen)
        for field, cell in zip(FIELDS, cells):
            amount, source = cell.split("=")[1].split(":")
            exact, exact_source = expected(runs, choice, field, lat, lon, hour)
            assert source == exact_source and (amount == "gap") == (exact is None), (query, row, exact_source)
            seen[source if exact is None else field] += 1
            if exact is not None:
                # A value is rounded three times, and rain or a speed is worked out from two values.
                run = next(run for run in runs if source.startswith(run.name))
                error = (3 if field == "rain" or run.works_out(field) else Fraction(3, 2)) * THOUSANDTH
                assert abs(Fraction(amount) - exact) <= error, (query, row, float(exact))
                assert field != "rain" or Fraction(amount) >= 0, (query, row)


def main():
    Server()
    producer, reader = Client(is_producer=True), Client()
    seen, seen_with_choice = collections.Counter(), collections.Counter()
    for meridian in [0, 180] * 15:
        ids = rng.sample(list(itertools.product("abc", [0, 3, 6])), rng.randint(2, 9))
        uncommitted, *runs = [Run(model, issued, meridian) for model, issued in ids]
        uncommitted.send(producer)
        for run in runs:
            run.send(producer)
            producer.ask(f"COMMIT {run.name}")

        # From here on, only the pin keeps the runs.
        reader.listing("PIN")
        producer.ask(f"COMMIT {uncommitted.name}")
        for run in runs:
            producer.ask(f"DROP {run.name}")
        for _ in range(40):
            check_timeline(reader, runs, Choice(), meridian, seen)
        for _ in range(80):
            choice = random_choice()
            listed = dict.fromkeys(run.name for run, _ in choice.tries(runs))
            assert reader.listing(request := choice.request()) == ([], list(listed)), request
            check_timeline(reader, runs, choice, meridian, seen_with_choice)
        producer.ask(f"DROP {uncommitted.name}")

    for outcomes, count in [(seen, 10), (seen_with_choice, 11)]:
        assert len(outcomes) == count and min(outcomes.values()) >= 100, f"some were hardly tried: {outcomes}"
        print(dict(outcomes))


main()
