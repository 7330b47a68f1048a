#!/usr/bin/env python3
"""Times the proposals of the built program, $PROGRAM, on large catalogs and untidy plans."""
import json
import os
import random
import subprocess
import time

# Each plan has a failure in this year's fall, so its first term is the same whenever this is run.
YEAR = time.localtime().tm_year


def course(code, credits=3, offered=("spring", "fall"), prerequisites=()):
    return {"code": code, "title": "A course", "credits": credits, "offered": offered,
            "prerequisites": prerequisites}


def propose(name, courses, credits, requirements, limit, entries=(), terms_off=()):
    failure = {"course": courses[0]["code"], "term": f"Fall {YEAR}", "status": "failed"}
    files = {
        "catalog.json": {"courses": courses},
        "degree.json": {"name": name, "credits": credits, "requirements": requirements},
        "plan.json": {"limits": {"spring": limit, "summer": limit, "fall": limit},
                      "entries": [failure, *entries], "terms_off": terms_off},
    }
    for path, value in files.items():
        with open(path, "w") as file:
            json.dump(value, file)

    # This is the processor's time, since other scripts run beside this one.
    start = os.times().children_user
    printed = subprocess.run([os.environ["PROGRAM"], *files, "--print", "--soonest"],
                             capture_output=True, text=True, check=True).stdout
    seconds = os.times().children_user - start
    print(f"{name}: {seconds:.2f} s")
    assert seconds < 5
    assert printed.endswith("REMAINING GAPS\nNone.\n") and "PROBLEMS" not in printed, printed
    return printed


chains = [course(f"C {n}", prerequisites=[f"C {n - 1}"] if n % 5 else []) for n in range(500)]
ends = [
    {"name": "Core", "courses": ["C 4", "C 129", "C 254", "C 499"]},
    {"name": "Free", "choose": 10, "courses": ["*"]},
]
printed = propose("A hundred chains", chains, 120, ends, limit=9)
assert printed.count("\nAdd ") == 40 and f"Graduates in Fall {YEAR + 7}" in printed, printed
assert "soonest possible" in printed, printed

ages = [f"{season} {year}" for year in range(YEAR + 3, YEAR + 7003)
        for season in ["Winter", "Spring", "Summer", "Fall"]]
printed = propose("Seven thousand years off", chains, 120, ends, limit=9, terms_off=ages)
assert f"Graduates in Fall {YEAR + 7007}" in printed and "soonest possible" in printed, printed[:999]

deep = [course(f"C {n}", prerequisites=[f"C {n - 2}"] if n >= 2 else []) for n in range(10_000)]
printed = propose("Five thousand prerequisites", deep, 120, [], limit=8,
                  entries=[{"course": "C 9999", "term": f"Spring {YEAR + 1}"}])
assert printed.count("\nAdd ") == 4999

# Each other side is in the plan too, so every one of these has to be weighed against it.
circles = [course(f"C {n}", prerequisites=[f"C {n - 1} or C {n + 1}"] if n else []) for n in range(3000)]
printed = propose("Three thousand other sides", [*circles, course("C 3000", prerequisites=["C 2999"])],
                  120, [], limit=8, entries=[{"course": "C 3000", "term": f"Spring {YEAR + 1}"}])
assert printed.count("\nAdd ") == 3000

# These two can't be searched to the end, so they use every step that's allowed.
random.seed(1)
codes = [f"C {n}" for n in range(10_000)]
tangled = [
    course(code, random.randint(1, 5), random.sample(["spring", "summer", "fall"], random.randint(1, 3)),
           [" or ".join(random.sample(codes[:n], 2))] if n >= 60 else [])
    for n, code in enumerate(codes)
]
areas = [{"name": f"Area {n}", "choose": 2, "courses": random.sample(codes, 30)} for n in range(80)]
assert "a better one may exist" in propose("Eighty requirements", tangled, 480, areas, limit=9)

scattered = [
    {"course": code, "term": f"{random.choice(['Spring', 'Fall'])} {YEAR + random.randint(1, 8)}"}
    for code in codes[:45]
]
printed = propose("A scattered plan", tangled[:100], 120, [], limit=9, entries=scattered)
assert "a better one may exist" in printed, printed
assert printed == propose("A scattered plan", tangled[:100], 120, [], limit=9, entries=scattered)
