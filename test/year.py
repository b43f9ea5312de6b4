"""A year's 210 jobs on 180 wells, for the scripts beside this one."""
import datetime
import random

PADS = 30
HUBS = 6
DATES = tuple(str(datetime.date(2027, 1, 1) + datetime.timedelta(day)) for day in range(365))


def new_year(job_count=210):
    """Builds the field, with its first so many jobs. It's always the same, and the caller's own."""
    rng = random.Random(1)
    equipment, jobs = [], []

    def add_equipment(name, kind, start, end, capacity, **more):
        equipment.append(
            {"name": name, "kind": kind, "from": start, "to": end, "capacity": capacity, **more})

    def add_job(name, days, crew):
        window = {"from": DATES[rng.randrange(120)], "to": DATES[rng.randrange(245, 365)]}
        jobs.append({"name": name, "equipment": [name], "days": days, "crew": crew, **window})

    for pad in range(PADS):
        hub = pad % HUBS
        for well in range(6):
            add_equipment(f"W{pad}-{well}", "well", None, f"pad{pad}", rng.randint(100, 130))
            add_job(f"W{pad}-{well}", rng.randint(1, 2), f"wireline{hub}")
        add_equipment(f"K{pad}", "compressor", f"pad{pad}", f"hub{hub}", 600,
                      seasonal={"summer": 520}, backup=f"K{(pad + 1) % PADS}")
        add_job(f"K{pad}", rng.randint(6, 8), f"mechanics{hub}")
    for hub in range(HUBS):
        add_equipment(f"T{hub}", "pipe", f"hub{hub}", "plant", 3000)
        add_equipment(f"X{hub}", "pipe", f"hub{hub}", f"hub{(hub + 1) % HUBS}", 600, two_way=True)
    add_equipment("Gate", "outlet", "plant", None, PADS * 600)

    return {
        "from": DATES[0],
        "to": DATES[-1],
        "seasons": [{"name": "summer", "from": "06-01", "to": "08-31"}],
        "junctions": sorted({item["to"] for item in equipment} - {None}),
        "equipment": equipment,
        # This leaves room for two compressors to be out at once.
        "commitments": [{"name": "Grid", "outlet": "Gate", "volume": (PADS - 2) * 600,
                         "seasonal": {"summer": (PADS - 2) * 520}}],
        "crews": [{"name": name, "jobs_at_once": 2}
                  for name in sorted({job["crew"] for job in jobs})],
        "jobs": jobs[:job_count],
    }
