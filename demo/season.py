"""Makes up a gliding season as IGC files: python3 season.py FOLDER [DAYS [FLIGHTS [MINUTES]]]

Thermals start at the places in SOURCES, and at random ones. They rise as columns that drift with
the wind, and pilots wander about and circle in those that they meet. There are traps too: every
tow circles over one dead field, and motor gliders climb under power over another.
"""
import datetime
import math
import os
import random
import sys

# Places are complex numbers of metres from the airfield: east + north * 1j.
AIRFIELD = (52.185, -0.1125)
ELEVATION = 80

# Each has a place, and the share of the time that it works in a west wind and in an east wind.
SOURCES = {
    "quarry": (3050 + 2200j, 0.8, 0.0),
    "village": (-3050 - 2250j, 0.0, 0.8),
    "hangars": (-1000 + 1100j, 0.3, 0.3),
}
TOW_FIELD = -3350j
MOTOR_FIELD = 5100 - 4450j

SINK = 1.0  # of a glider, in m/s
RISE = 3.0  # of a thermal
CLOUD_BASE = 1300
CYCLE = 900  # seconds from one thermal at a source to the next


def degrees(place):
    latitude = AIRFIELD[0] + place.imag / 111195
    return latitude, AIRFIELD[1] + place.real / (111195 * math.cos(math.radians(latitude)))


def angle(value, width, positive, negative):
    whole, minutes = divmod(round(abs(value) * 60000), 60000)
    return f"{whole:0{width}}{minutes:05}{positive if value >= 0 else negative}"


def direction(radians):
    return complex(math.cos(radians), math.sin(radians))


class Weather:
    def __init__(self, rng, is_westerly, sources=SOURCES):
        self.wind = rng.uniform(4.5, 6) * direction(rng.gauss(0 if is_westerly else math.pi, 0.15))
        self.thermals = []  # For each cycle, the places that have one.
        for _ in range(86400 // CYCLE):
            places = [complex(rng.uniform(-8e3, 8e3), rng.uniform(-8e3, 8e3)) for _ in range(30)]
            places = [p for p in places if min(abs(p - TOW_FIELD), abs(p - MOTOR_FIELD)) > 3000]
            for place, in_west, in_east in sources.values():
                if rng.random() < (in_west if is_westerly else in_east):
                    places.append(place)
            self.thermals.append(places)

    def has_lift(self, place, height, time):
        age = height / RISE
        ground = place - self.wind * age
        return any(abs(ground - p) < 300 for p in self.thermals[int(time - age) // CYCLE])


class Glider:
    def __init__(self, rng, weather, time):
        self.rng, self.weather, self.time = rng, weather, time
        self.place, self.height, self.heading = 0j, 0.0, rng.uniform(0, math.tau)
        self.interval = rng.choice([1, 2, 4])
        self.noise = 30
        self.lines = []
        self.climbs = 0

    def step(self, speed, climb, turn=0.0):
        rng = self.rng
        if self.time % self.interval == 0:
            latitude, longitude = degrees(self.place + complex(rng.gauss(0, 1.5), rng.gauss(0, 1.5)))
            height = round(ELEVATION + self.height + rng.gauss(0, 0.5))
            clock = f"{self.time // 3600:02}{self.time // 60 % 60:02}{self.time % 60:02}"
            place = angle(latitude, 2, "N", "S") + angle(longitude, 3, "E", "W")
            self.lines.append(f"B{clock}{place}A{height:05}{height:05}{self.noise:03}")
        self.time += 1
        if speed > 0:
            self.heading += math.radians(turn + rng.gauss(0, 1.5))
            self.place += speed * direction(self.heading) + self.weather.wind
            self.height += climb + rng.gauss(0, 0.6)

    def fly(self, seconds, speed, climb, turn=0.0):
        for _ in range(seconds):
            self.step(speed, climb, turn)

    def steer(self, goal, speed, climb):
        bearing = (goal - self.place) / direction(self.heading)
        error = math.degrees(math.atan2(bearing.imag, bearing.real))
        self.step(speed, climb, max(-12, min(12, error)))

    def go_to(self, goal, speed, climb):
        while abs(goal - self.place) > 300:
            self.steer(goal, speed, climb)

    def climb(self):
        rng = self.rng
        self.climbs += 1
        turn, rate = rng.choice([-1, 1]) * rng.uniform(12, 17), rng.gauss(RISE - SINK, 0.25)
        top = min(self.height + rng.uniform(300, 700), CLOUD_BASE)
        while self.height < top:
            self.fly(rng.randint(20, 70), 25, rate, turn)
            self.fly(rng.randint(0, 3), 25, rate)  # The pilot moves the circle.

    def next_goal(self):
        return complex(self.rng.gauss(0, 3500), self.rng.gauss(0, 3500))

    def soar(self, until):
        goal, next_search = self.place, 0
        while self.time < until and self.height > 250:
            if abs(goal - self.place) < 300:
                goal = self.next_goal()
            self.steer(goal, 28, -SINK)
            is_searching = self.height < CLOUD_BASE - 250 and self.time > next_search
            if is_searching and self.weather.has_lift(self.place, self.height, self.time):
                self.climb()
                next_search = self.time + 60

    def flight(self, minutes, has_engine):
        until = self.time + 60 * minutes
        self.fly(40, 0, 0)
        self.go_to(TOW_FIELD, 32, 3)
        self.fly(100, 30, 4, turn=13)
        self.soar(until)
        while has_engine and self.time < until:
            self.noise = 800
            self.go_to(MOTOR_FIELD, 30, 1)
            self.fly(200, 25, 2, turn=14)
            self.noise = 30
            self.soar(until)
        while self.height > 0:
            self.steer(0j, 25, -4)
        self.height = 0
        self.fly(40, 0, 0)

    def save(self, path, date):
        header = ["AXXX001", f"HFDTE{date:%d%m%y}", "I013638ENL"]
        with open(path, "w", newline="\r\n") as file:
            file.write("\n".join(header + self.lines) + "\n")


def make(folder, days=30, flights=12, minutes=90):
    """Returns how many climbs were made in free flight."""
    os.makedirs(folder, exist_ok=True)
    rng, climbs = random.Random(1), 0
    for day in range(days):
        date = datetime.date(2026, 5, 1) + datetime.timedelta(days=day)
        weather = Weather(rng, is_westerly=day % 2 == 0)
        for number in range(flights):
            glider = Glider(rng, weather, rng.randint(11 * 3600, 14 * 3600))
            glider.flight(minutes, has_engine=number % 6 == 5)
            climbs += glider.climbs
            glider.save(os.path.join(folder, f"{date}-{number:02}.igc"), date)
    return climbs


if __name__ == "__main__":
    make(sys.argv[1], *map(int, sys.argv[2:]))
