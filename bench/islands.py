"""Writes the network that the program is timed on: branches on sixty island groups from Sumatra to
Tahiti, with 24 satellites whose capacity adds up to 95% of the demand, and 8 dishes.

    python3 bench/islands.py FOLDER [BRANCHES [SEED]]
"""
import os
import random
import sys

# Each group's name, latitude, longitude, spread in degrees, rainfall and share of the branches.
GROUPS = [
    ("Sumatra", -0.6, 101.3, 2.5, 120, 9), ("Nias", 1.1, 97.6, 0.3, 130, 1),
    ("Mentawai", -2.2, 99.6, 0.6, 135, 1), ("Riau", 0.9, 104.4, 0.5, 115, 2),
    ("Bangka", -2.3, 106.1, 0.5, 115, 2), ("Java", -7.4, 110.0, 1.5, 105, 12),
    ("Natuna", 3.9, 108.2, 0.3, 115, 1), ("Borneo", 0.5, 114.0, 2.5, 125, 6),
    ("Bali", -8.4, 115.1, 0.3, 90, 3), ("Lombok", -8.6, 116.3, 0.3, 85, 2),
    ("Sumba", -9.7, 120.0, 0.4, 70, 1), ("Flores", -8.6, 121.1, 0.7, 75, 2),
    ("Timor", -9.2, 125.0, 0.7, 70, 2), ("Sulawesi", -2.0, 120.5, 1.8, 110, 5),
    ("Sangihe", 3.6, 125.5, 0.4, 115, 1), ("Halmahera", 0.9, 127.9, 0.7, 110, 1),
    ("Seram", -3.1, 129.4, 0.7, 115, 1), ("Aru", -6.2, 134.5, 0.4, 105, 1),
    ("Palawan", 9.7, 118.7, 0.8, 100, 2), ("Luzon", 16.0, 121.0, 1.3, 115, 8),
    ("Visayas", 10.8, 123.6, 1.0, 110, 5), ("Mindanao", 7.7, 124.9, 1.0, 110, 5),
    ("Sulu", 5.9, 121.0, 0.5, 100, 1), ("Ryukyu", 26.4, 127.9, 0.9, 85, 1),
    ("Palau", 7.5, 134.6, 0.3, 125, 1), ("Yap", 9.5, 138.1, 0.2, 120, 1),
    ("Marianas", 14.4, 145.2, 0.8, 105, 1), ("Chuuk", 7.4, 151.8, 0.4, 130, 1),
    ("Pohnpei", 6.9, 158.2, 0.2, 145, 1), ("Kosrae", 5.3, 163.0, 0.1, 145, 1),
    ("Marshalls", 8.0, 169.5, 1.5, 120, 1), ("Papua", -4.3, 138.5, 1.8, 125, 3),
    ("New Guinea", -6.5, 145.0, 1.6, 115, 4), ("Manus", -2.1, 147.0, 0.3, 125, 1),
    ("New Britain", -5.6, 150.6, 0.8, 130, 1), ("Bougainville", -6.2, 155.2, 0.4, 125, 1),
    ("Solomons", -9.2, 159.9, 1.3, 115, 2), ("Santa Cruz", -10.7, 165.9, 0.4, 130, 1),
    ("Vanuatu", -16.5, 168.0, 1.2, 95, 2), ("Nouméa", -21.5, 165.8, 0.8, 65, 2),
    ("Loyalty", -21.0, 167.3, 0.4, 70, 1), ("Nauru", -0.53, 166.93, 0.02, 95, 1),
    ("Gilberts", 0.5, 173.8, 1.3, 90, 1), ("Tuvalu", -7.8, 178.3, 0.9, 115, 1),
    ("Viti Levu", -17.8, 178.0, 0.4, 95, 3), ("Vanua Levu", -16.6, 179.3, 0.4, 100, 1),
    ("Lau", -18.2, -178.8, 0.7, 85, 1), ("Wallis", -13.3, -176.2, 0.1, 110, 1),
    ("Tonga", -20.3, -174.8, 0.9, 75, 1), ("Samoa", -13.8, -172.1, 0.3, 105, 2),
    ("Tutuila", -14.3, -170.7, 0.1, 120, 1), ("Tokelau", -9.2, -171.8, 0.4, 110, 1),
    ("Niue", -19.05, -169.87, 0.05, 80, 1), ("Phoenix", -3.7, -171.7, 0.8, 55, 1),
    ("Manihiki", -10.4, -161.0, 0.8, 95, 1), ("Rarotonga", -20.5, -159.0, 0.8, 70, 1),
    ("Kiritimati", 1.9, -157.4, 0.2, 55, 1), ("Australs", -23.0, -150.0, 0.9, 65, 1),
    ("Raiatea", -16.7, -151.4, 0.3, 80, 1), ("Tahiti", -17.6, -149.5, 0.2, 80, 2),
]
PLACES = ["Harbour", "Market", "Bay", "Point", "Hill", "Mission", "Wharf", "North", "South"]

# Each band's name, frequency, power, carrier width, air loss, and rain's k and alpha.
BANDS = [
    ("C", 3.9, 39, 30, 0.04, 0.0002, 1.4),
    ("Ku", 12.2, 50, 30, 0.07, 0.025, 1.15),
    ("Ka", 19.7, 58, 60, 0.3, 0.091, 1.02),
]
SATELLITE_COUNT = 24
DISHES = [
    (0.6, 0.68, 125), (0.74, 0.68, 120), (0.98, 0.66, 115), (1.2, 0.65, 110),
    (1.5, 0.65, 108), (1.8, 0.65, 105), (2.4, 0.62, 100), (3.8, 0.6, 95),
]


def wrapped(longitude):
    return (longitude + 180) % 360 - 180


def write_network(folder, branch_count, seed):
    rng = random.Random(seed)
    sites = ["name,latitude,longitude,altitude_m,rain_mm_h,rain_height_km,availability_percent,"
             "margin_db,bandwidth"]
    skyline = ["site,from_azimuth,to_azimuth,elevation"]
    demand = 0
    groups = rng.choices(GROUPS, [group[-1] for group in GROUPS], k=branch_count)
    for number, (group, latitude, longitude, spread, rain, _) in enumerate(groups):
        name = f"{group} {rng.choice(PLACES)} {number + 1}"
        bandwidth = rng.choices([1, 2, 4, 10, 25], [50, 30, 12, 6, 2])[0]
        demand += bandwidth
        sites.append(
            f"{name},{rng.gauss(latitude, spread / 2):.4f},"
            f"{wrapped(rng.gauss(longitude, spread / 2)):.4f},{int(rng.expovariate(1 / 120))},"
            f"{rain * rng.uniform(0.8, 1.2):.1f},{5.2 - abs(latitude) / 35 + rng.uniform(-0.1, 0.1):.2f},"
            f"{rng.choice([99.5, 99.7, 99.9, 99.95, 99.99])},{rng.choice([1, 1.5, 2, 3])},{bandwidth}"
        )
        for _ in range(rng.randrange(5)):
            start = rng.uniform(0, 360)
            end = (start + rng.uniform(10, 120)) % 360
            skyline.append(f"{name},{start:.1f},{end:.1f},{rng.triangular(3, 70, 15):.1f}")

    satellites = ["name,longitude,capacity,frequency_ghz,eirp_dbw,carrier_mhz,required_cn_db,"
                  "air_loss_db,rain_k,rain_alpha"]
    shares = [rng.uniform(0.6, 1.4) for _ in range(SATELLITE_COUNT)]
    for number, share in enumerate(shares):
        band, frequency, power, carrier, air, k, alpha = BANDS[number % len(BANDS)]
        satellites.append(
            f"Tern {number + 1} {band},{wrapped(80 + 6.5 * number)},"
            f"{round(0.95 * demand * share / sum(shares))},{frequency},"
            f"{power + rng.uniform(-2, 2):.1f},{carrier},5,{air},{k},{alpha}"
        )

    dishes = ["name,diameter_m,efficiency,noise_k"]
    dishes += [f"Type {round(size * 100)},{size},{efficiency},{noise}" for size, efficiency, noise in DISHES]

    os.makedirs(folder, exist_ok=True)
    for name, lines in dict(sites=sites, skyline=skyline, satellites=satellites, dishes=dishes).items():
        with open(os.path.join(folder, f"{name}.csv"), "w", encoding="utf-8") as file:
            file.write("\n".join(lines) + "\n")


if __name__ == "__main__":
    write_network(
        sys.argv[1],
        int(sys.argv[2]) if len(sys.argv) > 2 else 500_000,
        int(sys.argv[3]) if len(sys.argv) > 3 else 1,
    )
