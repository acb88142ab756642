#!/usr/bin/env python3
"""Times the built program on networks where a little room is used over and over, so that there are
as many rounds of changes as branches. The files go in the current folder.
"""
import os
import subprocess
import time

# A run takes about a second. A look at every branch in each round would take minutes.
MOST_SECONDS = 10

# Each satellite's longitude, and the azimuths of a mast that hides it.
SATELLITES = {
    "Tern": (172, "338,344"), "Petrel": (-150, "61,67"),
    "Albatross": (140, "289,295"), "Noddy": (-170, "30,37"),
}


# A network is each satellite's capacity, and its kinds of branch. A kind is their bandwidths, the
# satellites that they can see, the one that they're installed on, and whether they can be visited.

def one_spare_seat(n):
    """A working branch goes to Petrel for each new one, and comes back as two others leave Tern."""
    return [12 * n, 2, 4 * n, 2 * n], [
        ([2] * 5 * n, "Tern Petrel", "Tern", "yes"),
        ([1] * 2 * n, "Tern Albatross", "Petrel", "yes"),
        ([2] * n, "Albatross Noddy", "Noddy", "yes"),
        ([2] * n, "Noddy", "Petrel", "yes"),
        ([2] * n, "Tern", None, "yes"),
    ]


def write(network):
    sites = ["name,latitude,longitude,altitude_m,rain_mm_h,rain_height_km,availability_percent,"
             "margin_db,bandwidth,can_visit"]
    skyline, installed = ["site,from_azimuth,to_azimuth,elevation"], ["site,satellite,dish"]
    satellites = ["name,longitude,capacity,frequency_ghz,eirp_dbw,carrier_mhz,required_cn_db,"
                  "air_loss_db,rain_k,rain_alpha"]
    dishes = ["name,diameter_m,efficiency,noise_k", "Large,1.8,0.65,105"]
    capacities, kinds = network
    for (name, (longitude, _)), capacity in zip(SATELLITES.items(), capacities):
        satellites.append(f"{name},{longitude},{capacity},12.2,50,30,5,0.07,0.025,1.15")

    for bandwidths, sees, own, can_visit in kinds:
        masts = [mast for name, (_, mast) in SATELLITES.items() if name not in sees]
        for bandwidth in bandwidths:
            site = len(sites)
            sites.append(f"{site},-18,178,10,95,4.9,99.9,2,{bandwidth},{can_visit}")
            skyline.extend(f"{site},{mast},80" for mast in masts)
            if own:
                installed.append(f"{site},{own},Large")

    os.makedirs("bank", exist_ok=True)
    files = dict(sites=sites, skyline=skyline, satellites=satellites, dishes=dishes, installed=installed)
    for name, lines in files.items():
        with open(f"bank/{name}.csv", "w", encoding="utf-8") as file:
            file.write("\n".join(lines) + "\n")


def check(label, network, left_out, visits):
    write(network)
    began = time.monotonic()
    report = subprocess.check_output([os.environ["PROGRAM"], "bank"], timeout=MOST_SECONDS)
    print(f"{label}: {time.monotonic() - began:.2f} s")
    assert f"SECOND KIND OF LINK: {left_out}\n".encode() in report
    assert f"\nVISITS: {visits}\n".encode() in report


check("500,000 branches", one_spare_seat(50_000), left_out=0, visits=250_000)
