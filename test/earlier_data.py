"""A station's data from a release that accepted any name that wasn't blank. earlier_data.tar.xz
has it, and was written by running this file with PROGRAM set to a build of commit 79c2750."""
import pathlib
import tarfile
import tempfile

from built_server import serving
from station import Station, add_plan, rename

ARCHIVE = pathlib.Path(__file__).with_suffix(".tar.xz")

# U+202E reverses all that follows it. U+2067 and U+2069 begin and end an isolated run, and so could
# undo the page's own. ann is still ann.
PEOPLE = {"olga": "\u2069olga\u202e", "bo": "bo\u202e", "cy": "ann\u2800"}
PLAN = "\u2067Spill\u202e"
STEPS = ["Call\u202e", "Foam\u202b", "\u2069Pump\u202e", "Hose\u2029\u202e", "Sweep\u202e"]
POSITIONS = ["Watch\u202e", "Rescuer\u202e", "Rescuer\u202e", "Watch\u202e", "Driver\u202e"]


def unpack(folder):
    with tarfile.open(ARCHIVE) as archive:
        archive.extractall(folder)


def write(folder):
    # Each start adds an admin, which saves mailing an invitation.
    for who in ["ann", "bo", "cy"]:
        with serving(folder, who) as person:
            rename(person, PEOPLE.get(who, who))

    with serving(folder, "olga") as olga:
        station = Station()
        for who in ["ann", "bo", "cy"]:
            olga.call("people/set_role", id=station.ids[who], role="crew")
        rename(olga, PEOPLE["olga"])
        crash = add_plan(olga, "Crash")
        station = Station()
        station.sign_off(station.run_corrected(crash))
        add_plan(olga, PLAN, STEPS, POSITIONS)


if __name__ == "__main__":
    with tempfile.TemporaryDirectory() as scratch, tarfile.open(ARCHIVE, "w:xz") as archive:
        write(f"{scratch}/data")
        pathlib.Path(f"{scratch}/data/earlier-pages").unlink()  # a copy of that build's page
        archive.add(f"{scratch}/data", "data")
