"""Made-up candidates for the scripts."""

FIRST_NAMES = ["Ann", "Bo", "Christopher", "Zoë"]
LAST_NAMES = ["Lee", "Diaz", "Okoro", "Fitzgerald", "van der Berg", "Nowak"]


def names(count):
    """Many of them begin alike or end alike."""
    last_names = LAST_NAMES[:count // len(FIRST_NAMES)]
    made = [f"{first} {last}" for first in FIRST_NAMES for last in last_names]
    assert len(made) == count
    return made
