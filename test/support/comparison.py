"""Compares all that the program writes for a plan with what model.py says."""

import hashlib
import re
from contextlib import contextmanager

from .awkward_plans import corrected, odd_plan, with_skills_named, without_empty_days
from .model import Ward, needs_without_days, unneeded_skills
from .program import check_entries, publish, refusal


@contextmanager
def naming_seed(seed):
    try:
        yield
    except Exception as error:
        error.add_note(f"with seed {seed}")
        raise


def check_refusals(plan):
    """Expects a refusal for each slip, once those before it are corrected.

    Returns the refusal of a skill that no need names, or "" if the plan has none.
    """
    reason = ""
    if slips := unneeded_skills(plan):
        reason = refusal(plan)
        assert any(f'{name} has the skill "{skill}"' in reason for name, skill in slips)

    named = with_skills_named(plan)
    for done, (name, need) in enumerate(needs_without_days(named)):
        slip = f"{name}'s need for \"{need['skill']}\" has an empty list of days"
        assert slip in refusal(without_empty_days(named, done))
    return reason


def check_publication(plan):
    """Returns what the program published, and the roster that its TRADES lead to."""
    publication = publish(plan)
    report, rows = publication.report, publication.rows

    ward = Ward(plan)
    draft, old = ward.old_rosters()
    check_entries(report.entries)
    published = ward.replay(draft if report.starts_from_draft else old, report.entries)
    ward.check_rules(published)
    assert published.count(None) <= old.count(None)

    # TRADES says who works a shift with a skill, but not which of its rows is whose.
    expected = ward.sheet(published)
    assert sorted(rows) == sorted(expected)
    assert [row[:5] + row[6:] for row in rows] == [row[:5] + row[6:] for row in expected]
    assert publication.warnings == ward.warnings()
    assert report.summary == ward.summary(old, published)
    assert cells(report.coverage[1:]) == ward.coverage(draft, old, published)
    assert report.fairness[1] == ward.weekend_spread(old, published)
    assert cells(report.fairness[2:]) == ward.fairness(old, published)
    if ward.sets_limits:
        assert cells(report.runs[1:]) == ward.runs(published)
    else:
        assert report.runs is None
    assert [line.strip() for line in report.holes[1:]] == ward.holes(published)
    return publication, published


def cells(table):
    return [re.split(r"  +", line) for line in table]


# The plans have to reach each of these, or the comparison would say little about it.
PHRASES = [
    ": 0 holes",
    ": 1 hole,",
    ") from ",
    ", pinned)",
    "on leave",
    "too close to",
    "after last month",
    "over contract",
    "The same as above",
    "Nobody on the staff",
    "Nobody has a weekend shift",
    "no need of any shift",
]


def check_odd_plans(seeds, has_limits, phrases):
    """Returns a digest of all that the program wrote."""
    seen, digest = set(), hashlib.sha256()
    for seed in seeds:
        with naming_seed(seed):
            plan = odd_plan(seed, has_limits)
            reason = check_refusals(plan)
            publication, _ = check_publication(corrected(plan))
        output = reason + publication.report.text
        seen.update(phrase for phrase in phrases if phrase in output)
        digest.update(output.encode() + publication.sheet)
    assert seen == set(phrases), seen
    return digest.hexdigest()[:16]
