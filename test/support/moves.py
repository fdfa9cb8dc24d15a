"""Runs a plan with and without essential skills, and compares each move with model.py's."""

from collections import Counter
from enum import Enum, auto
from itertools import takewhile

from .awkward_plans import corrected
from .comparison import check_publication, check_refusals, naming_seed
from .model import Ward
from .program import publish


class Kind(Enum):
    """What a plan's moves can show."""

    GAVE_UP_NONE = auto()
    GAVE_UP_ONE = auto()
    GAVE_UP_SEVERAL = auto()
    LATER_CHAINS = auto()
    HELD_BACK = auto()
    MADE_UP_FOR_BY_LATER_CHAINS = auto()
    SECOND_ROUND = auto()
    CHAINS_AFTER_SECOND_ROUND = auto()
    THIRD_ROUND = auto()


def gives_up(entry):
    return sum(" gives up " in line for line in entry)


def check_moves(plan, skills):
    """Returns the kinds that the plan reached."""
    plain, before = check_publication(plan)
    with_empty_list = publish(plan | {"essential_skills": []})
    assert (with_empty_list.report.text, with_empty_list.sheet) == (plain.report.text, plain.sheet)

    listed = plan | {"essential_skills": skills}
    publication, after = check_publication(listed)
    first_chains, entries = plain.report.entries, publication.report.entries
    assert publication.report.trades[0] == plain.report.trades[0]
    assert entries[: len(first_chains)] == first_chains

    ward = Ward(listed)
    for at in filter(ward.is_essential, range(len(before))):
        assert before[at] is None or after[at] is not None

    # The model doesn't search, so if these differ, it can't tell which the later chains call for.
    old_holes = ward.old_rosters()[1].count(None)
    in_full, held_back = ward.moves(before), ward.moves(before, max_holes=old_holes)
    rest = entries[len(first_chains) :]
    first_moves = in_full if rest[: len(in_full)] == in_full else held_back

    # The chains leave no hole that's free to take, so a round's first move gives something up.
    roster, moves, rounds = before, first_moves, []
    while moves:
        assert rest[: len(moves)] == moves
        chains = list(takewhile(lambda entry: not gives_up(entry), rest[len(moves) :]))
        rounds.append((moves, chains))
        roster, rest = ward.replay(roster, moves + chains), rest[len(moves + chains) :]
        moves = ward.moves(roster, max_holes=old_holes)
    assert not rest

    counts = [gives_up(move) for moves, _ in rounds for move in moves]
    is_reached = {
        Kind.GAVE_UP_NONE: 0 in counts,
        Kind.GAVE_UP_ONE: 1 in counts,
        Kind.GAVE_UP_SEVERAL: any(count > 1 for count in counts),
        Kind.LATER_CHAINS: any(chains for _, chains in rounds),
        Kind.HELD_BACK: first_moves != in_full,
        Kind.MADE_UP_FOR_BY_LATER_CHAINS: first_moves != held_back,
        Kind.SECOND_ROUND: len(rounds) > 1,
        Kind.CHAINS_AFTER_SECOND_ROUND: any(chains for _, chains in rounds[1:]),
        Kind.THIRD_ROUND: len(rounds) > 2,
    }
    return [kind for kind in Kind if is_reached[kind]]


def check_cases(cases, must_reach):
    """Each case is a seed, its plan and the essential skills.

    The plans have to reach each kind in `must_reach`, or the comparison would say little about it.
    """
    seen = Counter()
    for seed, plan, skills in cases:
        with naming_seed(seed):
            check_refusals(plan)
            seen.update(check_moves(corrected(plan), skills))
    print({kind.name: seen[kind] for kind in Kind})
    assert must_reach <= set(seen), must_reach - set(seen)
