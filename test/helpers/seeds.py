"""Seeds that have given the program trouble, and those that more than one script goes through."""
CROWDED = [1505, 2846, 4954, 12663, 14523, 15725, 20675, 30756]  # maps with little room for the route
FULL = [223, 1532, 1572, 2023, 3918, 4853]  # maps with few clear spots for one of its numbers, or none
TIGHT = [918, 3174]  # maps where an arrow has to bow out to carry its number
GRAZED = [-7422982538029278823, 7692, 8304, 28395]  # maps where a head would come too near another's tag
SLOW = [495, 10285]  # among the longest searches for hard's blots

# The A4 plates are checked for these seeds, and for the second list at the harder levels too.
A4_SEEDS = [*range(24), 48, 2027, 4954, *GRAZED, -2**63, 2**63 - 1]
A4_HARDER = [0, 7, 48, 2027, -2**63]


def a4_levels(seed):
    return ["easy", "medium", "hard"] if seed in A4_HARDER else ["easy"]
