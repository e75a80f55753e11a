"""Says which case a script had reached when it failed."""
import contextlib


@contextlib.contextmanager
def case(description):
    try:
        yield
    except Exception:
        print(f"{description} failed")
        raise


def check_each(seeds, check):
    """Returns what `check` returns for each seed."""
    results = []
    for seed in seeds:
        with case(f"seed {seed}"):
            results.append(check(seed))
    return results
