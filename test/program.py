"""What the scripts that run the built program, $PROGRAM, have in common."""
import contextlib
import os
import subprocess
import tempfile

# It may be given relative to the folder that a script starts in.
PROGRAM = os.path.abspath(os.environ["PROGRAM"])


@contextlib.contextmanager
def in_scratch_folder():
    """The checks write units.txt, which mustn't replace the team's when they're run by hand."""
    with tempfile.TemporaryDirectory() as folder, contextlib.chdir(folder):
        yield


def run_unchecked(*arguments):
    return subprocess.run([PROGRAM, *arguments], capture_output=True, text=True)


def run(*arguments, exit_code):
    done = run_unchecked(*arguments)
    assert done.returncode == exit_code, (arguments, done.returncode, done.stderr[:500])
    return done


def rows_of_orders():
    """Returns each row of the report of orders.csv, with what's in its `new` column.

    Cells may be empty or have spaces, so a row can't be split into words. But that column is aligned
    to the right, so its cell is the word, if any, that ends just where its heading does.
    """
    table, _totals = run("orders", "orders.csv", exit_code=1).stdout.split("\n\n")
    header, *rows = table.splitlines()
    end_of_new = header.index(" new ") + len(" new")
    return [(row, row[:end_of_new].rpartition(" ")[2]) for row in rows]
