"""Reaches the database behind the server's back, by `psql`."""
import os
import subprocess
from contextlib import contextmanager


def sql(statements):
    command = ["psql", "-XqAt", "-c", f"set client_min_messages = error; {statements}"]
    return subprocess.check_output(command + [os.environ["DATABASE_URL"]], text=True).strip()


@contextmanager
def halls_held():
    """Holds each hall's lock, as a plan that's being published does."""
    command = ["psql", "-XqAt", "-v", "ON_ERROR_STOP=1", os.environ["DATABASE_URL"]]
    with subprocess.Popen(command, stdin=subprocess.PIPE, stdout=subprocess.PIPE, text=True) as psql:
        print("begin; update hall set revision = revision; select 'held';", file=psql.stdin, flush=True)
        assert psql.stdout.readline() == "held\n"
        yield
        print("commit;", file=psql.stdin, flush=True)
