"""Builds and runs programs for the scripts beside it. It has no #! line, so it isn't one itself."""
import os
import pathlib
import subprocess
import tempfile

CPUS = len(os.sched_getaffinity(0))

# This is removed when the script ends.
_scratch = tempfile.TemporaryDirectory()
FOLDER = pathlib.Path(_scratch.name)


def build(source, *flags):
    """Returns the path of the built program."""
    program = FOLDER / pathlib.Path(source).stem
    subprocess.run(["stet", "build", source, "-o", program, *flags], check=True)
    return program


def each_setup(*sources):
    """Yields a number of threads and the built programs, for each setup that should give the same
    bits. The last is an ordinary build. The runtime starts no more threads than there are CPUs."""
    for flags, counts in [(["--no-avx512"], [CPUS]), ([], sorted({1, 2, 3, 4, CPUS}))]:
        programs = [build(source, *flags) for source in sources]
        for threads in counts:
            print("on", threads, "threads", *flags)
            yield threads, *programs


def start(program, *args, threads=None):
    env = dict(os.environ, STET_CORES=str(threads)) if threads else None
    command = [program, *map(str, args)]
    return subprocess.Popen(command, env=env, cwd=FOLDER, stdout=subprocess.PIPE, text=True)


def output_of(program, *args, threads=None):
    child = start(program, *args, threads=threads)
    output, _ = child.communicate()
    assert child.returncode == 0, child.args
    return output


def printed_by(program, *args, threads=None):
    """Runs a program whose lines are each a name and a value, and returns them by name."""
    return dict(line.split() for line in output_of(program, *args, threads=threads).splitlines())


def measure(program, *args, threads=None):
    """Does what `printed_by` does, and adds the cost: `user` and `cpu` are the seconds of CPU
    without and with the system's, and `memory` is the peak in MB."""
    child = start(program, *args, threads=threads)
    printed = dict(line.split() for line in child.stdout)
    _, status, usage = os.wait4(child.pid, 0)
    assert status == 0, child.args
    printed.update(
        user=usage.ru_utime, cpu=usage.ru_utime + usage.ru_stime, memory=usage.ru_maxrss / 1024
    )
    print(*args, printed)
    return printed


def new_importer():
    """Returns the folder of a new program that has added this package as lab/smokering."""
    app = FOLDER / "app"
    subprocess.run(["stet", "new", "app", "tool", "empty"], cwd=FOLDER, check=True)
    subprocess.run(["stet", "add", os.getcwd(), "lab/smokering"], cwd=app, check=True)
    (app / "src/main.tests").unlink(missing_ok=True)
    return app
