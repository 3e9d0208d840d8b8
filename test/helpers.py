"""What the scripts here share: starting $PROGRAM, and writing a large kitchen's choices."""
import os
import subprocess


def start(*arguments, stdout=subprocess.PIPE):
    command = [os.environ["PROGRAM"], *arguments]
    return subprocess.Popen(command, stdout=stdout, stderr=subprocess.PIPE, encoding="utf-8")


def run_program(*arguments, timeout=None):
    """Waits for it to end, and returns its exit code and all that it printed."""
    with start(*arguments) as process:
        try:
            stdout, stderr = process.communicate(timeout=timeout)
        finally:
            process.kill()
    return subprocess.CompletedProcess(process.args, process.returncode, stdout, stderr)


def choice(key, count, *settings):
    options = ", ".join(f"{{name = '{key} {n}', price = 0.{n:02}}}" for n in range(count))
    return "\n".join([f"[choices.{key}]", f"name = '{key}'", f"options = [{options}]", *settings])
