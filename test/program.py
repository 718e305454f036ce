# Runs the built program, $PROGRAM, for the scripts in this folder.
import os, subprocess, sys
from pathlib import Path

def tryhome(command, *arguments, answers="", exit_codes=(0,), environment=None):
    """Runs it with no terminal, checks its exit code, and returns the finished process. The command
    is split at its spaces, and any further arguments are passed as they are."""
    words = [os.environ["PROGRAM"], *command.split(), *arguments]
    done = subprocess.run(words, input=answers, env=environment, capture_output=True, text=True)
    assert done.returncode in exit_codes, done
    return done

def skip(reason):
    Path(os.environ["SKIP_FILE"]).write_text(reason)
    sys.exit()
