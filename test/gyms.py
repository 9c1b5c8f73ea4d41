"""What the scripts that simulate a gym share.

A gym maps each plan's name to its spans. A span is (joined, entered, ended), and an active member's
`ended` is None.
"""
import os
import subprocess


def all_spans(gym):
    return [span for spans in gym.values() for span in spans]


def report(gym, as_of, months, *options, exit_code=0):
    """Runs $PROGRAM on the gym's export, and returns what it printed."""
    export = "member,plan,joined,entered,ended\n" + "".join(
        f"{plan}{number},{plan},{joined},{entered},{ended or 'active'}\n"
        for plan, spans in gym.items() for number, (joined, entered, ended) in enumerate(spans))
    command = [os.environ["PROGRAM"], "-", "--as-of", str(as_of), "--months", str(months), *options]
    result = subprocess.run(command, input=export, text=True, capture_output=True)
    assert result.returncode == exit_code, result.stderr
    return result.stdout


def plan_sections(gym, printed):
    """Pairs each plan's section of a --by-plan report with that plan's spans."""
    sections = printed.split("\nPlan ")[1:]
    assert [section.split(":")[0] for section in sections] == list(gym)
    return zip(sections, gym.values())
