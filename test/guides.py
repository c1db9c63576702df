#!/usr/bin/env python3
"""Reads the project's guides as a newcomer would, and checks that they lead where they say."""
import re
import sys
from pathlib import Path

ROOT = Path(__file__).resolve().parent.parent
AGENTS = (ROOT / "AGENTS.md").read_text(encoding="utf-8")
SOURCE_FOLDERS = ["src", "share", "site/src"]

# What a newcomer looks for in AGENTS.md, and the words that one of its lines has to have.
QUESTIONS = {
    "where refused claims are tested": ["refused", "claims", "src/fitting.tests"],
    "how to keep the plain model in step": ["same change", "src/plain_night.tests", "app's code"],
    "where the server's previews are tested": ["confirming", "server", "src/send_home.tests"],
    "where the page's previews are tested": ["preview", "page", "src/send_home_screen.tests"],
    "what to do after moving a job's start": ["earliest start", "`stop_unavailable_jobs`"],
    "where stopped jobs are tested": ["started job", "stops", "src/stopped_jobs.tests"],
    "who can call a new route": ["signed in", "`Staff`", "src/access.tests"],
    "where to list a managers' route": ["`only_for_managers`", "src/access.tests"],
    "where the shared kitchen is": ["kitchen", "scenes", "src/helpers.tests"],
}


def read(path):
    return (ROOT / path).read_text(encoding="utf-8") if (ROOT / path).is_file() else ""


def files_in(folders, pattern):
    paths = [path for folder in folders for path in (ROOT / folder).glob(pattern) if path.is_file()]
    return sorted(path.relative_to(ROOT).as_posix() for path in paths)


def files_named(text):
    return re.findall(r"[\w/]+\.(?:stet|tests|md|py|sh|css)\b", text)


def has_name(source, name):
    """Whether Stet code declares a name such as `State.rules`, or takes it from Stet's server."""
    whole_name = rf"\b{re.escape(name)}(?![\w.])"
    forms = [
        rf"^(pub |export )?(fn|data|type|const|query|mutation|view) (\w+\.)?{whole_name}",
        rf"^import server/\S+ {{[^}}]*{whole_name}",
    ]
    if "." in name:
        owner, method = name.split(".", 1)
        forms.append(rf"^(pub )?{owner} is .*\n(( .*)?\n)*?  fn {method}\b")
    return any(re.search(form, source, re.MULTILINE) for form in forms)


def unanswered_questions():
    for question, words in QUESTIONS.items():
        if not any(all(word in line for word in words) for line in AGENTS.splitlines()):
            yield f"AGENTS.md doesn't say {question}. No line has all of {words}."


def missing_files():
    for guide in ["README.md", "NOTES.md", "AGENTS.md"]:
        for path in sorted(set(files_named(read(guide)))):
            if not read(path).strip():
                yield f"{guide} names {path}, which is missing or empty."


def missing_names():
    """A row of the table has its names in its own files. Any other name may be anywhere."""
    everywhere = files_in(SOURCE_FOLDERS, "**/*.stet") + files_in(SOURCE_FOLDERS, "**/*.tests")
    for line in AGENTS.splitlines():
        paths = files_named(line) if line.startswith("|") else everywhere
        for name in re.findall(r"`([\w.]+)`", line):
            if not any(has_name(read(path), name) for path in paths):
                yield f"AGENTS.md names `{name}`, which isn't where it says."


def unlisted_tests():
    listed = files_named("\n".join(line for line in AGENTS.splitlines() if line.startswith("|")))
    for path in files_in(SOURCE_FOLDERS, "**/*.tests") + files_in(["test", "slow"], "[!.]*"):
        if path not in listed:
            yield f"The table in AGENTS.md leaves out {path}."


problems = [*unanswered_questions(), *missing_files(), *missing_names(), *unlisted_tests()]
if problems:
    sys.exit("\n".join(problems))
