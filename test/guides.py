#!/usr/bin/env python3
"""Reads the project's guides as a newcomer would, and checks that they lead where they say."""
import sys
from pathlib import Path

ROOT = Path(__file__).resolve().parent.parent
AGENTS = (ROOT / "AGENTS.md").read_text(encoding="utf-8")

# What a newcomer looks for in AGENTS.md, and the words that one of its lines has to have.
QUESTIONS = {
    "where refused claims are tested": ["refused", "claims", "src/fitting.tests"],
    "how to keep the plain model in step": ["same change", "src/plain_night.tests", "app's code"],
    "where the server's previews are tested": ["confirming", "server", "src/send_home.tests"],
    "where the page's previews are tested": ["preview", "page", "src/send_home_screen.tests"],
    "what to do after moving a job's start": ["earliest start", "`stop_unavailable_jobs`"],
    "where stopped jobs are tested": ["started job", "stops", "src/stopped_jobs.tests"],
    "who can call a new route": ["signed in", "`Staff`", "src/access.tests"],
    "where to list a managers' route": ["`only_for_managers`", "src/access.tests"],
    "where the shared kitchen is": ["kitchen", "scenes", "src/helpers.tests"],
}


def unanswered_questions():
    for question, words in QUESTIONS.items():
        if not any(all(word in line for word in words) for line in AGENTS.splitlines()):
            yield f"AGENTS.md doesn't say {question}. No line has all of {words}."


problems = [*unanswered_questions()]
if problems:
    sys.exit("\n".join(problems))
