#!/usr/bin/env python3
# Has "Another village" leave without a yes, in a copy of the project, and expects the compiler to
# refuse each way of doing it, for the right reason.
import shutil
import subprocess
import sys
import tempfile
from pathlib import Path

SOURCES = Path("site/src")
CHOOSING = "{@asked_about = @village}"
ASKING = "controls.release_all()"
LEAVING = "if answer is some(consent) { catching_up.begin_another_village(consent) }"

# Each has what the button does, the code that's replaced, the new code, and words of the refusal.
EDITS = [
    (
        "makes its own permission once every keepsake is dug up",
        ASKING,
        """if game.progress.dug_count() == 12 and @village is some(here) {
      return catching_up.begin_another_village(Consent { village: here })
    }""",
        "can create a `Consent`",
    ),
    (
        "leaves after Cancel",
        LEAVING,
        """here = @village else return
    catching_up.begin_another_village(answer else Consent { village: here })""",
        "can create a `Consent`",
    ),
    (
        "gets permission for a village that the player isn't in",
        ASKING,
        "if await ask_to_leave(7) is some(yes) { return catching_up.begin_another_village(yes) }",
        "`ask_to_leave` takes",
    ),
    (
        "saves the next village, as another tab would",
        CHOOSING,
        """{_ = Storage.set(:local, "finds", `{"village":2}`)}""",
        "uses Storage, which only",
    ),
    (
        "presses the yes itself",
        CHOOSING,
        """{
      @asked_about = @village
      await sleep(1s)
      Window.click_match("dialog button", 1)
    }""",
        "uses Window.click_match, which only",
    ),
    (
        "presses the yes through the browser's own API",
        CHOOSING,
        """{
      @asked_about = @village
      await sleep(1s)
      if document.query_selector("button") is some(yes) { await yes.click() }
    }""",
        "uses Navigation",
    ),
    (
        "takes the next village on trust",
        ASKING,
        "current.change((edit visit) => visit.catch_up(2, []))",
        "Visit.catch_up, which only",
    ),
    (
        "begins a game of its own",
        ASKING,
        "current.change((edit visit) => visit = Visit(2, []))",
        "Visit.new, which only",
    ),
]


def file_with(words):
    return next(file for file in SOURCES.glob("*.stet") if words in file.read_text())


def imports_for(code, file):
    lines = {
        "document.": "import browser",
        "current.": "import ./current",
        "Visit(": "import ./rules/visit { Visit }",
    }
    if (maker := file_with("check Consent")) != file:
        lines["Consent {"] = f"import ./{maker.stem} {{ Consent }}"
    source = file.read_text()
    return "".join(f"{line}\n" for use, line in lines.items() if use in code and line not in source)


def check_with(file, source):
    with tempfile.TemporaryDirectory() as copy:
        shutil.copy("package.stet", copy)
        shutil.copytree(SOURCES, copy / SOURCES)
        (copy / file).write_text(source)
        return subprocess.run(["stet", "check"], cwd=copy, capture_output=True, text=True)


def main():
    file = file_with("view AnotherVillage")
    source = file.read_text()
    problems = []
    for name, old, new, refusal in EDITS:
        if source.count(old) != 1:
            sys.exit(f"{file} no longer has `{old}` just once, so bring this script up to date")

        result = check_with(file, imports_for(new, file) + source.replace(old, new))
        if result.returncode == 0:
            problems.append(f"it compiles if the button {name}")
        elif refusal not in result.stderr:
            problems.append(f"the wrong error comes if the button {name}:\n{result.stderr}")

    sys.exit("\n".join(problems) or 0)


main()
