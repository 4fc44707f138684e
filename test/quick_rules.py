#!/usr/bin/env python3
"""No rule of the game is compiled with anything that slows it down for the sake of undoing.

A panic undoes a handler's changes to vars. So if the page edits a var in place, Stet tracks edits to
every type inside that var, wherever they're made, and the search for advice makes thousands. This
reads the compiled page for that tracking, since a timing would fail on a busy machine.
"""
import pathlib, re, subprocess, sys

TRACKING = re.compile(r"writable\$\w+|\$\$state__undo\$\w+")
RULES = re.compile(r"^// Declares \./site/src/rules/(\S+)\n(?:const|function) ([\w$]+)", re.M)


def compiled_page():
    subprocess.run(["stet", "asm", "site/src/app.stet"], check=True, stdout=subprocess.DEVNULL)
    return pathlib.Path("tmp/profile/app-page/app.js").read_text()


def reached_from(name, definitions):
    """The definition, and all those that it uses, however indirectly."""
    reached, waiting = set(), {name}
    while waiting:
        reached |= waiting
        waiting = {word for it in waiting for word in re.findall(r"[\w$]+", definitions[it]) if word in definitions} - reached
    return [definitions[it] for it in reached]


page = compiled_page()
definitions = dict(re.findall(r"^(?:const|function) ([\w$]+)(.*?)(?=^const |^function |\Z)", page, re.M | re.S))
rules = RULES.findall(page)

# Stet's own widgets edit their vars in place, so some tracking is always there to be found.
assert rules and "writable$" in page and "$$state__undo$" in page, "Stet's listing has changed, and this can't read it"

slowed = [rule for rule, name in rules if any(TRACKING.search(code) for code in reached_from(name, definitions))]
if slowed:
    sys.exit(f"{len(slowed)} of the rules' {len(rules)} functions track their edits: {', '.join(slowed)}.\n"
             "Look for a var that's edited in place, and give it a whole new value instead.")
