# Reviews

## 2027-01-09, at fe184f9

One small bug, which loses nothing. None was found in the rules, the advice or the links.

### What was tried

All of it was on the built site, in Chromium.

- 52 whole seasons, opened by link, with random swaps, gaps, hand feeding and reloads. A separate model, written from README.md, agreed with every case, hint, ledger, verdict, star and table, and with 724 pieces of advice at night. It took who missed each night from the page.
- About 30 odd addresses, season 9999 to season 1, Back and Forward, and a link's question at each stage.
- Saves that were cut short, impossible, or damaged under an open page. Storage that was full or blocked.
- A second tab that played on during a question, a drag or an open dialog.
- Double clicks and taps on 15 buttons, held keys, dragging by mouse and touch, and windows from 320 to 1920 wide.

### Bugs

**1. Starting over doesn't replace a save that can't be read, so its notice comes back.**

- Input: cut the saved "season" off after 60 characters, and open the page. Press "Start over" and "Back to night 1", and then reload.
- Right answer: no notice after the reload, and the old text under "season.unread". README.md says that the notice stays until it's dismissed or a move is made, and that the first move replaces the save. The page and its tests count starting over as a move.
- What it did: the notice went, but "season" kept the damaged text, and there was no "season.unread". After the reload, "Your saved season couldn't be read, so this is a fresh one." was back.

### For the owner to decide

1. **Should a damaged name in a save count as unreadable?** In season 1, hand feed Bruma on night 1, and go on to night 3. Change the save's first "hand_fed" to "hand_fxd", and reload. There's no notice, the feed is back at 6, and dawn 1 now says that Bruma was taken into care, which costs two stars. README.md says that damage which leaves a possible save can't be noticed, but the page never writes this one.
2. **Should "?season=" work on the end of an address that has a "?" already?** Opening "?season=42&from=chat" leaves "?from=chat" in the address. The guide says to put "?season=7" on the end of the address, but "?from=chat?season=7" stays in season 42, with no notice. A "#" in the address has the same effect.
3. **Should a dropped yes say so?** With season 7 under way, open "?season=42", and make a move in another tab before pressing "On to season 42". The page stays in season 7 without a word, as README.md allows, and the link has gone from the address.
4. **Should the warning of a failed save keep clear of the main button?** At 390 by 800, with storage full or blocked, "Your changes couldn't be saved on this device." covers about four fifths of "On to night 2" until it's dismissed.
5. **Is it fair that a bat in care escapes her failed hunt?** Two keepers on one season can then face different nights. With no moves, only Isla misses on night 9 of season 42, though README.md said that two to four always fail. It looks deliberate, since the calendar says "up to", so README.md is being corrected to match.
