# Reviews

## 2027-01-09, at fe184f9

One small bug, which loses nothing. None was found in the rules, the advice or the links.

### What was tried

All of it was on the built site, in Chromium.

- 52 whole seasons, opened by link, with random swaps, gaps, hand feeding and reloads. A separate model, written from README.md, agreed with every case, hint, ledger, verdict, star and table, and with 724 pieces of advice at night. It took who missed each night from the page.
- About 30 odd addresses, season 9999 to season 1, Back and Forward, and a link's question at each stage.
- Saves that were cut short, impossible, or damaged under an open page. Storage that was full or blocked.
- A second tab that played on during a question, a drag or an open dialog.
- Double clicks and taps on 15 buttons, held keys, dragging by mouse and touch, and windows from 320 to 1920 wide.

### Bugs

**1. Starting over doesn't replace a save that can't be read, so its notice comes back.**

- Input: cut the saved "season" off after 60 characters, and open the page. Press "Start over" and "Back to night 1", and then reload.
- Right answer: no notice after the reload, and the old text under "season.unread". README.md says that the notice stays until it's dismissed or a move is made, and that the first move replaces the save. The page and its tests count starting over as a move.
- What it did: the notice went, but "season" kept the damaged text, and there was no "season.unread". After the reload, "Your saved season couldn't be read, so this is a fresh one." was back.

### For the owner to decide

1. **Should a damaged name in a save count as unreadable?** In season 1, hand feed Bruma on night 1, and go on to night 3. Change the save's first "hand_fed" to "hand_fxd", and reload. There's no notice, the feed is back at 6, and dawn 1 now says that Bruma was taken into care, which costs two stars. README.md says that damage which leaves a possible save can't be noticed, but the page never writes this one.
2. **Should "?season=" work on the end of an address that has a "?" already?** Opening "?season=42&from=chat" leaves "?from=chat" in the address. The guide says to put "?season=7" on the end of the address, but "?from=chat?season=7" stays in season 42, with no notice. A "#" in the address has the same effect.
3. **Should a dropped yes say so?** With season 7 under way, open "?season=42", and make a move in another tab before pressing "On to season 42". The page stays in season 7 without a word, as README.md allows, and the link has gone from the address.
4. **Should the warning of a failed save keep clear of the main button?** At 390 by 800, with storage full or blocked, "Your changes couldn't be saved on this device." covers about four fifths of "On to night 2" until it's dismissed.
5. **Is it fair that a bat in care escapes her failed hunt?** Two keepers on one season can then face different nights. With no moves, only Isla misses on night 9 of season 42, though README.md said that two to four always fail. It looks deliberate, since the calendar says "up to", so README.md is being corrected to match.

## 2027-01-09, at f02ad63

A second review, of what the first left out. Two bugs: one loses play, though only after a save has failed, and one is of looks on a small screen. The first review's bug and questions still stand, since no code has changed.

### What was tried

All but the luck was on the built site, in Chromium. Touch was emulated.

- The luck of all 9,999 seasons, by `stet eval`. No two are alike, each night has as many misses as its weather says, and every bat has at least two.
- 30 whole seasons of random moves and advice. A separate model, given that luck, agreed with the gauges, streams, badges, web of trust, ticks, profiles and earlier dawns, with each bat's line in the choice of groups, and with the bad nights in the wild.
- About 5,000 random clicks, taps, keys, drags and resizes, across two tabs. Nothing panicked or stuck, and the tabs agreed at every check.
- Sorting the groups by mouse and keys, an empty site, and sorting the report's table by each column.
- Two fingers at once, turning the phone or ending the night during a drag, and second taps at several speeds.
- Playing on after a failed save, clearing the storage, and coming Back to a page that had fallen behind.
- Short windows and phones on their sides, a high-contrast theme, and serving the site from a folder.

### Bugs

**1. After one failed save, a move in another tab stops the first tab from ever saving or catching up.**

- Input: open "?season=7", and go on to night 5. Fill the site's storage, press "Wait for dawn", dismiss "Your changes couldn't be saved on this device.", and free the storage. Open a second tab, swap Alba and Isla there, and close it. In the first tab, play on to the release, and reload.
- Right answer: the first tab catches up, and then saves each move, since there's room again. README.md says that the season is saved after every move, that every tab shares it, and that a tab which has fallen behind drops its first move and catches up. At the least, the keeper should be told that her play isn't being saved.
- What it did: the first tab took every move up to the report, saved none, and showed no further warning. The reload opened on night 5, so eight dawns and the report were lost. The same steps without the second tab bring the report back.

**2. On a small screen, an earlier dawn opens with its heading and first gifts out of view.**

- Input: at 844 by 390, a phone on its side, play season 1 with no moves to dawn 12, and press the fourth moon.
- Right answer: it opens at "Dawn 4" and its first gift, since it's there to show who gave what to whom.
- What it did: it opened scrolled to its end. The heading, "Eco gave Alba 1 portion" and "Greta gave Alba 1 portion" were out of view until it was scrolled up. Seven of that season's twelve dawns open like this, and so does dawn 6 at 320 by 568. At 320 wide the rows are also cut off on the right, and scroll sideways. Neither happened at 390 by 800.

### For the owner to decide

1. **Should "Release them" ask first?** It's final, and there are two ways to release groups that the keeper didn't mean. At 844 by 390 it can appear right where "Choose release groups" was, so a second tap 0.6 s later releases groups that she has hardly seen. A quick double tap is ignored. And if she lifts Alba with Space, moves her to the well with the right arrow, and clicks "Release them" without putting her down, Alba is shown at the well but released at the fig.
2. **Should a dragged bat go where the finger is?** She goes where her drawing is. At 390 by 800, on night 1, hold Alba by her name and let go on Bruma's face. Alba trades places with Dulce, who is marked during the drag. At 1280 by 800 the same drag does nothing.
3. **Should the page suit a light high-contrast theme?** With forced colors, the names in the web of trust and the calendar's moons are near white on white.
4. **Will the site always be at the top of its address?** Served from a folder, such as "/bats/", it shows only "This page did not load fully." That's Stet's default, and README.md doesn't mention it.
