# Nine Bats Share Supper

A game in a web page. You keep nine vampire bats for twelve nights, and build enough trust among them that one bad night leaves nobody out. It's written in Stet, whose pages are experimental, and has been tried only in Chromium.

    stet run --watch    # serves it at http://127.0.0.1:8080 (needs Node 22.15 or later)
    stet prove          # proves the claims
    stet test           # runs the tests, some of them in Chromium
    stet test --scripts # also measures the high-contrast themes (needs Python 3.10 or later)
    stet release        # writes the site to site/dist

The site has to be served at the top of its address, and not from a folder such as "/bats/".

## How to play

Each night a few bats come home hungry, and the page shows who would feed them as things stand.

- **Swap two bats** by dragging one onto the other, or by pressing one and then the other. Enter and Space press too, and Escape cancels.
- **Push perches together** with the round buttons, or by dragging a perch, so that food can pass between them.
- **Hand feed** a bat from the season's six portions. You can take them back until dawn.
- **Show me how** works out the moves that a hint leaves you to find. See "Advice", below.
- **Wait for dawn** to see who gave what to whom. The moons at the top open earlier dawns. Each opens at its heading, and never scrolls sideways in a window that's 320 or wider.

Each gift is a stream in its giver's color. Its badge hangs under the giver, and names the taker.

In a high-contrast theme, light or dark, every name, moon and thread stands out from what's behind it. The web of trust and the calendar take the theme's colors, and a family's thread is dashed.

When a night begins, or the page opens on one, the page is at its top and the night's heading has the focus. Space and Enter change nothing there, and "Wait for dawn" is one Tab away. At dawn, the button that goes on has the focus.

After the last night you split the roost between two release sites. **Bats are released only after a yes, in just the groups that the question named.** "Release them" asks that question, which names each site's bats by the alphabet and repeats the verdict. A bat who's still lifted goes back as it opens. "Not yet" has the focus, and it or Escape changes nothing. The yes is dropped if another tab has made any move meanwhile, even if its moves cancel out.

The season is saved in the browser after every move, and every tab shares it. In a tab that has fallen behind, as a frozen one may, the first move is dropped and the page catches up. Starting over or starting a new season asks first, as does a link that would erase your moves. That yes is dropped if another tab has left the season different, and stands if its moves cancel out.

Each move that the page takes is saved, or you've been warned since its last good save. So a save that fails after a good one warns you again. When a save fails, the tab keeps its moves, and saves them with the next move that has room, even if the save was erased or damaged meanwhile. But what another tab has saved stands, even over those moves. They go, as they would at a reload, and the tab catches up at once. If it was frozen, it may catch up only at its next move, which is dropped. Moves that leave the save just as this tab last saw it go unnoticed.

If the save can't be read, the page opens on the first season, with a notice at its top that says so. That stays until it's dismissed or a move is made. The first move replaces the save, even a move that changes nothing, such as starting over, and the old text is kept in the browser as "season.unread". Both need room. Until then, a reload brings the notice back. A page that's already showing a season holds on to it, and shows no notice.

## The rules

The brief leaves the numbers open, so these are this page's choices.

- A good hunt fills a bat to five portions, and a day uses three. With fewer than three she's hungry. If she still is at dawn, she's taken into care, misses a night and comes back full.
- Perch mates groom at dawn. Strangers give each other nothing, bats who have groomed give one portion a night, and family and friends give up to two. Two bats are friends once each has fed the other.
- Trust is 4 for kinship, 1 for having groomed, 1 for owing a favor and 2 for each favor repaid. The most trusting giver goes first, and ties go by the alphabet: first the giver's name, and then the taker's.
- A bat who'd go into care has whichever of three hints apply, in this order, with the hand feeding as it stands:
  - "Alba would share, but can't reach her" names the willing bats with food to spare beyond an open gap.
  - "Canela feeds Dulce first" is said of each bat within her reach who came home with food to spare, but gives her less than their bond allows. It names all the others whom that bat feeds. The lines and the names go by the alphabet.
  - "No seating is enough: she needs at least 1 more from you" shows just when every seating leaves her short, and gives the least that any leaves her short by. A seating includes its gaps, and counts even if it leaves another bat hungry. So two bats may each lack this hint, though no one seating feeds both.
- After those, a hint says that a bat "could repay it tonight" if that would make a new friendship, and some seating lets her, with the hand feeding as it stands. If it names several, each could, though perhaps not all at once.
- Two to four hunts fail each night, by the weather. The first two nights are the same in every season, and the rest follow from the season's number. A bat in care doesn't hunt, so any bad luck of hers passes her by, and fewer fail that night.
- Each release site has room for five, and only family and friendship survive the journey. A bat is safe if she's fed whenever she and any one group mate both come home two portions short. A sanctuary night can be worse: a bat who shared or was fed the night before can be three short, and up to four hunts fail at once.
- There's a star if all nine are safe, one if nobody ever needed care, and one for managing that with half the feed left.

## Advice

"Show me how" goes with each bat who'd go into care, unless no seating is enough, and with each who could repay a favor tonight. It also goes with the choice of groups, when another split does better or a site is overfull.

- **At night,** advice is the fewest moves that meet the aim, and leave no bat shorter at dawn than she'd be as things stand. A move swaps two bats, even one in care, or opens or closes one gap. Hand feeding stays as it stands. Of equally short answers, it takes one with the most new friendships at that dawn.
- A tie that's left goes to the list of moves that comes first, compared move by move: a swap comes before a gap, swaps go by the alphabet, and the first gap comes before the last. The swaps are made in the order that they're listed, which matters if a bat is in two of them.
- After the moves come the friendships that the dawn would gain, and then those that it would lose, each by the alphabet.
- **At the release,** advice moves the fewest bats to reach a split that fits, and keeps as many safe as any can, with five at either site. A tie goes to the list of movers that comes first by the alphabet. Each joins the end of her new group.
- Asking changes nothing, and one piece of advice shows at a time. "Do it" makes all of its moves at once. "Not now" or Escape closes it, and so does any move, in this tab or another.
- "Put them back" undoes just what "Do it" did, until the next move. Asking again isn't a move, and nor is closing that answer. Neither advice nor "Put them back" outlasts a reload.
- The focus goes to the advice's heading when you ask, and to the line that says it's done after "Do it". No key does anything there, and the buttons are one Tab away. "Not now" and "Put them back" return it to the "Show me how" that was pressed.

## Links

The season's number is at the top of the page, at every stage. It gives the same luck, whether you came to it by a link or by playing on.

- The page's address with "?season=42" on its end opens night 1 of season 42, with the usual seating and six portions of feed, and saves that at once. If you're playing season 42 already, you carry on where you were, even at its report.
- That's for an address with no "?" or "#". On the end of one that has either, "?season=42" is ignored.
- **A link asks first if it would erase your moves,** since a season is erased only after a yes. That's when another season is saved that has a dawn, a changed seating or any hand feeding. Without a yes you carry on with that one. A season that's just as it began has nothing to lose, and gives way with no question.
- If the save can't be read, a link still opens its season and saves it. The notice of the loss shows until it's dismissed or a move is made, and the old text is kept as "season.unread". Season 1 is already standing in, so a link to that one just carries on, and the first move replaces the save.
- A number is written in digits alone, and is from 1 to 9999, so "042" is 42. With anything else, or nothing, the page opens as it would with no link, under the notice "That link has no season. They go from 1 to 9999." That stays until it's dismissed or a move is made, in this tab or another.
- The address loses its "season" as the page opens, so neither a reload nor Back follows the link again. Any other part of the address, such as an "&from=chat" that was added on the way, is ignored and left there. Of two seasons in one address, the first counts.
- The report gives the link to its own season in full, as text to select and copy. It's the page's address and the season's number, and nothing else.

## What's proved

These hold for every input, by the claims in site/src/rules and app.stet. Three things are only tested throughout:

- That each control makes the right move, and that the page gives the rules the right dawn and bonds, and shows their answers as they are.
- That the page never panics.
- The numbers themselves: five portions, three a day, six of feed, three to a perch, room for five, twelve nights and 9,999 seasons. The claims take these from the code, along with who is family and the bats' alphabetical order.

**Sharing,** at every dawn, foreseen or past, and on every bad night in the wild:

- It moves whole portions, and never changes the total. The list of gifts accounts exactly for each bat's gain or loss.
- Food goes only from a bat with some to spare to a hungry one. Nobody gives away what she needs to reach tomorrow, or is given more than she needs.
- A giver feeds a taker at most once a night, and no more than their bond allows. No food crosses an open gap, or passes to or from a bat in care. In the wild, only family and friends at the same site share.
- The same bellies, bonds and reach always give the same gifts, so the order along a perch or within a release group makes no difference.
- The most trusting giver goes first, and ties go by the alphabet. In her turn a bat gives all that she's willing and able to, so nobody loses a favor to one whose turn is later.

**Bonds:**

- Trust and each night's limit are as the rules above say, and two bats always agree about their past.
- A dawn records one favor for each gift in its ledger, one grooming for each two perch mates who aren't in care, and nothing else.
- Outside a family there's no favor before grooming, and no night makes a bat willing to give less than she was.
- The journey keeps kinship and repaid favors, and nothing else.

**Care and feed:**

- A bat left dangerously hungry at dawn is always in care, and no other bat is. She's full the next night. Only a failed hunt can put her there.
- A failed hunt leaves a bat a day's need poorer, and a good one fills her.
- Hand feeding moves one portion from the supply to the bat who was named, just when she's hungry and there's feed left. It changes no bond. Over a season, what's left and what was fed add up to the supply.

**The season:**

- Each night starts with the bellies, bonds, feed and bats in care that the last dawn left. Only that night's luck, seating and hand feeding decide how it ends.
- The luck comes of the season's number alone, but a bat in care doesn't hunt, so she can't miss.
- Each dawn is the one that the night foresaw. Short of starting over or leaving the season, no move changes a night that's over, or does anything at the wrong stage.
- Every bat has just one place, a swap moves just the two who were named, and a gap opens or closes only as it's told. Every bat goes to exactly one site, moving one leaves the others where they were, and no site is overfull at the release.

**The release:**

- A bat is counted as safe just when she'd be fed on a bad night, whichever group mate has it with her. If she "goes unfed if Alba misses too", that night does leave her unfed.
- No bad night leaves more of a group unfed than the report's "hardest night" does.
- "No split does better" is proved of the 126 splits that are tried, each with five at the fig. That those stand for all the others is only tested.

**Hints and news:**

- A bat who "could repay it tonight" owes the favor, isn't repaying it as things stand, and would in some seating.
- Those who "would share, but can't reach her" are just the willing bats with food to spare beyond an open gap. That doesn't promise that moving one will be enough.
- A bat who'd go into care has at least one of the three hints, and no other bat has any.
- "No seating is enough" shows just when every seating leaves her short. No seating leaves her short by less than it says, and some seating by just that much.
- A bat who "feeds another first" is within her reach, came home with food to spare, and gives her less than their bond allows. The line names just the others whom that bat feeds, and there's at least one.
- A gift is tagged as making new friends, and two bats as newly willing to share, just when that's so.
- Only tested: that "could repay", "can't reach her" and "feeds another first" show whenever they apply, and the order of the hints and names.

**Advice:**

- At night, the dawn that's foreseen after the advised moves meets the aim, and leaves no bat shorter. No feed is spent.
- No fewer moves would do, and no others that are as few would make more friendships, though counting those is only tested. There's no advice just when no seating would do.
- The friendships that it names are just those that the dawn would gain or lose by it.
- At the release, the advised split fits. No split that fits keeps more safe, at either site and in any order, and none that keeps as many takes fewer bats to move.
- Carrying advice out makes just the moves that it lists, and feeds nobody, ends no night and releases nobody. Undoing it restores the season exactly. Neither does anything if the season has changed meanwhile.
- Only tested: which of several equally good answers is given, the order of the lines and their words, where "Show me how" appears, and that a move closes the advice and ends "Put them back".

**Links:**

- A link's text is read as a season just when it's digits alone, with a value from 1 to 9999, and then it's that season.
- A link begins the very season that playing on from the one before would. Season 9999 is followed by season 1.
- Without a yes, a link replaces a season only if that's just as it began, so no dawn, seating or hand feeding is lost. A save that can't be read counts as a fresh season, and is replaced with no question.
- After its "?", the report's link has a season's number and nothing else, and that number reads back as it was.
- Only tested: finding the number in the address and taking it out, saving at once, the notice, and that a yes begins the link's season. So is that the report's link leads to this page, and that its number and the one at the top are those of the season on the screen.

**The save,** by Stet's experimental model of the page:

- Starting over, starting a new season and leaving your moves for a link each happen only after a yes. No claim rules out some other way to erase a season.
- The move that releases the bats is made only after a yes, and only with the groups that were asked about. Only tested: that the question's words name those groups, that a yes does release them, and that a lifted bat goes back.
- Only tested: that a reload brings back the same season, that a yes is dropped if another tab has played on, that a tab which has fallen behind can't overwrite newer moves, and that each move is saved or warned of.
- A save is checked each time it's read. One that has lost or copied a bat, or is at an impossible stage, gives a fresh season. That the keeper is then told is only tested. Other damage can change past nights with no notice.

## What's only tested

- That the list of splits has each choice of five bats just once.
- Which hunts fail. Three seasons' luck is pinned, since saves depend on it.
- Sharing agrees, gift by gift, with a slow model that hands over one portion at a time.
- On generated bonds, the best split is compared with all 252 that fit, and the hardest night with every pair's, including its tie on gifts. In generated seasons, and in roosts that are thick with friends, the hint about repaying is compared with a search of all 6,720 seatings. So are the other hints on the page, through six seasons of random moves.
- Advice at night is compared with all 6,720 seatings through twelve seasons of random moves, and its ties with every list of up to two moves. Advice at the release is compared with all 252 splits, ties included.
- That advice works by keys and touch, keeps the focus and comes into view. It's in a live region, but no real screen reader was tried. Its speed was measured by hand: the longest search took about 0.1 s, or 0.4 s with the processor slowed fourfold.
- That all nine bats are in view at 390 by 800, and that in a storm each badge is under its giver. On a phone, a stream may pass behind a giver's second badge.
- The stars, the count of friendships and the season's table.
- A computer keeper wins all three stars in the first season, and one who never moves a bat falls short in each of the first five. A one-time search found a three-star plan for each of the 9,999 seasons, and each plan was replayed through these rules. That search knew the whole season's luck, and isn't among the tests.
- That no stray key ends a night. Fifteen ways for a night to begin are each tried in three sizes of window.
- That each move is saved or warned of, on drawn runs of full storage, other tabs' moves, reloads, and saves that are erased or damaged. A real full storage and a real frozen tab were tried by hand.
- That each earlier dawn, the guide and the questions before a release or starting over open at their headings and don't scroll sideways, in three small windows. That "Let them go" never opens under "Release them", in six sizes.
- The contrast of the drawn names, the calendar's moons and the threads, in Chromium's light and dark forced colors, by test/forced_colors.py. No system's own high-contrast theme was tried.
- The notice of a lost season, on saves that are damaged at random. Damage that leaves a possible save, such as another season's number, can't be noticed. The notice is marked as an alert, but no real screen reader was tried.
- The notice of a bad link and a link's question, at every stage. That a click selects the whole of the report's link was checked only by eye.
- That each control makes the right move, and everything that's drawn or written on the page, including which dawn and bonds it's drawn from. The page tests read back the cases, ledger, web, streams, verdicts and table, and try dragging, touch, the keys and held keys, interrupted gestures, two tabs, a tab that has fallen behind, a damaged save and a phone's width. The animations and the look were checked only by eye.

## The code

| In site/src | |
|-|-|
| rules/ | The game, with no vars or views. Start at sharing.stet, whose claims are in fairness.stet. For advice, start at plans.stet |
| game.stet, starting_over.stet | The saved season, and the questions before it's erased |
| arriving.stet | The link that the page was opened by. Its rules are in rules/links.stet |
| attention.stet | Which bat is picked or pointed at, and the focus as a night begins |
| asking.stet | The advice that's showing or was just taken, and where it sends the focus |
| scene/ | The roost's picture, and dragging in it |
| panels/ | The calendar, tonight's cases, the advice, the ledger, the web of trust, the guide and the notices |
| ending/ | The choice of groups, the question before the release, and the report |
| art/ | The drawings |

Only the keeper's choices are saved, and the roost is worked out by replaying them. So a change to the rules also changes any season that's under way.

It uses Stet's look, dialog, tooltips, icons, extra/data_table, and extra/sortable for the release groups. The roost uses only sortable's `dragging`, since bats trade places inside an SVG and aren't rows of a list. It leaves out extra/undo, because each move can be reversed directly until dawn, and a dawn is meant to be final. "Put them back" is a single step, which also has to check that the season is still the one that it was for. Advice is a panel under the roost, and not a dialog or a toast, which would cover the bats that it marks. A notice is the look's `alert` and not a toast, which floats over the page, and on a phone would cover "Wait for dawn" or the bats.
