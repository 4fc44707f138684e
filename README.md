# Nine Bats Share Supper

This is a game in a web page. Vampire bats who find a meal will share it with roost mates who didn't. You keep nine of them for twelve nights, and then release them in two groups. Your aim is to build enough trust among them that one bad night leaves nobody out.

It's written in Stet, whose pages are experimental, and it has been tried only in Chromium.

## Running it

    stet run --watch    # serves it at http://127.0.0.1:8080 (needs Node 22.15 or later)
    stet prove          # proves the claims
    stet test           # runs the tests, some of them in Chromium
    stet test --scripts # also checks contrast and the compiled rules (needs Python 3.10 or later)
    stet release        # writes the site to site/dist

The site has to be served at the top of its address, and not from a folder such as "/bats/".

## Your first night

Each night a few bats come home hungry, and the page shows who would feed them as things stand. You decide who hangs near whom.

1. Open the page for the first time. Bruma and Dulce each need one portion. Canela will feed Dulce, but Bruma's case says "Alba would share, but can't reach her."
2. Press Bruma, and then Greta. They trade places, which puts Bruma beside her mother Alba. Her case now says "She'll reach tomorrow".
3. Press "Wait for dawn". The page says "Alba gave Bruma 1 portion" and "Canela gave Dulce 1 portion". Perch mates who were strangers have groomed, and will share from now on.
4. Press "On to night 2".

You could also have saved Bruma by pushing the first two perches together, or by feeding her by hand, though that earns her no trust. If you're stuck, "Show me how" works out the moves. [The rules](#the-rules) are below.

## What's proved

These hold for every input, by the claims in site/src/rules and site/src/app.stet. They're about the answers that the rules give, and not about how the page shows them.

**Sharing** is proved for every dawn, foreseen or past, and for every bad night in the wild.

- It moves whole portions and never changes the total. The gifts account exactly for each bat's gain or loss.
- Food goes only from a bat with some to spare to a hungry one. Nobody gives away what she needs to reach tomorrow, or is given more than she needs.
- A giver feeds a taker at most once a night, and no more than their bond allows. No food crosses an open gap, or passes to or from a bat in care. In the wild, only family and friends at the same site share.
- The same bellies, bonds and reach always give the same gifts, whatever the order along a perch or within a group.
- Givers take their turns as the rules say. In her turn a bat gives all that she's willing and able to, so nobody loses a favor to one whose turn is later.

**Bonds, care and feed**

- Trust, each night's limit, a hunt's result and what survives the journey are as the rules say. Two bats always agree about their past.
- A dawn records one favor for each gift, one grooming for each two perch mates who aren't in care, and nothing else.
- Outside a family there's no favor before grooming, and no night makes a bat willing to give less than she was.
- A bat left hungry at dawn is always in care, and no other bat is. Only a failed hunt can put her there, and she comes back full.
- Hand feeding moves one portion from the supply to the bat who was named, just when she's hungry and there's feed left. It changes no bond. What's left and what was fed always add up to the supply.

**The season**

- Each night starts from what the last dawn left, and only its luck, seating and hand feeding decide how it ends. The luck comes of the season's number alone, and a bat in care can't miss.
- Each dawn is the one that the night foresaw. Short of starting over or leaving the season, no move changes a night that's over, or does anything at the wrong stage.
- Every bat has just one place. A swap moves just the two who were named, and a gap opens or closes only as it's told.

**The release**

- Every bat goes to exactly one site, moving one leaves the others where they were, and no site is overfull at the release.
- A bat is counted as safe just when the rules say that she is. If she "goes unfed if Alba misses too", that night does leave her unfed.
- No bad night leaves more of a group unfed than the report's "hardest night" does.
- "No split does better" is true of the 126 splits that are tried, each with five at the fig.

**Hints and news**

- A bat who'd go into care has at least one of the three hints, and no other bat has any.
- "No seating is enough" shows just when the rules say, with the right number.
- A line about who "can't reach her" or "feeds another first" is true, and names just the right bats, of whom there's at least one.
- A bat who "could repay it tonight" owes the favor, isn't repaying it as things stand, and would in some seating.
- A gift is tagged as making new friends, and two bats as newly willing to share, just when that's so.

**Advice**

- At night, the advised moves meet the aim, leave no bat shorter and spend no feed. No fewer would do, and no others as few have a higher count of new friendships. There's no advice just when no seating would do.
- The friendships that it names are just those that the dawn would gain or lose by it.
- At the release, the advised split fits. No split that fits keeps more safe, at either site and in any order, and none that keeps as many moves fewer bats.
- Carrying advice out makes just the moves that it lists. It feeds nobody, ends no night and releases nobody. Undoing it restores the season exactly. Neither does anything if the season has changed meanwhile.

**Links**

- A link's number is read just as the rules say, and it begins the very season that playing on from the one before would, even from season 9999.
- Without a yes, a link replaces a season only if that's just as it began. A save that can't be read counts as such a season.
- After its "?", the report's link has a season's number and nothing else, and that number reads back as it was.

**Final steps and the save** are proved by Stet's experimental model of the page.

- Starting over, starting a new season and leaving your moves for a link each happen only after a yes. No claim rules out some other way to erase a season.
- The move that releases the bats is made only after a yes, and only with the groups that were asked about.
- A save is checked each time it's read. One that has lost or copied a bat, or is at an impossible stage, gives a fresh season.

## What's only tested

Everything else is only tested. These are the main things.

- **The numbers,** such as five portions and twelve nights. The claims take them from the code, along with who is family and the bats' alphabetical order.
- **The luck.** Three seasons' failed hunts are pinned, since saves depend on them.
- **The best split.** Tests show that the 126 splits stand for all 252 that fit, and check the ties in the hardest night.
- **The hints and the advice.** Tests show that each appears whenever it applies, in the right order and with the right ties, and that friendships are counted rightly. They search all 6,720 seatings, in seasons of random moves. Sharing is compared with a slow model too.
- **The stars and the season's table.** A computer keeper wins all three stars in season 1, and one who never moves a bat falls short in each of the first five.
- **The page.** Tests show that each control makes the right move, that the rules' answers are shown for the right dawn and bonds, and that nothing panics. They try the mouse, touch, held keys, the focus and small windows, and test/forced_colors.py measures contrast.
- **The questions.** Tests check their words, and that a yes takes its step or is dropped.
- **Saving and its notices.** Tests draw runs of full storage, other tabs' moves, reloads, and erased or damaged saves.
- **Links on the page.** Tests cover reading and cleaning the address, saving at once, the notice, and that the report's link leads to the season on the screen.
- **One cause of slowness.** test/quick_rules.py reads the compiled page, and fails if Stet has made any rule track its edits. No test measures time.

The look, the animations, selecting the report's link, a real full storage and a real frozen tab were checked only by hand. So was the speed of advice. Its longest search, which tries every seating and finds no way, took about 0.1 s in the released site, or 0.4 s with the processor slowed fourfold. A one-time search, which knew the luck, found a three-star plan for all 9,999 seasons. Advice and notices are marked for screen readers, but no real one was tried, and nor was a system's own high-contrast theme.

## The rules

SPEC.md leaves the numbers open, so these are this page's choices.

### Nights

- A good hunt fills a bat to five portions, and a day uses three. With fewer than three she's hungry. If she still is at dawn, she's taken into care, misses a night and comes back full.
- Two to four hunts fail each night, by the weather. The first two nights are the same in every season, and the rest follow from the season's number. A bat in care doesn't hunt, so any bad luck of hers passes her by, and fewer fail that night.
- Three bats hang on each perch. You swap two by dragging one onto the other, or by pressing one and then the other. Enter and Space press too, and Escape cancels.
- Food passes along a perch, and between perches that you've pushed together, with the round buttons or by dragging a perch.
- You have six portions of feed for the season, and can take a night's back until its dawn.
- Perch mates groom at dawn. Strangers give each other nothing, bats who have groomed give one portion a night, and family and friends give up to two. Two bats are friends once each has fed the other.
- Trust is 4 for kinship, 1 for having groomed, 1 for owing a favor and 2 for each favor repaid. The most trusting giver goes first. Ties go by the alphabet, first by the giver's name and then by the taker's.

### The release

- After the last night, you split the roost between two sites, each with room for five. Only kinship and repaid favors survive the journey.
- A bat is safe if she's fed whenever she and any one group mate both come home two portions short. A sanctuary night can be worse, since a bat who shared or was fed the night before can be three short, and more hunts can fail.
- There's a star if all nine are safe, one if nobody ever needed care, and one for managing that with half the feed left.

### Hints

Hints take the hand feeding as it stands. A bat who'd go into care has whichever of these three apply, in this order.

1. "Alba would share, but can't reach her" names the willing bats with food to spare beyond an open gap. It doesn't promise that moving one will be enough.
2. "Canela feeds Dulce first" is said of each bat within her reach who came home with food to spare, but gives her less than their bond allows. It names all the others whom that bat feeds. The lines and the names go by the alphabet.
3. "No seating is enough: she needs at least 1 more from you" shows just when every seating leaves her short, and gives the least that any leaves her short by. A seating includes its gaps, and counts even if it leaves another bat hungry. So two bats may each lack this hint, though no one seating feeds both.

After those, a hint says that a bat "could repay it tonight" if that would make a new friendship, and some seating lets her. If it names several, each could, though perhaps not all at once.

### Advice

- "Show me how" goes with each bat who'd go into care, unless no seating is enough, and with each who could repay a favor tonight. It also goes with the choice of groups, when another split does better or a site is overfull.
- At night, advice is the fewest moves that meet the aim, and leave no bat shorter at dawn than she'd be as things stand. Each move swaps two bats, even one in care, or opens or closes one gap. Hand feeding stays as it stands. Of equally short answers, it takes one with the most new friendships at that dawn.
- A tie that's left goes to the list that comes first, compared move by move. A swap comes before a gap, swaps go by the alphabet, and the first gap comes before the last. The swaps are made in the order that they're listed, which matters if a bat is in two of them.
- After the moves come the friendships that the dawn would gain, and then those that it would lose, each by the alphabet.
- At the release, advice moves the fewest bats to reach a split that fits and keeps as many safe as any can, with five at either site. A tie goes to the list of movers that comes first by the alphabet. Each joins the end of her new group.
- Asking changes nothing, and one piece of advice shows at a time. "Do it" makes all of its moves at once. "Not now" or Escape closes it, and so does any move, in this tab or another.
- "Put them back" undoes just what "Do it" did, until the next move. Asking again isn't a move, and nor is closing that answer. Neither advice nor "Put them back" outlasts a reload.

### Final steps

Four steps can't be undone, so each is taken only after a yes. Another tab may play on while the question is up.

- Three of them erase a season: starting over, starting a new season, and following a link that would erase your moves. **That yes is dropped if another tab has left the season different.** It stands if the other tab's moves cancel out, as a swap and a swap back do.
- The fourth is the release. **That yes is dropped if another tab has made any move,** even if its moves cancel out.
- "Release them" names each site's bats by the alphabet and repeats the verdict, and a yes releases just those groups. A bat who's still lifted goes back as the question opens. "Not yet" or Escape changes nothing.

### Links

- The season's number is at the top of the page at every stage. It gives the same luck whether you came by a link or by playing on, and season 9999 is followed by season 1.
- The page's address with "?season=42" on its end opens night 1 of season 42, with the usual seating and feed, and saves that at once. On the end of an address that already has a "?" or a "#", it's ignored.
- If you're playing season 42 already, you carry on where you were, even at its report. If another season is saved that has a dawn, a changed seating or any hand feeding, the link asks first, and without a yes you carry on with that one. A season that's just as it began gives way with no question.
- A number is written in digits alone, and is from 1 to 9999, so "042" is 42. With anything else, or nothing, the page opens as it would with no link, under the notice "That link has no season. They go from 1 to 9999."
- The address loses its "season" as the page opens, so neither a reload nor Back follows the link again. Any other part, such as "&from=chat", is ignored and left there. Of two seasons in one address, the first counts.
- The report gives the link to its own season in full, as text to select and copy. It's the page's address and the season's number, and nothing else.

### Saving

- The season is saved in the browser after every move, and every tab shares it. In a tab that has fallen behind, as a frozen one may, the first move is dropped and the page catches up.
- Each move that the page takes is saved, or you've been warned since its last good save. So a save that fails after a good one warns you again.
- When a save fails, the tab keeps its moves, and saves them with the next move that has room, even if the save was erased or damaged meanwhile. But what another tab has saved stands. The unsaved moves then go, as they would at a reload, and the tab catches up at once, unless it was frozen.
- Another tab's moves go unnoticed if they leave the save just as this tab last saw it, as moves that cancel out do while it's frozen.
- If the save can't be read, the page opens on season 1, under a notice that says so. The first move replaces the save, even one that changes nothing, such as starting over, and the old text is kept in the browser as "season.unread". Both need room, and until then a reload brings the notice back. A page that's already showing a season holds on to it, and shows no notice.
- A link to another season replaces an unreadable save at once, and the notice and "season.unread" are still there. A link to season 1 just carries on with the one that's standing in.
- The notices of a lost season and of a bad link each stay until they're dismissed or a move is made, in this tab or another.
- Damage that leaves a possible save, such as another season's number, can't be noticed, and may change past nights.

### The screen and the focus

- Each gift is a stream in its giver's color. Its badge hangs under the giver, and names the taker. All nine bats are in view at 390 by 800, but on a phone a stream may pass behind a giver's second badge.
- The moons at the top open earlier dawns. Those, the guide and the questions before a release or starting over open at their headings, and never scroll sideways in a window that's 320 or wider. "Let them go" never opens under "Release them".
- When a night begins, or the page opens on one, the page is at its top and the night's heading has the focus. Space and Enter change nothing there, and "Wait for dawn" is one Tab away. At dawn, the button that goes on has the focus. Before the release, "Not yet" has it.
- The focus goes to the advice's heading when you ask, and to the line that says it's done after "Do it". No key does anything there, and the buttons are one Tab away. "Not now" and "Put them back" return it to the "Show me how" that was pressed.
- In a high-contrast theme, light or dark, every name, moon and thread stands out from what's behind it. The web of trust and the calendar take the theme's colors, and a family's thread is dashed.

## The code

Only the keeper's choices are saved, and the roost is worked out by replaying them. So a change to the rules also changes any season that's under way.

If a var holds any of the rules' types, give it a whole new value, and don't edit it in place. Otherwise Stet tracks every edit to those types, so that a panic can undo it, and advice takes about a third longer.

| In site/src | What it has |
|-|-|
| rules/ | The game, with no vars or views. Start at season.stet, and then sharing.stet, whose claims are in fairness.stet. The hints are in hints.stet, and advice starts at plans.stet |
| app.stet | The page, and the claims about its final steps |
| playing.stet | Every move |
| game.stet | What the page reads off the season |
| saving.stet | The save, keeping in step with other tabs, and the workarounds for Stet's storage slot |
| lost_season.stet | When to say that the save couldn't be read |
| fleeting.stet | What counts as a move, and values that last until the next one |
| confirming.stet | The question before a final step, and when its yes is dropped |
| starting_over.stet | The three questions before a season is erased |
| arriving.stet | The link that the page was opened by, whose rules are in rules/links.stet |
| asking.stet | The advice that's showing or was just taken, and where it sends the focus |
| attention.stet | Which bat is picked or pointed at, and sending the focus to the heading |
| words.stet | Phrases that several parts use |
| scene/ | The roost's picture, and dragging in it |
| panels/ | The calendar, the night's news, tonight's cases, the advice, the ledger, the web of trust, the guide and the notices |
| ending/ | The choice of groups, the question before the release, and the report |
| art/ | The drawings |

Tests are beside their subject, in a .tests file of the same name. full_storage.tests and nightfall.tests each follow one rule across the whole page. The page tests share helpers.tests, and the rules' tests share samples.tests, drawn.tests and keeper.tests, in rules/.

The page uses Stet's look, dialog, tooltips, icons, extra/data_table, and extra/sortable for the release groups. It leaves out these parts.

- The roost uses only sortable's `dragging`, since bats trade places inside an SVG and aren't rows of a list.
- There's no extra/undo, because each move can be reversed directly until dawn, and a dawn is meant to be final. "Put them back" is a single step, which also has to check that the season is still the one that it was for.
- Advice is a panel under the roost, since a dialog or a toast would cover the bats that it marks.
- A notice is the look's `alert`, since a toast floats over the page, and on a phone would cover "Wait for dawn" or the bats.
