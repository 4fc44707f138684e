# Nine Bats Share Supper

A game in a web page. You keep nine vampire bats for twelve nights, and build enough trust among them that one bad night leaves nobody out. It's written in Stet, whose pages are experimental, and has been tried only in Chromium.

    stet run --watch    # serves it at http://127.0.0.1:8080 (needs Node 22.15 or later)
    stet prove          # proves the claims
    stet test           # runs the tests, some of them in Chromium
    stet release        # writes the site to site/dist

## How to play

Each night a few bats come home hungry, and the page shows who would feed them as things stand.

- **Swap two bats** by dragging one onto the other, or by pressing one and then the other. Enter and Space press too, and Escape cancels.
- **Push perches together** with the round buttons, or by dragging a perch, so that food can pass between them.
- **Hand feed** a bat from the season's six portions. You can take them back until dawn.
- **Wait for dawn** to see who gave what to whom. The moons at the top open earlier dawns.

After the last night you split the roost between two release sites. The season is saved in the browser after every move.

## The rules

The brief leaves the numbers open, so these are this page's choices.

- A good hunt fills a bat to five portions, and a day uses three. With fewer than three she's hungry. If she still is at dawn, she's taken into care, misses a night and comes back full.
- Perch mates groom at dawn. Strangers give each other nothing, bats who have groomed give one portion a night, and family and friends give up to two. Two bats are friends once each has fed the other.
- Trust is 4 for kinship, 1 for having groomed, 1 for owing a favor and 2 for each favor repaid. The most trusting giver goes first, and ties go by the alphabet.
- Two to four hunts fail each night, by the weather. The first two nights are the same in every season, and the rest follow from the season's number, whatever the keeper does.
- Each release site has room for five, and only family and friendship survive the journey. A bat is safe if she's fed whenever she and any one group mate both come home two portions short.
- There's a star if all nine are safe, one if nobody ever needed care, and one for managing that with half the feed left.

## What's proved

These hold for every input, by the claims in site/src/rules.

- **Sharing moves whole portions, and never changes the roost's total.** The list of gifts accounts exactly for each bat's gain or loss.
- **A bat never gives away what she needs to reach tomorrow,** so no giver ends up in care that dawn. Nobody is given more than she needs.
- **A bat chooses by kinship and remembered favors.** No gift is more than the bond allows, or goes to a bat out of reach. A giver never passes over a hungry bat for one she trusts less, and nobody stays hungry beside a willing bat with food to spare, unless that bat has given her its limit. The trust score, the recording of grooming and favors, and which perches are within reach are only tested.
- **A bat left dangerously hungry at dawn is always in care,** and no other bat is. She's full again the next night.
- Hand feeding moves one portion from the supply to the roost, only for a hungry bat, and changes no bond.
- Every bat has one place on a perch, and goes to exactly one site. No site is overfull at the release.
- The check on a bat's safety passes just when no pairing with a group mate leaves her unfed. Counting the safe bats, and finding the best split and the hardest night, are only tested.

## What's only tested

- Sharing agrees with a slow model that hands over one portion at a time, and each dawn is what the night foresaw.
- A computer keeper wins all three stars in the first season, and one who never moves a bat falls short in each of the first five. Whether every later season can be won outright isn't known.
- Everything that's drawn or written on the page. The page tests read back the cases, ledger, web, streams, verdicts and table, and try dragging, touch, the keys, interrupted gestures, two tabs, a damaged save and a phone's width. The animations and the look were checked only by eye.

## The code

| In site/src | |
|-|-|
| rules/ | The game, with no vars or views. Start at sharing.stet |
| game.stet, attention.stet | The saved season, and which bat is picked |
| scene/ | The roost's picture, and dragging in it |
| panels/ | The calendar, tonight's cases, the ledger, the web of trust and the guide |
| ending/ | The choice of groups, and the report |
| art/ | The drawings |

Only the keeper's choices are saved, and the roost is worked out by replaying them. So a change to the rules also changes any season that's under way.

It uses Stet's look, dialog, tooltips, icons, extra/data_table, and extra/sortable for the release groups. The roost uses only sortable's `dragging`, since bats trade places inside an SVG and aren't rows of a list. It leaves out extra/undo, because each move can be reversed directly until dawn, and a dawn is meant to be final.
