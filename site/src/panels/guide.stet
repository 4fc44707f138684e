// The rules, in the keeper's words.
import widgets/dialog
import ../art/drops { Gauge }
import ../art/bat { Portrait }

pub view Guide(on.close) {
  <dialog.Dialog class="guide" aria-label="The keeper's guide" on.close={on.close()}>
    <header>
      <Portrait bat={:haba}/>
      <h2 tabindex="-1" autofocus>"The keeper's guide"</h2>
    </header>
    <p>
      "Vampire bats really do this: one who has found a meal will share it with a roost mate who hasn't. "
      "You have twelve nights to build enough trust among nine of them that one bad night leaves nobody out."
    </p>
    <h3>"Bellies"</h3>
    <svg viewBox="-110 -12 220 24" width="330" aria-hidden="true">
      <text x="-44" y="4" text-anchor="end">"what she needs"</text>
      <Gauge belly={5}/>
      <text x="44" y="4">"what she'll share"</text>
    </svg>
    <p>
      "A good hunt fills a bat to five portions, and each day uses three. She never gives those three away. "
      "A bat with fewer at dawn is taken into care, and misses a night."
    </p>
    <h3>"Trust"</h3>
    <ol>
      <li>
        <b>"Strangers"</b> " share nothing. Hang them on one perch, and they'll groom at dawn."
      </li>
      <li><b>"Bats who've groomed"</b> " will give each other one portion a night."</li>
      <li>
        <b class="favor">"A favor"</b> " is remembered, and moves the giver up the other's list."
      </li>
      <li>
        <b class="friend">"A repaid favor"</b>
        " makes two bats friends. Like "
        <b class="kin">"family,"</b>
        " friends give all they can spare."
      </li>
    </ol>
    <p>
      "Those who trust most feed each other first. So to give a new friendship its chance, "
      "you may have to keep a hungry bat away from her family."
    </p>
    <h3>"Your part"</h3>
    <p>
      "Drag a bat onto another to swap them, or press one and then the other. "
      "Food passes along a perch, and between perches that you've pushed together. "
      "You have six portions of feed for the season, but a bat that you feed owes nobody a favor."
    </p>
    <p>
      "If you're stuck, "
      <b>"Show me how"</b>
      " finds the fewest moves that would save a bat, repay a favor or make the best split. "
      "Asking costs no star, and you can put them back if you don't like the result."
    </p>
    <h3>"The release"</h3>
    <p>
      "In the wild, only family and friends share. A bat is safe if she'd be fed when she and any one "
      "group mate both come home two portions short. There's a star for keeping all nine safe, another if "
      "nobody ever needs care, and a third for doing that with half the feed left."
    </p>
    <h3>"Links"</h3>
    <p>
      "A season's number always brings the same luck. To compare stars with another keeper, send the link "
      "in your report. Or put "
      <b>"?season=42"</b>
      " on the end of this page's address, with any number from 1 to 9999. "
      "A link asks first if it would erase your moves."
    </p>
    <footer><button class="primary" on.click={on.close()}>"Back to the bats"</button></footer>
  </dialog.Dialog>
}
