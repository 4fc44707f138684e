// Generated bonds in which every pair has a past, since a list of events leaves most as strangers.
import ./bats { Bat }
import ./bonds { Bonds }

pub type Favors = Int where 0 <= it <= 3
pub type Past = strangers | groomed | fed(done: Favors, had: Favors)

// One for each pair of bats.
pub type Pasts = [Past; 36]

pub fn bonds_from(pasts: Pasts) -> Bonds {
  var bonds = Bonds()
  for at, (bat, other) in bats.pairs(Bat.all) {
    if pasts[at] is not :strangers { bonds.note_grooming(bat, other) }
    :fed(done, had) = pasts[at] else continue
    for _ in 0..done { bonds.note_favor(bat, other) }
    for _ in 0..had { bonds.note_favor(other, bat) }
  }

  bonds
}
