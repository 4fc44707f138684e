import ./bonds { Bonds }
import ./roost { with_lean_bats }
import ./samples { befriend, hung }

// Isla needs three, and Alba, Canela and Eco would each give her one. Their families are hungry
// too.
test "a bat whom only two perches can feed doesn't need the keeper, though a rival may go hungry" {
  var bonds = Bonds()
  for giver in [Bat.alba, :canela, :eco] { bonds.note_grooming(giver, :isla) }
  hungry: List<Bat> = [:bruma, :dulce, :fresa, :isla]
  night = with_lean_bats(bonds, hungry).hunt(hungry)
  var seating = hung([:isla, :alba, :canela, :eco, :greta, :haba])
  expect for_bat(night.until_dawn(seating), :isla) == [:out_of_reach([:eco])]
  seating.set_gap(0, true)
  expect for_bat(night.until_dawn(seating), :isla).is_empty()
}

test "the lines, and the names in each, go by the alphabet and not by who is fed first" {
  var bonds = Bonds()
  for giver in [Bat.alba, :haba] { bonds.note_grooming(giver, :isla) }

  // Haba trusts Greta most, and so feeds her before Alba feeds anyone.
  for _ in 0..3 { befriend(edit bonds, :haba, :greta) }
  befriend(edit bonds, :haba, :eco)
  var together = hung([:isla, :haba, :greta, :eco, :bruma, :alba])
  together.set_gap(0, true)
  night = with_lean_bats(bonds, [:bruma, :isla]).hunt([:bruma, :eco, :greta, :isla])
  dawn = night.until_dawn(together)
  expect dawn.gifts.filter(gift => gift.giver == :haba).map(gift => gift.taker) == [:greta, :eco]
  expect for_bat(dawn, :isla)
    == [:feeds_first(:alba, [:bruma]), :feeds_first(:haba, [:eco, :greta]), :needs_feed(1)]
}

test "a giver who has only one portion left for a friend is named for the one that she fed" {
  var bonds = Bonds()
  befriend(edit bonds, :alba, :eco)
  night = with_lean_bats(bonds, [:eco]).hunt([:bruma, :eco, :fresa])
  dawn = night.until_dawn(hung([:alba, :bruma, :eco]))
  expect reading.gifts_to(dawn, :eco).map(gift => gift.portions) == [1]
  expect for_bat(dawn, :eco) == [:feeds_first(:alba, [:bruma]), :needs_feed(1)]
}
