test "two bats trade places, and nobody else moves" {
  var seating = Seating()
  seating.swap(:greta, :isla)
  expect seating.places == [:alba, :isla, :eco, :haba, :bruma, :fresa, :canela, :dulce, :greta]
  expect seating.perch_of(:greta) == 2 and seating.perch_of(:eco) == 0
}

test "closing a gap joins the perches on either side of it" {
  var seating = Seating()
  expect seating.huddles([]).map(huddle => huddle.size) == [3, 3, 3]
  seating.set_gap(1, true)
  expect seating.huddles([:bruma])
    == [[:alba, :greta, :eco], [:haba, :fresa, :canela, :dulce, :isla]]
  seating.set_gap(0, true)
  expect seating.huddles([]).map(huddle => huddle.size) == [9]
  seating.set_gap(1, false)
  expect seating.huddles([]).map(huddle => huddle.size) == [6, 3]
}

test "a saved seating that has lost a bat isn't loaded" {
  saved = json.encode(Seating())
  expect json.try_decode<Seating>(saved) == Seating()
  expect json.try_decode<Seating>(saved.replace("isla", "alba")) is none
}
