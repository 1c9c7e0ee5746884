fn packed(houses: [HouseId]) -> Mail {
  var mail = Mail.new([1, 2])
  for house in houses { expect mail.pack_or_unpack(house) }
  mail
}

test "a swap delivers the parcel, and the outgoing letter counts once it's aboard" {
  var mail = packed([1])
  expect mail.swap(1) == some(Letter.parcel(1))
  expect (mail.delivered(), mail.collected(), mail.has_outgoing(1)) == (1, 0, false)
  mail.unload()
  expect (mail.delivered(), mail.collected(), mail.outgoing_total()) == (1, 1, 2)
}

test "the wrong box earns nothing, and gives the parcel back at the next swap" {
  var mail = packed([4, 3])
  expect mail.swap(3) == some(Letter.parcel(4)) and mail.delivered() == 0
  expect mail.swap(3) == some(Letter.parcel(3)) and mail.delivered() == 1
  expect mail.carried() == [4]
}

test "a second swap leaves a good delivery alone" {
  var mail = packed([3, 4])
  _ = mail.swap(3)
  expect mail.swap(3) is none
  expect mail.is_delivered(3) and mail.carried() == [4]
}

test "an empty hand still collects" {
  var mail = packed([])
  expect mail.swap(2) is none and mail.satchel == [Letter.outgoing(2)]
}

test "the satchel takes three parcels, and one can be put back" {
  var mail = packed([5, 6, 7])
  expect not mail.pack_or_unpack(8)
  expect mail.pack_or_unpack(5) and mail.pack_or_unpack(8)
  expect mail.carried() == [6, 7, 8]
}

test "only a parcel in the satchel can be taken in hand" {
  var mail = packed([5, 6, 7])
  mail.take_in_hand(7)
  mail.take_in_hand(0)
  expect mail.carried() == [7, 5, 6]
}

test "a parcel comes back even to a full satchel" {
  var mail = packed([4])
  _ = mail.swap(3)
  for house in [5, 6, 7] { expect mail.pack_or_unpack(house) }
  expect mail.swap(3) is none and mail.carried() == [5, 6, 7, 4]
}
