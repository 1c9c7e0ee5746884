fn packed(houses: [HouseId]) -> Mail {
  var mail = Mail.new([1, 2])
  mail.pack(houses)
  mail
}

test "a swap delivers the parcel, and the outgoing letter counts once it's aboard" {
  var mail = packed([1])
  expect mail.swap(1) == some(1)
  expect (mail.delivered(), mail.collected(), mail.has_outgoing(1)) == (1, 0, false)
  mail.unload()
  expect (mail.delivered(), mail.collected(), mail.outgoing_total()) == (1, 1, 2)
}

test "the wrong box earns nothing, and gives the parcel back at the next swap" {
  var mail = packed([4, 3])
  expect mail.swap(3) == some(4) and mail.delivered() == 0
  expect mail.swap(3) == some(3) and mail.delivered() == 1
  expect mail.carried() == [4]
}

test "a second swap leaves a good delivery alone" {
  var mail = packed([3, 4])
  _ = mail.swap(3)
  expect mail.swap(3) is none
  expect mail.is_delivered(3) and mail.carried() == [4]
}

test "an empty hand still collects" {
  var mail = packed([])
  expect mail.swap(2) is none and mail.satchel == [Letter.outgoing(2, :monday)]
}

test "the satchel takes three parcels, and one can be put back" {
  var mail = packed([5, 6, 7])
  expect not mail.pack_or_unpack(8)
  expect mail.pack_or_unpack(5) and mail.pack_or_unpack(8)
  expect mail.carried() == [6, 7, 8]
}

test "only a parcel in the satchel can be taken in hand" {
  var mail = packed([5, 6, 7])
  mail.take_in_hand(7)
  mail.take_in_hand(0)
  expect mail.carried() == [7, 5, 6]
}

test "a parcel comes back even to a full satchel" {
  var mail = packed([4])
  _ = mail.swap(3)
  for house in [5, 6, 7] { expect mail.pack_or_unpack(house) }
  expect mail.swap(3) is none and mail.carried() == [5, 6, 7, 4]
}

fn Mail.next_morning(self, day: Day) -> Mail { Mail.new([1, 2], day, @overnight()) }

fn Mail.pack(edit self, houses: [HouseId]) {
  for house in houses { expect @pack_or_unpack(house) }
}

test "overnight, what was counted leaves, and the rest stays where it is" {
  var mail = packed([1, 4])
  _ = mail.swap(1)
  _ = mail.swap(3)
  mail.unload()
  tuesday = mail.next_morning(:tuesday)
  expect (tuesday.parcel_total(), tuesday.outgoing_total()) == (19, 3)
  expect [1, 4, 5].map(house => bundle_size(tuesday.aboard, house)) == [1, 1, 2]
  expect tuesday.stray_in(3) == some(4) and not tuesday.is_delivered(1)
}

test "overnight, the satchel's parcels go to the rack, and its letters to their own boxes" {
  var mail = packed([1, 4])
  _ = mail.swap(1)
  tuesday = Mail.new([], :tuesday, mail.overnight())
  expect tuesday.satchel.is_empty() and bundle_size(tuesday.aboard, 4) == 2
  expect tuesday.has_outgoing(1) and tuesday.outgoing_total() == 2
}

test "a bundle takes one place and one swap, which collects all of the waiting letters" {
  var mail = packed([]).next_morning(:tuesday)
  mail.pack([5, 6, 1])
  expect not mail.pack_or_unpack(7) and mail.satchel.size == 6
  mail.pack([5])
  mail.take_in_hand(1)
  expect mail.carried() == [1, 6] and mail.swap(1) == some(1)
  mail.unload()
  expect (mail.delivered(), mail.collected(), mail.has_outgoing(1)) == (2, 2, false)
}

test "a whole bundle goes in the wrong box, and comes back with one swap" {
  var mail = packed([]).next_morning(:tuesday)
  mail.pack([4, 5])
  expect mail.swap(3) == some(4) and mail.carried() == [5] and mail.delivered() == 0
  expect mail.swap(3) is none and mail.carried() == [5, 4] and mail.satchel.size == 4
}

// Returns a Tuesday on which house 4's first parcel is in house 3's box.
fn with_a_stray() -> Mail {
  var mail = packed([4])
  _ = mail.swap(3)
  mail.next_morning(:tuesday)
}

test "a parcel that's taken back joins its bundle, which keeps its place" {
  var mail = with_a_stray()
  mail.pack([4, 5])
  expect mail.swap(3) is none and mail.carried() == [4, 5]
  expect mail.swap(4) == some(4) and mail.delivered() == 2 and mail.carried() == [5]
}

test "a box that has its own parcel accepts another" {
  var mail = with_a_stray()
  mail.pack([4])
  expect mail.swap(4) == some(4) and not mail.is_due(4)
  expect mail.swap(3) is none and mail.is_due(4)
  expect mail.swap(4) == some(4) and mail.delivered() == 2 and not mail.is_due(4)
}
