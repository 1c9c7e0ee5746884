// Where every letter is, and what it earns.
import json { Json }
import ./day { Day }

part proofs/tally

pub const house_count = 10
pub const satchel_room = 3

// Houses are numbered in the order that the route reaches them.
pub type HouseId = Int where 0 <= it < house_count

// The claims on the tally count these.
const every_house: [HouseId] = [0, 1, 2, 3, 4, 5, 6, 7, 8, 9]
const every_day: [Day] = [:monday, :tuesday, :wednesday, :thursday, :friday]

// Each day, each house is sent one parcel, and some have a letter of their own to send. `day` is
// the morning that it came aboard or was posted.
pub type Letter = parcel(to: HouseId, day: Day) | outgoing(from: HouseId, day: Day)

pub fn Letter.is_for(self, house: HouseId) -> Bool {
  // The claims about boxes all call this, so it has one of its own.
  claim result == every_day.any(day => self == :parcel(house, day))

  self is :parcel(to, _) and to == house
}

pub data Posted { letter: Letter, box: HouseId }

// `manifest` lists the letters that the day began with, and `satchel` is in the order of packing.
// One house's parcels in one place are a bundle, which always moves as a whole.
pub type Mail {
  pub readonly manifest: List<Letter>,
  pub readonly aboard: List<Letter>,
  pub readonly satchel: List<Letter>,
  pub readonly posted: List<Posted>,
}
  // No letter is lost or copied.
  claim every letter: Letter {
    @aboard.count(each => each == letter)
        + @satchel.count(each => each == letter)
        + @posted.count(each => each.letter == letter)
      == if @manifest.has(letter) { 1 } else { 0 }
  }

  // An outgoing letter is never in anyone else's box.
  claim every each in @posted {
    if each.letter is :outgoing(from, _) { from == each.box }
  }

// The mail that stays overnight.
pub type Leftovers { pub readonly aboard: List<Letter>, pub readonly posted: List<Posted> }
  // No letter is here twice, and none has been counted.
  // allow(slow-guard): a week has 85 letters, and a large file is refused unread
  claim every letter in @aboard {
    letter is :parcel(_, _)
      and @aboard.count(each => each == letter) == 1
      and @posted.count(each => each.letter == letter) == 0
  }

  // allow(slow-guard): as above
  claim every waiting in @posted {
    @posted.count(each => each.letter == waiting.letter) == 1 and match waiting.letter {
      :parcel(to, _) => to != waiting.box
      :outgoing(from, _) => from == waiting.box
    }
  }

pub Leftovers is Json

pub const no_leftovers = Leftovers { aboard: [], posted: [] }

fn Letter.is_older_than(self, today: Day) -> Bool {
  match self {
    :parcel(_, day) | :outgoing(_, day) => Int(day) < Int(today)
  }
}

pub fn Leftovers.are_older_than(self, today: Day) -> Bool {
  @aboard.all(letter => letter.is_older_than(today))
    and @posted.all(each => each.letter.is_older_than(today))
}

// A new parcel for every house starts aboard, and each of the senders has a new letter waiting in
// its box. The leftovers are where they were left.
pub fn Mail.new(
  senders: [HouseId],
  today: Day = :monday,
  leftovers: Leftovers = no_leftovers,
) -> Mail {
  require leftovers.are_older_than(today)

  claim every letter: Letter {
    result.aboard.has(letter)
      == (leftovers.aboard.has(letter) or letter is :parcel(_, day) and day == today)
  }

  claim every each: Posted {
    result.posted.has(each)
      == (leftovers.posted.has(each)
        or each.letter == :outgoing(each.box, today) and senders.has(each.box))
  }

  // A flag is up for a new letter, or for one that's still waiting.
  claim every house: HouseId {
    result.has_outgoing(house)
      == (senders.has(house)
        or leftovers.posted.any(each => each.letter is :outgoing(from, _) and from == house))
  }

  claim result.satchel.is_empty() and result.delivered() == 0 and result.collected() == 0

  var aboard = leftovers.aboard, posted = leftovers.posted
  for house in 0..house_count {
    // So far, each house has one new parcel aboard, and each sender has one new letter in its box.
    invariant every letter: Letter {
      aboard.count(each => each == letter)
        == leftovers.aboard.count(each => each == letter)
          + if letter is :parcel(to, day) and day == today and to < house { 1 } else { 0 }
    }

    invariant every letter: Letter {
      spec is_new =
        letter is :outgoing(from, day) and day == today and from < house and senders.has(from)
      posted.count(each => each.letter == letter)
        == leftovers.posted.count(each => each.letter == letter) + if is_new { 1 } else { 0 }
    }

    aboard.push(:parcel(house, today))
    if senders.has(house) {
      posted.push(Posted { letter: :outgoing(house, today), box: house })
    }
  }

  Mail { manifest: aboard + posted.map(each => each.letter), aboard, satchel: [], posted }
}

// Returns what's still in the game tomorrow. The satchel's parcels go back to the rack, and its
// outgoing letters to their own boxes.
pub fn Mail.overnight(self) -> Leftovers {
  // Each of the day's letters has been counted or stays, and none does both.
  claim every letter: Letter {
    spec is_counted = match letter {
      :parcel(to, _) => @posted.has(Posted { letter, box: to })
      :outgoing(_, _) => @aboard.has(letter)
    }

    result.aboard.count(each => each == letter) + result.posted.count(each => each.letter == letter)
      == if @manifest.has(letter) and not is_counted { 1 } else { 0 }
  }

  // A parcel in a wrong box stays in that box, and no other parcel is put in one.
  claim every each: Posted {
    if each.letter is :parcel(to, _) {
      result.posted.has(each) == (@posted.has(each) and to != each.box)
    }
  }

  var aboard = @aboard.filter(letter => letter is :parcel(_, _))
  var posted = @posted.filter(each => not each.letter.is_for(each.box))
  spec racked = aboard
  spec boxed = posted
  for done, letter in @satchel {
    // So far, each letter from the satchel has been added once.
    invariant every one: Letter {
      aboard.count(each => each == one) + posted.count(each => each.letter == one)
        == racked.count(each => each == one)
          + boxed.count(each => each.letter == one)
          + @satchel[..done].count(each => each == one)
    }

    invariant every each: Posted {
      posted.has(each)
        == (boxed.has(each)
          or each.letter is :outgoing(from, _)
            and from == each.box
            and @satchel[..done].has(each.letter))
    }

    match letter {
      :parcel(_, _) => aboard.push(letter)
      :outgoing(from, _) => posted.push(Posted { letter, box: from })
    }
  }

  Leftovers { aboard, posted }
}

// Whether this house's box has any of its own parcels.
pub fn Mail.is_delivered(self, house: HouseId) -> Bool {
  // The claims about deliveries call this, so it has one of its own.
  claim result
    == @posted.any(each => each.box == house and each.letter is :parcel(to, _) and to == house)

  @posted.any(each => each.box == house and each.letter.is_for(house))
}

// Whether this house has had nothing yet, or there's more that could be taken to it.
pub fn Mail.is_due(self, house: HouseId) -> Bool {
  not @is_delivered(house) or bundle_size(@aboard, house) > 0 or bundle_size(@satchel, house) > 0
}

// Whether any of this house's parcels is anywhere but in its box.
pub fn Mail.has_undelivered(self, house: HouseId) -> Bool {
  @manifest.any(letter => letter.is_for(house) and not @posted.has(Posted { letter, box: house }))
}

// Whether any of this house's outgoing letters has yet to reach the boat.
pub fn Mail.has_uncollected(self, house: HouseId) -> Bool {
  @manifest.any(
    letter => letter is :outgoing(from, _) and from == house and not @aboard.has(letter)
  )
}

pub fn Mail.has_outgoing(self, house: HouseId) -> Bool {
  @posted.any(each => each.box == house and each.letter is :outgoing(_, _))
}

// Whether this house's bundle is the first one in the satchel.
pub spec fn Mail.has_in_hand(self, house: HouseId) -> Bool {
  @satchel.first_where(letter => letter is :parcel(_, _)) is some(:parcel(to, _)) and to == house
}

pub spec fn Mail.has_stray_in(self, box: HouseId) -> Bool {
  any each in @posted {
    each.box == box and each.letter is :parcel(to, _) and to != box
  }
}

pub spec fn Mail.holds_only_its_own(self, box: HouseId) -> Bool {
  every each in @posted { each.box != box or each.letter.is_for(box) }
}

// Whether this box has all of its own parcels from among these letters.
pub spec fn Mail.holds_its_bundle(self, box: HouseId, letters: [Letter]) -> Bool {
  every letter in letters {
    if letter.is_for(box) { @posted.has(Posted { letter, box }) }
  }
}

// Returns whose bundle was left in this box by mistake.
pub fn Mail.stray_in(self, box: HouseId) -> HouseId? {
  claim (result is not none) == @has_stray_in(box)

  stray =
    try @posted.first_where(each => each.box == box and each.letter is :parcel(to, _) and to != box)
  if stray.letter is :parcel(to, _) { to } else { none }
}

// The score.
pub fn Mail.delivered(self) -> Int {
  claim result == @posted.count(each => each.letter is :parcel(to, _) and to == each.box)

  // A parcel earns one point at most.
  claim result == every_day.sum(day => every_house.count(house => @posted.has(Posted {
    letter: :parcel(house, day),
    box: house,
  })))

  proof each_parcel_scores_once(self)
  @posted.count(each => each.letter.is_for(each.box))
}

// How many of the delivered parcels came aboard today.
pub fn Mail.on_time(self, today: Day) -> Int {
  @posted.count(each => each.letter == :parcel(each.box, today))
}

pub fn Mail.collected(self) -> Int {
  // Each outgoing letter that has reached the boat counts once.
  claim result
    == every_day.sum(day => every_house.count(house => @aboard.has(:outgoing(house, day))))

  proof each_letter_is_collected_once(self)
  @aboard.count(letter => letter is :outgoing(_, _))
}

pub fn Mail.parcel_total(self) -> Int { @manifest.count(letter => letter is :parcel(_, _)) }

pub fn Mail.outgoing_total(self) -> Int { @manifest.count(letter => letter is :outgoing(_, _)) }

pub fn bundle_size(letters: [Letter], house: HouseId) -> Int {
  letters.count(letter => letter.is_for(house))
}

// The houses whose bundles are in the satchel. The first is in hand, and goes in the next box.
pub fn Mail.carried(self) -> List<HouseId> {
  claim every house: HouseId { (result.first() == some(house)) == @has_in_hand(house) }
  claim every house: HouseId {
    result.has(house) == @satchel.any(letter => letter.is_for(house))
  }

  var houses = List<HouseId>()
  for letter in @satchel {
    if letter is :parcel(to, _) { houses.push_unique(to) }
  }

  houses
}

fn remove_bundle(edit letters: List<Letter>, house: HouseId) -> List<Letter> {
  bundle = letters.filter(letter => letter.is_for(house))
  letters.retain(letter => not letter.is_for(house))
  bundle
}

// Moves a bundle from the rack to the satchel, or back if it's already packed. Returns false if the
// satchel has no room for it.
pub fn Mail.pack_or_unpack(edit self, house: HouseId) -> Bool {
  claim @manifest == old @manifest and @posted == old @posted

  if bundle_size(@satchel, house) > 0 {
    @aboard.extend(remove_bundle(edit @satchel, house))
  } else if bundle_size(@aboard, house) > 0 {
    if @carried().size >= satchel_room { return false }
    @satchel.extend(remove_bundle(edit @aboard, house))
  }

  true
}

// Brings a bundle to the front of the satchel, if it's in there.
pub fn Mail.take_in_hand(edit self, house: HouseId) {
  claim @manifest == old @manifest and @posted == old @posted and @aboard == old @aboard

  bundle = remove_bundle(edit @satchel, house)
  @satchel = bundle + @satchel
}

// Takes out whatever isn't addressed to this box, and leaves the bundle that was in hand. A box
// that has its own parcel takes nobody else's, so swapping twice can't spoil a delivery, and nor
// does a box that gives a parcel back. Returns whose bundle was left.
pub fn Mail.swap(edit self, box: HouseId) -> HouseId? {
  claim @manifest == old @manifest and @aboard == old @aboard

  // A point that's been earned is never taken away.
  claim every each in old @posted {
    if each.letter.is_for(each.box) { @posted.has(each) }
  }

  // A point is earned only here, and only with a parcel from the satchel.
  claim every each in @posted {
    (old @posted).has(each) or each.box == box and (old @satchel).has(each.letter)
  }

  // The right bundle always earns all of its points.
  claim if (old self).has_in_hand(box) {
    @is_delivered(box) and @holds_its_bundle(box, old @satchel)
  }

  // All that isn't addressed to this box goes in the satchel, and no other box is touched.
  claim every each in old @posted {
    if each.box == box and not each.letter.is_for(box) { @satchel.has(each.letter) }
  }

  claim every each: Posted {
    each.box == box or @posted.has(each) == (old @posted).has(each)
  }

  // So a parcel in the wrong box comes back with one swap, and that costs no other.
  claim if (old self).has_stray_in(box) {
    every letter in old @satchel { letter.is_for(box) or @satchel.has(letter) }
  }

  // A swap that delivers, or that takes a parcel back, leaves nobody else's mail in the box.
  claim if (old self).has_in_hand(box) or (old self).has_stray_in(box) { @holds_only_its_own(box) }

  // What's returned is whose parcels have moved from the satchel to this box.
  claim every house: HouseId {
    (result == some(house))
      == any each in @posted { each.letter.is_for(house) and not (old @posted).has(each) }
  }

  proof posted_letters_are_not_carried(self)
  in_hand = @carried().first()
  takes_only_its_own = @is_delivered(box) or @stray_in(box) is not none
  while @posted.find_where(each => each.box == box and not each.letter.is_for(box)) is some(at) {
    invariant every letter: Letter {
      if (old @posted).has(Posted { letter, box }) {
        @posted.has(Posted { letter, box }) or @satchel.has(letter)
      }
    }

    invariant every each: Posted {
      each.box == box or @posted.has(each) == (old @posted).has(each)
    }

    @satchel.push(@posted.remove(at).letter)
  }

  house = try in_hand
  if takes_only_its_own and house != box { return none }
  @posted.extend(remove_bundle(edit @satchel, house).map(letter => Posted { letter, box }))
  house
}

// Empties the satchel onto the boat.
pub fn Mail.unload(edit self) {
  claim @manifest == old @manifest and @posted == old @posted and @satchel.is_empty()

  @aboard.extend(@satchel)
  @satchel.clear()
}
