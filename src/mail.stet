// Where every letter is, and what it earns.
part proofs/tally

pub const house_count = 10
pub const satchel_room = 3

// Houses are numbered in the order that the route reaches them.
pub type HouseId = Int where 0 <= it < house_count

// The claims on the tally count these.
const every_house: [HouseId] = [0, 1, 2, 3, 4, 5, 6, 7, 8, 9]

// Each house is sent one parcel, and some have a letter of their own to send.
pub type Letter = parcel(to: HouseId) | outgoing(from: HouseId)

pub data Posted { letter: Letter, box: HouseId }

// `manifest` lists the letters that the route began with, and `satchel` is in the order of packing.
pub type Mail {
  pub readonly manifest: List<Letter>,
  pub readonly aboard: List<Letter>,
  pub readonly satchel: List<Letter>,
  pub readonly posted: List<Posted>,
}
  // No letter is lost or copied.
  claim every letter: Letter {
    @aboard.count(each => each == letter)
        + @satchel.count(each => each == letter)
        + @posted.count(each => each.letter == letter)
      == if @manifest.has(letter) { 1 } else { 0 }
  }

// Every parcel starts aboard, and each of the senders has a letter waiting in its box.
pub fn Mail.new(senders: [HouseId]) -> Mail {
  claim every house: HouseId { result.aboard.has(:parcel(house)) }
  claim every house: HouseId { result.manifest.has(:outgoing(house)) == senders.has(house) }
  claim every house: HouseId { result.has_outgoing(house) == senders.has(house) }
  claim result.satchel.is_empty() and result.delivered() == 0 and result.collected() == 0

  var manifest = List<Letter>(), aboard = List<Letter>(), posted = List<Posted>()
  for house in 0..house_count {
    // So far, each house has one parcel aboard, and each sender has one letter in its box.
    invariant every letter: Letter {
      aboard.count(each => each == letter)
        == if letter is :parcel(to) and to < house { 1 } else { 0 }
    }

    invariant every letter: Letter {
      posted.count(each => each.letter == letter)
        == if letter is :outgoing(from) and from < house and senders.has(from) { 1 } else { 0 }
    }

    manifest.push(:parcel(house))
    aboard.push(:parcel(house))
    if senders.has(house) {
      manifest.push(:outgoing(house))
      posted.push(Posted { letter: :outgoing(house), box: house })
    }
  }

  Mail { manifest, aboard, satchel: [], posted }
}

pub fn Mail.is_delivered(self, house: HouseId) -> Bool {
  // The claims about points all call this, so it has one of its own.
  claim result
    == @posted.any(each => each.box == house and each.letter is :parcel(to) and to == house)

  @posted.has(Posted { letter: :parcel(house), box: house })
}

pub fn Mail.has_outgoing(self, house: HouseId) -> Bool {
  @posted.has(Posted { letter: :outgoing(house), box: house })
}

// Whether this house's parcel is the first one in the satchel.
pub spec fn Mail.has_in_hand(self, house: HouseId) -> Bool {
  @satchel.first_where(letter => letter is :parcel(_)) == some(Letter.parcel(house))
}

pub spec fn Mail.has_stray_in(self, box: HouseId) -> Bool {
  any each in @posted { each.box == box and each.letter is :parcel(to) and to != box }
}

pub spec fn Mail.holds_only_its_own(self, box: HouseId) -> Bool {
  every each in @posted { each.box != box or each.letter == :parcel(box) }
}

// Returns whose parcel was left in this box by mistake.
pub fn Mail.stray_in(self, box: HouseId) -> HouseId? {
  claim (result is not none) == @has_stray_in(box)

  stray =
    try @posted.first_where(each => each.box == box and each.letter is :parcel(to) and to != box)
  if stray.letter is :parcel(to) { to } else { none }
}

// The score.
pub fn Mail.delivered(self) -> Int {
  claim result == @posted.count(each => each.letter is :parcel(to) and to == each.box)

  // A house earns one point at most.
  claim result
    == every_house.count(house => @posted.has(Posted { letter: :parcel(house), box: house }))

  proof each_parcel_scores_once(self)
  @posted.count(each => each.letter == :parcel(each.box))
}

pub fn Mail.collected(self) -> Int {
  // It's the number of houses whose own letter has reached the boat.
  claim result == every_house.count(house => @aboard.has(:outgoing(house)))

  proof each_letter_is_collected_once(self)
  @aboard.count(letter => letter is :outgoing(_))
}

pub fn Mail.outgoing_total(self) -> Int { @manifest.count(letter => letter is :outgoing(_)) }

// The houses whose parcels are in the satchel. The first is in hand, and goes in the next box.
pub fn Mail.carried(self) -> List<HouseId> {
  claim every house: HouseId { (result.first() == some(house)) == @has_in_hand(house) }

  @satchel.filter_map(letter => if letter is :parcel(to) { some(to) } else { none })
}

// Moves a parcel from the rack to the satchel, or back if it's already packed. Returns false if the
// satchel has no room for it.
pub fn Mail.pack_or_unpack(edit self, house: HouseId) -> Bool {
  claim @manifest == old @manifest and @posted == old @posted

  parcel = Letter.parcel(house)
  if @satchel.find(parcel) is some(at) {
    @satchel.remove(at)
    @aboard.push(parcel)
  } else if @aboard.find(parcel) is some(at) {
    if @satchel.size >= satchel_room { return false }
    @aboard.remove(at)
    @satchel.push(parcel)
  }

  true
}

// Brings a parcel to the front of the satchel, if it's in there.
pub fn Mail.take_in_hand(edit self, house: HouseId) {
  claim @manifest == old @manifest and @posted == old @posted and @aboard == old @aboard

  at = @satchel.find(:parcel(house)) else return
  @satchel.remove(at)
  @satchel.insert(0, :parcel(house))
}

// Takes out whatever isn't addressed to this box, and leaves the parcel that was in hand. A box
// that has its own parcel takes no other, so swapping twice can't spoil a delivery. A box that
// gives a parcel back takes only its own. Returns what was left.
pub fn Mail.swap(edit self, box: HouseId) -> Letter? {
  claim @manifest == old @manifest and @aboard == old @aboard

  // A point that's been earned is never taken away.
  claim every house: HouseId {
    if (old self).is_delivered(house) { @is_delivered(house) }
  }

  // A point is earned only here, and only with this box's parcel from the satchel.
  claim every house: HouseId {
    if @is_delivered(house) and not (old self).is_delivered(house) {
      house == box and (old @satchel).has(:parcel(box))
    }
  }

  // The right parcel always earns it.
  claim if (old self).has_in_hand(box) { @is_delivered(box) }

  // All that isn't addressed to this box goes in the satchel, and no other box is touched.
  claim every each in old @posted {
    if each.box == box and each.letter != :parcel(box) { @satchel.has(each.letter) }
  }

  claim every each: Posted {
    each.box == box or @posted.has(each) == (old @posted).has(each)
  }

  // A parcel in the wrong box comes back with one swap, and costs no other.
  claim every stray: HouseId {
    if stray != box and (old @posted).has(Posted { letter: :parcel(stray), box }) {
      @satchel.has(:parcel(stray))
        and every letter in old @satchel { letter == :parcel(box) or @satchel.has(letter) }
    }
  }

  // A swap that delivers, or that takes a parcel back, leaves nobody else's mail in the box.
  claim if (old self).has_in_hand(box) or (old self).has_stray_in(box) { @holds_only_its_own(box) }

  // What's returned has moved from the satchel to this box.
  claim if result is some(letter) {
    @posted.has(Posted { letter, box }) and not (old @posted).has(Posted { letter, box })
  }

  proof posted_letters_are_not_carried(self)
  in_hand = @satchel.find_where(each => each is :parcel(_))
  takes_only_its_own = @is_delivered(box) or @stray_in(box) is not none
  while @posted.find_where(each => each.box == box and each.letter != :parcel(box)) is some(at) {
    invariant every letter: Letter {
      if (old @posted).has(Posted { letter, box }) {
        @posted.has(Posted { letter, box }) or @satchel.has(letter)
      }
    }

    invariant every each: Posted {
      each.box == box or @posted.has(each) == (old @posted).has(each)
    }

    @satchel.push(@posted.remove(at).letter)
  }

  at = try in_hand
  if takes_only_its_own and @satchel[at] != :parcel(box) { return none }
  letter = @satchel.remove(at)
  @posted.push(Posted { letter, box })
  letter
}

// Empties the satchel onto the boat.
pub fn Mail.unload(edit self) {
  claim @manifest == old @manifest and @posted == old @posted and @satchel.is_empty()

  @aboard.extend(@satchel)
  @satchel.clear()
}
