// Why counting letters is the same as counting each day's houses: there's only one of each letter.
part of mail

proof fn outgoing_by_house(letters: [Letter]) {
  claim letters.count(letter => letter is :outgoing(_, _)) == every_day.sum(
    day => every_house.sum(house => letters.count(each => each == :outgoing(house, day)))
  )

  if letters.size > 0 { outgoing_by_house(letters[..letters.size - 1]) }
}

proof fn deliveries_by_house(posted: [Posted]) {
  claim posted.count(each => each.letter.is_for(each.box)) == every_day.sum(
    day => every_house.sum(
      house => posted.count(each => each == Posted { letter: :parcel(house, day), box: house })
    )
  )

  if posted.size > 0 { deliveries_by_house(posted[..posted.size - 1]) }
}

proof fn each_letter_is_collected_once(mail: Mail) {
  claim mail.aboard.count(letter => letter is :outgoing(_, _))
    == every_day.sum(day => every_house.count(house => mail.aboard.has(:outgoing(house, day))))

  outgoing_by_house(mail.aboard)
  prove every day: Day {
    every_house.sum(house => mail.aboard.count(each => each == :outgoing(house, day)))
      == every_house.count(house => mail.aboard.has(:outgoing(house, day)))
  } by {
    prove every house: HouseId {
      mail.aboard.count(each => each == :outgoing(house, day))
        == if mail.aboard.has(:outgoing(house, day)) { 1 } else { 0 }
    }
  }
}

proof fn each_parcel_scores_once(mail: Mail) {
  claim mail.posted.count(each => each.letter.is_for(each.box))
    == every_day.sum(day => every_house.count(house => mail.posted.has(Posted {
      letter: :parcel(house, day),
      box: house,
    })))

  deliveries_by_house(mail.posted)
  prove every day: Day {
    every_house.sum(
      house => mail.posted.count(each => each == Posted { letter: :parcel(house, day), box: house })
    )
      == every_house.count(house => mail.posted.has(Posted {
        letter: :parcel(house, day),
        box: house,
      }))
  } by {
    prove every house: HouseId {
      spec delivery = Posted { letter: :parcel(house, day), box: house }
      mail.posted.count(each => each == delivery) == if mail.posted.has(delivery) { 1 } else { 0 }
    } by {
      prove mail.posted.count(each => each == Posted { letter: :parcel(house, day), box: house })
        <= mail.posted.count(each => each.letter == :parcel(house, day))
    }
  }
}

proof fn posted_letters_are_not_carried(mail: Mail) {
  claim every each in mail.posted { not mail.satchel.has(each.letter) }
}
