// Route 1's houses, in the order that the boat reaches them. Most tests of one route use this one.
import ../mail { HouseId }
import ../route { Route }

pub const lindgren: HouseId = 0
pub const holt: HouseId = 1

// The first headland, where Ito has the lighthouse.
pub const baxter: HouseId = 2
pub const ito: HouseId = 3
pub const wrigley: HouseId = 4

pub const okafor: HouseId = 5

// The second headland, where Abbott has the lighthouse.
pub const bixby: HouseId = 6
pub const abbott: HouseId = 7
pub const novak: HouseId = 8

pub const kowalski: HouseId = 9

test "these are route 1's houses" {
  houses = Route.new(1).houses
  ids = [lindgren, holt, baxter, ito, wrigley, okafor, bixby, abbott, novak, kowalski]
  expect ids.map(id => copy houses[id].name).join(" ")
    == "Lindgren Holt Baxter Ito Wrigley Okafor Bixby Abbott Novak Kowalski"
}
