// The real game chooses its routes at random.
import server/scenarios
import ./helpers/machine { on_a_machine, press, screen_of, start_game }

fn expect_varied_routes(titles: [Text]) {
  routes = titles.filter_map(title => (try title.cut_text("Route ").1).cut('\n').0.trim().to_int())
  expect routes.size == titles.size and routes.all(route => 1 <= route <= 9999)
  expect Set.of(routes).size > 1
}

test "twenty starts without --route don't all show the same route" with scenarios {
  on_a_machine(() => expect_varied_routes(List.filled_by(20, _ => screen_of(start_game("")))))
}

test "twenty uses of n don't all show the same route" with scenarios {
  on_a_machine(() => {
    process = start_game(each("", "--route 1"))
    titles = List.filled_by(20, _ => {
      _ = press(process, "1p", until: "Paused")
      press(process, "n", until: "Cast off")
    })

    expect_varied_routes(titles)
  })
}
