// Shows how the times of paths combine, across steps in a row and across a choice's options.
part of timing

proof fn path_takes(steps: [Step], picks: [Pick]) {
  require is_path(steps, picks)
  claim some_path_takes(steps, minutes_on(steps, picks))
}

pub proof fn no_steps() {
  claim some_path_takes([], 0) and all_paths_take([], 0, 0)

  path_takes([], [])
}

pub proof fn one_card(card: Card) {
  spec least = if card.is_optional { 0 } else { Int(card.minutes) }
  claim is_exact(RunningTime { shortest: least, longest: card.minutes }, [:card(card)])

  if card.is_optional {
    path_takes([:card(card)], [:do(card.heading)])
    path_takes([:card(card)], [:skip(card.heading)])
  } else {
    path_takes([:card(card)], [])
  }
}

proof fn times_add(first: [Step], first_minutes: Int, rest: [Step], rest_minutes: Int) {
  require some_path_takes(first, first_minutes), some_path_takes(rest, rest_minutes)
  claim some_path_takes(first + rest, first_minutes + rest_minutes)

  prove every a: Route {
    every b: Route {
      if is_path(first, a.picks) and is_path(rest, b.picks) {
        some_path_takes(first + rest, minutes_on(first, a.picks) + minutes_on(rest, b.picks))
      }
    }
  } by {
    paths.joined(first, a.picks, rest, b.picks)
  }
}

proof fn bounds_add(
  first: [Step],
  least: Int,
  most: Int,
  rest: [Step],
  rest_least: Int,
  rest_most: Int,
) {
  require all_paths_take(first, least, most), all_paths_take(rest, rest_least, rest_most)
  claim all_paths_take(first + rest, least + rest_least, most + rest_most)

  prove every route: Route {
    if is_path(first + rest, route.picks) {
      least + rest_least <= minutes_on(first + rest, route.picks) <= most + rest_most
    }
  } by {
    used = paths.picks_used(first, route.picks)
    paths.starts_with_path(first, rest, route.picks)
    paths.joined(first, route.picks[..used], rest, route.picks[used..])
  }
}

proof fn option_time(choice: Choice, index: Size, minutes: Int) {
  require index < choice.options.size, some_path_takes(choice.options[index].steps, minutes)
  claim some_path_takes([:choice(choice)], minutes)

  option = choice.options[index]
  pick = Pick.option(choice.heading, option.heading, index)
  prove every route: Route {
    if is_path(option.steps, route.picks) {
      some_path_takes([:choice(choice)], minutes_on(option.steps, route.picks))
    }
  } by {
    paths.picked(:choice(choice), [pick] + route.picks)
  }
}

proof fn choice_bounds(choice: Choice, least: Int, most: Int) {
  require every option in choice.options { all_paths_take(option.steps, least, most) }
  claim all_paths_take([:choice(choice)], least, most)
}

pub proof fn shortest_adds(first: [Step], first_minutes: Int, rest: [Step], rest_minutes: Int) {
  require is_shortest(first, first_minutes), is_shortest(rest, rest_minutes)
  claim is_shortest(first + rest, first_minutes + rest_minutes)

  times_add(first, first_minutes, rest, rest_minutes)
  prove every route: Route {
    if is_path(first + rest, route.picks) {
      first_minutes + rest_minutes <= minutes_on(first + rest, route.picks)
    }
  } by {
    splits(first, rest, route.picks)
  }
}

pub proof fn shortest_subtracts(first: [Step], first_minutes: Int, rest: [Step], total: Int) {
  require is_shortest(first, first_minutes), is_shortest(first + rest, total)
  claim is_shortest(rest, total - first_minutes)

  prove every route: Route {
    if is_path(rest, route.picks) { total - first_minutes <= minutes_on(rest, route.picks) }
  } by {
    times_add(first, first_minutes, rest, minutes_on(rest, route.picks))
  }

  prove every route: Route {
    if is_path(first + rest, route.picks) and minutes_on(first + rest, route.picks) == total {
      some_path_takes(rest, total - first_minutes)
    }
  } by {
    splits(first, rest, route.picks)
  }
}

// A path through two runs of steps is a path through each, and its minutes are theirs.
proof fn splits(first: [Step], rest: [Step], picks: [Pick]) {
  require is_path(first + rest, picks)

  spec used = paths.picks_used(first, picks)
  claim is_path(first, picks[..used]) and is_path(rest, picks[used..])
  claim minutes_on(first + rest, picks)
    == minutes_on(first, picks[..used]) + minutes_on(rest, picks[used..])
}

proof fn quickest_adds(first: [Step], first_picks: [Pick], rest: [Step], rest_picks: [Pick]) {
  require is_quickest(first, first_picks), is_quickest(rest, rest_picks)
  claim is_quickest(first + rest, first_picks + rest_picks)

  paths.joined(first, first_picks, rest, rest_picks)
  shortest_adds(first, minutes_on(first, first_picks), rest, minutes_on(rest, rest_picks))
}
