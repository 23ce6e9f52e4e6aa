// The words in which each failure is shown.
import epaper { Panel, Picture }

fn refusal_of(limit: Int) -> Text {
  var panel = Panel.new(1, 1)
  panel.set_imbalance_limit(limit) catch refusal { return "{refusal}" }
  "taken"
}

test refusal_of {
  3  => "this ink needs an imbalance_limit of at least 9"
  25 => "this ink is rated for an imbalance_limit of at most 24"
}

fn failure_of<E: Shown>(make: fn() -> Picture fails E) -> Text {
  _ = make() catch failure { return "{failure}" }
  "made"
}

expect failure_of(() => Picture.parse("##\n.x"))
  == "line 2, column 2: expected one of # + - . or a space"

expect failure_of(() => Picture.from_grays(2, 2, [0, 0, 0]))
  == "3 grays don't make a picture of 2 by 2"
