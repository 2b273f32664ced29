import random
import ./festival { Journey }
import ./positions { everyone_at, move_of, played, random_move }

fn Game.why_not(self, hundreds: Int, action: Action) -> Refusal? {
  @refusal(move_of(self, hundreds, action))
}

test "a chariot stands while it's a hundred short" {
  game = played(everyone_at(5), [(9, :pull(:taladhwaja)), (4, :pull(:taladhwaja))])
  expect game.hands(:taladhwaja) == 13 and game.road == Road.new()
  expect game.score(:you) == 0 and Journey.out.leader(game) is none
}

test "it rolls with exactly enough hands, and both sides' pullers retire" {
  game = played(everyone_at(5), [(9, :pull(:taladhwaja)), (5, :pull(:taladhwaja))])
  expect game.hands(:taladhwaja) == 0 and game.road.posts == [8, 2, 0]
  expect game.score(:you) == 9 and game.score(:rival) == 5 and Journey.out.leader(game) == :you
  expect game.why_not(9, :walk(6)) == :already_retired
  expect game.why_not(20, :pull(:taladhwaja)) == :out_of_reach
}

test "a crowd that's larger than it need be all get their turn" {
  game = played(everyone_at(5), [(12, :pull(:taladhwaja)), (20, :pull(:taladhwaja))])
  expect game.score(:you) == 12 and game.score(:rival) == 20 and Journey.out.leader(game) == :rival
}

test "small parties walk further than large crowds" {
  (hundreds, furthest) = each((2, 3), (5, 3), (6, 2), (10, 2), (11, 1), (20, 1))
  expect everyone_at(0).why_not(hundreds, :walk(furthest)) is none
  expect everyone_at(0).why_not(hundreds, :walk(furthest + 1)) == :too_far
}

test "a group can only turn round once a chariot has rolled" {
  game = played(everyone_at(3), [(2, :walk(5)), (9, :pull(:darpadalana))])
  expect game.why_not(2, :walk(4)) == :turning_round
  expect played(game, [(3, :pull(:darpadalana)), (2, :walk(4))]).why_not(2, :walk(4)) is none
}

expect everyone_at(6).why_not(2, :walk(7)) == :no_rope_that_way
expect everyone_at(1).why_not(2, :walk(0)) == :no_rope_that_way
expect everyone_at(1).why_not(2, :walk(1)) == :already_there
expect everyone_at(1).refusal(Move { group: 13, action: :walk(2) }) == :not_your_turn

test "a group that has taken a rope keeps it" {
  game = played(everyone_at(5), [(2, :pull(:taladhwaja)), (2, :walk(6))])
  expect game.why_not(2, each(Action.walk(6), Action.pull(:taladhwaja))) == :already_holding
}

// The rules again, as a player would keep them on paper. It shares nothing with Game.
data Party { id: Int, side: Int, people: Int, post: Int, facing: Int = 0 }
data Cart { post: Int, needs: Int, pullers: List<Party> = [] }
data Model { waiting: List<Party>, carts: List<Cart>, happy: [Int; 2], side: Int }

fn Model.new(yours: [Post], his: [Post]) -> Model {
  posts = yours + his
  sizes = [200, 300, 400, 500, 600, 700, 800, 900, 1000, 1100, 1200, 1500, 2000]
  Model {
    waiting: List.filled_by(26, id => Party {
      id,
      side: id / 13,
      people: sizes[id % 13],
      post: posts[id],
    }),
    carts: [
      Cart { post: 4, needs: 1400 },
      Cart { post: 2, needs: 1200 },
      Cart { post: 0, needs: 1600 },
    ],
    happy: [0, 0],
    side: 0,
  }
}

fn Cart.ropes(self) -> List<Int> { [@post + 1, @post + 2].filter(post => post <= 12) }

fn Model.moves(self) -> List<Move> {
  ropes = @carts.flat_map(cart => cart.ropes())
  var moves = List<Move>()
  for party in @waiting.filter(party => party.side == @side) {
    for index, cart in @carts {
      if cart.ropes().has(party.post) {
        moves.push(Move { group: party.id, action: :pull(Chariot.all[index]) })
      }
    }

    stride = if party.people <= 500 { 3 } else if party.people <= 1000 { 2 } else { 1 }
    for step in -stride..=stride {
      to = party.post + step
      if step != 0 and step * party.facing >= 0 and ropes.any(rope => (rope - to) * step >= 0) {
        moves.push(Move { group: party.id, action: :walk(to) })
      }
    }
  }

  moves
}

fn Model.play(edit self, move: Move) {
  party = @waiting.remove(@waiting.find_where(party => party.id == move.group) else panic("gone"))
  match move.action {
    :walk(post) => @waiting.push(Party { ..party, post, facing: post - party.post })
    :pull(chariot) => @carts[Int(chariot)].pullers.push(party)
  }

  for edit cart in @carts {
    if cart.pullers.sum(puller => puller.people) < cart.needs { continue }
    for puller in cart.pullers { @happy[puller.side] += puller.people }
    cart.pullers.clear()
    cart.post = min(cart.post + 4, 12)
    for edit other in @waiting { other.facing = 0 }
  }

  if @waiting.any(other => other.side != @side) { @side = 1 - @side }
}

test "any game agrees with the paper model, and ends with every chariot at the last post" (
  yours: [Post; 13],
  his: [Post; 13],
  seed: u32,
) {
  var game = Game.new(yours, his), model = Model.new(yours, his), rng = random.new(seed)
  while not game.is_over() {
    moves = game.legal_moves()
    expected = model.moves()
    expect moves.size == expected.size and expected.all(move => moves.has(move))

    move = random_move(game, edit rng)
    game.play(move)
    model.play(move)
    expect [100 * game.score(:you), 100 * game.score(:rival)] == model.happy
    for index, cart in model.carts { expect game.road.posts[index] == cart.post }
  }

  expect game.road.posts == [12, 12, 12] and game.legal_moves().is_empty()
}

test "with places changed, each can play as the other did, and gets the other's score" (
  yours: [Post; 13],
  his: [Post; 13],
  seed: u32,
) {
  var out = Game.new(yours, his), rng = random.new(seed)
  var home = out.with_places_changed()
  expect home == Game.new(his, yours, :rival) and home.turn is :rival
  while not out.is_over() {
    move = random_move(out, edit rng)
    expect home.legal_moves().size == out.legal_moves().size
    home.play(move_of(home, out.groups[move.group].hundreds, move.action))
    out.play(move)
    expect home.score(:you) == out.score(:rival) and home.score(:rival) == out.score(:you)
  }

  expect home.is_over()
}
