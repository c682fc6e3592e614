import random
import testwalks { Criterion, FlowGraph, Obstacle, Options, Plan }
import ./helpers {
  blocked, flow, flow_of, has_goal_inside_impossible, needs_every_walk, options_of, outermost,
  sequences, small_shop, step_counts, walks_of, words_of,
}
import ./model { World }

fn limited(criterion: Criterion, time_limit: Int?) -> Options {
  Options { cover: [criterion], time_limit }
}

fn timed_walks(plan: Plan) -> Text {
  plan.walks.map(walk => "{walk.steps.join("")}={walk.time}").sorted().join(" ")
}

test "a walk may take exactly the limit, and what needs more is too long" {
  five = small_shop(limited(:edge_pairs, 5))
  expect timed_walks(five) == "hcicp=5 hicp=4"
  expect blocked(five) == [("hcp", :has_impossible_sequence), ("ici", :too_long(6))]

  six = small_shop(limited(:edge_pairs, 6))
  expect timed_walks(six) == "hcicp=5 hicicp=6"
  expect blocked(six) == [("hcp", :has_impossible_sequence)]
  expect small_shop(limited(:edge_pairs, 7)) == small_shop(limited(:edge_pairs, none))
}

test "the time that's needed counts the way round an impossible sequence" {
  plan = small_shop(limited(:edges, 4))
  expect timed_walks(plan) == "hicp=4"
  expect blocked(plan) == [("hc", :too_long(5)), ("ci", :too_long(5))]
}

test "a submitted walk may be over the limit, and what it covers isn't too long" {
  plan = small_shop(Options { ..limited(:edge_pairs, 4), already_run: sequences("hcicicp") })
  expect plan.already_run.map(walk => walk.time) == [7]
  expect timed_walks(plan) == "hicp=4"
  expect blocked(plan) == [("hcp", :has_impossible_sequence)]
}

test "the quickest walk needn't have the fewest steps" {
  graph = flow("sw wm sa ab bm mf", "s", "f")
  options = Options { cover: [:edges], times: [("w", 10)] }
  plan = graph.plan(Options { ..options, time_limit: 5 })
  expect timed_walks(plan) == "sabmf=5"
  expect blocked(plan) == [("sw", :too_long(13)), ("wm", :too_long(13))]
  expect "{plan.uncoverable[0].reason}" == "the quickest walk through it takes 13"
  expect timed_walks(graph.plan(options)) == "sabmf=5 swmf=13"
}

test "what fits is covered though it's part of what doesn't, and too long is the last reason" {
  graph = flow("xs sf sd", "xs", "f")
  two = graph.plan(Options { time_limit: 2 })
  expect timed_walks(two) == "sf=2"
  expect blocked(two) == [
    ("xs", :too_long(3)),
    ("sd", :no_way_to_a_finish),
    ("xsf", :too_long(3)),
    ("xsd", :no_way_to_a_finish),
  ]

  one = graph.plan(Options { time_limit: 1 })
  expect one.walks.is_empty()
  expect blocked(one) == blocked(two)[..1] + [("sf", :too_long(2))] + blocked(two)[1..]
}

test "a long way back is taken only if there's time for it" {
  graph = flow("la ad lb bd lc cd d0 01 12 23 34 45 56 67 78 89 9l", "l", "d")
  short = graph.plan(Options { cover: [:edges], time_limit: 15 })
  expect timed_walks(short) == "lad=3 lbd=3 lcd=3"
  expect short.uncoverable.map(each => each.reason) == List.filled(11, Obstacle.too_long(16))

  long = graph.plan(Options { cover: [:edges], time_limit: 16 })
  expect long.uncoverable.is_empty()
  expect long.walks.map(walk => walk.time).sorted() == [3, 16]
}

test "a limit just under the longest walk can give a very different plan" {
  graph = flow("lp pd lq qd lr rd d0 01 12 23 34 45 56 67 78 89 9l", "l", "d")
  unlimited = graph.plan(Options { cover: [:edges] })
  expect step_counts(unlimited) == [29] and unlimited.uncoverable.is_empty()
  expect graph.plan(Options { cover: [:edges], time_limit: 29 }) == unlimited

  under = graph.plan(Options { cover: [:edges], time_limit: 28 })
  expect step_counts(under) == [3, 16] and under.uncoverable.is_empty()
}

test "a higher limit can give more walks" {
  graph = flow("aa ba ab af", "a", "f")
  options = Options { cover: [:edge_pairs], impossible: sequences("baf") }
  nine = graph.plan(Options { ..options, time_limit: 9 })
  ten = graph.plan(Options { ..options, time_limit: 10 })
  expect step_counts(nine) == [9] and step_counts(ten) == [4, 10]
  expect blocked(nine) == [("baf", :has_impossible_sequence)] and blocked(ten) == blocked(nine)
}

test "a walk of one step needs its node's time" {
  graph = flow("sf", "sh", "fh")
  four = graph.plan(Options { times: [("h", 5)], time_limit: 4 })
  expect words_of(four.requirements) == ["sf", "h"]
  expect timed_walks(four) == "sf=2" and blocked(four) == [("h", :too_long(5))]

  five = graph.plan(Options { times: [("h", 5)], time_limit: 5 })
  expect timed_walks(five) == "h=5 sf=2" and five.uncoverable.is_empty()
}

test "a time limit is exact even if it doesn't fit in 32 bits" {
  chain = FlowGraph.new(List.filled_by(4_999, n => ("{n}", "{n + 1}")), ["0"], ["4999"])
  options = Options { cover: [:edges], times: List.filled_by(5_000, n => ("{n}", 1_000_000)) }
  needs = 5_000_000_000
  enough = chain.plan(Options { ..options, time_limit: needs })
  expect enough.walks.map(walk => walk.time) == [needs] and enough.uncoverable.is_empty()

  short = chain.plan(Options { ..options, time_limit: needs - 1 })
  expect short.walks.is_empty()
  expect short.uncoverable.map(each => each.reason) == List.filled(4_999, Obstacle.too_long(needs))
}

const shop_links = """
  home search item cart login
  login home forgot login
  forgot login
  search search item home
  item cart search reviews
  reviews item
  cart item address home
  address shipping cart
  shipping payment address
  payment review declined shipping
  declined payment cancelled
  review done cart
  """

// Each line of the links has a screen, and then those that it leads to.
fn large_shop(time_limit: Int?) -> Plan {
  edges = shop_links.lines().flat_map(line => {
    names = line.words().map(name => "{name}")
    names[1..].map(to => (copy names[0], copy to))
  })

  FlowGraph.new(edges, ["home"], ["done", "cancelled"])
    .plan(Options { impossible: [["home", "cart", "address"]], time_limit })
}

fn too_long(plan: Plan) -> List<(Int, Text)> {
  plan.uncoverable.filter_map(each => {
    :too_long(needs) = each.reason else return none
    (needs, plan.requirements[each.requirement].join(">"))
  })
}

test "a shop of 14 screens takes few walks of 30 steps" {
  plan = large_shop(30)
  expect too_long(plan).is_empty() and plan.walks.size <= 27
  expect plan.walks.all(walk => walk.steps.size <= 30)
}

test "nine requirements in the shop of 14 screens need more than 20 steps" {
  expect too_long(large_shop(20)).size == 9
  expect too_long(large_shop(20)).max()
    == (25, "declined>payment>shipping>address>cart>item>search>home>login>forgot")
}

test "a limit just under the longest walk costs no more walks in the shop of 14 screens" {
  expect large_shop(none).walks.map(walk => walk.time).max() == 359
  expect large_shop(358).walks.size == large_shop(none).walks.size
}

test "a walk that has to take some way in or out is filled before it leaves the loop" {
  graph = flow("xh yh ha ah hb bh hc ch hd dh hf hg", "xy", "fg")
  plan = graph.plan(Options { cover: [:edges], time_limit: 7 })
  expect plan.walks.map(walk => walk.time) == [7, 7]
}

data LimitedJob { world: World, options: Options, unlimited: Plan }

// The limit is at most just over the longest walk's time, and is often just what some path needs.
fn random_limited_job(seed: u64) -> LimitedJob {
  var rng = random.new(seed), world = model.random_world(edit rng, 6)
  world.add_lone_nodes(edit rng)
  world.add_impossible(edit rng)
  world.add_already_run(edit rng)
  world.add_stopped_early(edit rng)
  world.add_times(edit rng)
  var cover = Criterion.all.filter(_ => rng.below(2) == 0)
  if cover.is_empty() { cover = [:edges] }
  options = Options { ..options_of(world), cover }
  unlimited = flow_of(world).plan(options)
  longest = unlimited.walks.map(walk => walk.time).max() else 1
  needs = words_of(unlimited.requirements).filter_map(path => world.least_time(path))
  near = [longest, 1 + rng.below(longest), rng.choice(needs) else 1][rng.below(3)]
  time_limit = max(1, near + rng.below(3) - 1)
  LimitedJob { world, options: Options { ..options, time_limit }, unlimited }
}

test "a limited plan covers what fits, and gives the model's least time for the rest" (seed: u64) {
  LimitedJob { world, options, unlimited } = random_limited_job(seed)
  limit = options.time_limit else panic("each job has one")
  plan = flow_of(world).plan(options)
  expect plan.requirements == unlimited.requirements and plan.already_run == unlimited.already_run
  for walk in walks_of(plan) {
    expect world.is_allowed_walk(walk) and world.time_of(walk) <= limit
  }

  var expected = List<(Text, Obstacle)>()
  for path in words_of(plan.requirements) {
    if world.has_run(path) { continue }
    match world.least_time(path) {
      none => expected.extend(blocked(unlimited).filter(each => each.0 == path))
      some(needs) if needs > limit => expected.push((path, :too_long(needs)))
      some(_) => expect walks_of(plan).any(walk => walk.contains(path))
    }
  }

  expect blocked(plan) == expected
}

test "no walk of a limited plan can be dropped" (seed: u64) {
  LimitedJob { world, options, .. } = random_limited_job(seed)
  expect needs_every_walk(world, flow_of(world).plan(options))
}

test "if the plan without a limit fits, it's the plan" (seed: u64) {
  LimitedJob { world, options, unlimited } = random_limited_job(seed)
  time_limit = unlimited.walks.map(walk => walk.time).max() else 1
  expect flow_of(world).plan(Options { ..options, time_limit }) == unlimited
}

// The flow sends one walk through the slow "x", for an edge that another turns out to cover.
test "a walk that's over the limit doesn't matter if it's spare" {
  graph = flow("sf sx xa sq qa ab bf be", "s", "f")
  options = Options {
    cover: [:edges],
    impossible: sequences("qabe"),
    already_run: sequences("sxa"),
    times: [("x", 10)],
  }

  expect walks_of(graph.plan(options)) == ["sf", "sqabf"]
  expect graph.plan(Options { ..options, time_limit: 5 }) == graph.plan(options)
}

// The plan without a limit is kept if it fits, and it can have more walks than it needs if a goal
// is inside an impossible sequence.
test "no walk has time left to go on with the whole of a later one" (seed: u64) {
  LimitedJob { world, options, .. } = random_limited_job(seed)
  limit = options.time_limit else panic("each job has one")
  plan = flow_of(world).plan(options)
  walks = walks_of(plan)
  open = words_of(plan.requirements).filter(path => {
    walks.any(walk => walk.contains(path)) and not world.has_run(path)
  })

  if has_goal_inside_impossible(world, outermost(open)) { return }
  for index, first in walks {
    for second in walks[index + 1..] {
      var joined: List<Text> = [first + second]
      if first.ends_with(second[..1]) { joined.push(first + second[1..]) }
      expect not joined.any(walk => world.is_allowed_walk(walk) and world.time_of(walk) <= limit)
    }
  }
}
