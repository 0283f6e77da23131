fn steps(from: Size, to: Size, time: Seconds) -> Walkway {
  Walkway { from, to, time, is_step_free: false, is_one_way: false }
}

fn lift(from: Size, to: Size, time: Seconds) -> Walkway {
  Walkway { ..steps(from, to, time), is_step_free: true }
}

test "a step-free path goes round the stairs" {
  underpass = 2
  layout =
    Layout.new(2, 3, [steps(0, underpass, 30), lift(0, underpass, 90), lift(underpass, 1, 45)])
  expect layout.walk_time(0, 1, :stairs) == 75
  expect layout.walk_time(1, 0, :step_free) == 135
}

test "staying on a platform takes no time, and one without walkways can't be reached" {
  layout = Layout.new(2, 2, [])
  access = each(Access.all)
  expect layout.walk_time(1, 1, access) == 0
  expect layout.walk_time(0, 1, access) is none
}

test "a one-way walkway doesn't lead back" {
  layout = Layout.new(2, 2, [Walkway { ..steps(0, 1, 20), is_one_way: true }])
  expect layout.walk_time(0, 1, :stairs) == 20
  expect layout.walk_time(1, 0, :stairs) is none
}

// The proof that a route exists leaves these out.
test "walkways that take no time don't join up platforms that only steps join" {
  layout = Layout.new(4, 4, [lift(0, 1, 0), steps(1, 2, 0), lift(2, 3, 0)])
  expect [0, 1, 2, 3].map(to => layout.walk_time(0, to, :stairs)) == [0, 0, 0, 0]
  expect [0, 1, 2, 3].map(to => layout.walk_time(0, to, :step_free)) == [0, 0, none, none]
}

test "the longest walkways add up exactly" {
  layout = Layout.new(3, 3, [lift(0, 1, 0xffff_ffff), lift(1, 2, 0xffff_ffff)])
  expect layout.walk_time(0, 2, :step_free) == 0x1_ffff_fffe
}

type Place = Int where 0 <= it < 5

// A walkway between few enough places that generated ones often meet.
data DrawnWalkway { from: Place, to: Place, time: u8, is_step_free: Bool, is_one_way: Bool }

// Tries every path of up to `hops` walkways.
fn quickest_by_search(drawn: [DrawnWalkway], from: Int, to: Int, hops: Int) -> Int? {
  if from == to { return 0 }
  if hops == 0 { return none }
  [0, 1, 2, 3, 4]
    .filter_map(next => {
      first = try drawn
        .filter(
          w => (w.from, w.to) == (from, next) or not w.is_one_way and (w.to, w.from) == (from, next)
        )
        .map(w => Int(w.time))
        .min()
      first + try quickest_by_search(drawn, next, to, hops - 1)
    })
    .min()
}

test "walking times match a search of every path" (drawn: List<DrawnWalkway>) {
  layout = Layout.new(3, 5, drawn.map(w => Walkway {
    from: w.from,
    to: w.to,
    time: w.time,
    is_step_free: w.is_step_free,
    is_one_way: w.is_one_way,
  }))

  level = drawn.filter(way => way.is_step_free)
  for from in 0..3 {
    for to in 0..3 {
      expect layout.walk_time(from, to, :stairs) == quickest_by_search(drawn, from, to, 4)
      expect layout.walk_time(from, to, :step_free) == quickest_by_search(level, from, to, 4)
    }
  }
}
