import sim

with Holds = HoldQueue.new()

fn path_of(written: Str) -> List<Name> {
  names.resolve([], written) catch e { panic("{e}") }
}

fn inside(folder: Str) -> Need { Need { folders: [path_of(folder)] } }

fn moving(moved: Str) -> Need { Need { folders: [], moved: path_of(moved) } }

// The needs come a second apart, and each one's work takes ten. Returns the second when each began.
fn starts_of(needs: [Need]) -> List<Int> {
  first = Clock.monotonic()
  tasks.map_index(needs.size, at => {
    _ = tasks.sleep(1s * at)
    with_hold(needs[at], () => {
      began = Clock.monotonic() - first
      _ = tasks.sleep(10s)
      began.seconds()
    })
  })
}

test "a move and work in what it moves wait for each other" {
  work = inside(each("s/d", "s/d/e"))
  expect starts_of([work, moving("s/d")]) == [0, 10]
  expect starts_of([moving("s/d"), work]) == [0, 10]
}

test "nothing else waits" {
  needs = [moving("s/d"), inside("s"), inside("s/de"), inside("s/de"), moving("s/de/f")]
  expect starts_of(needs) == [0, 1, 2, 3, 4]
}

test "work that keeps coming can't put a move off" {
  expect starts_of([inside("d"), moving("d"), inside("d"), inside("d")]) == [0, 10, 20, 20]
}

test "work that panics lets go" {
  sim.allow_panics(1)
  _ = tasks.isolated(() => with_hold(moving("d"), () => {
    if true { panic("on purpose") }
  })) catch _ {}

  expect starts_of([inside("d")]) == [0]
}
