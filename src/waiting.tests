// Crowds a store with commands that take simulated time, and sees that each gets its turn.
import io
import system { FakeDisk }
import tasks
import ./editing
import ./fixtures
import ./model
import ./script
import ./store

with Fs, Disk, FileInfo, FileControl = FakeDisk.new()

// Tenths of a second.
type Tenths = Int where 1 <= it <= 30

// Someone who comes after `delay`, and from then on keeps the store for `stay`, over and over.
data Regular { delay: Tenths, stay: Tenths }

fn pause(time: Tenths) { expect tasks.sleep(100ms * time) is :woke }

fn longest_stay(crowd: [Regular]) -> Duration {
  100ms * (crowd.map(each => each.stay).max() else 0)
}

// Expects `latecomer` to finish within `limit`, while each of `crowd` keeps making a `visit`.
fn expect_turn(
  crowd: [Regular],
  visit: concurrent fn(Regular),
  latecomer: concurrent fn(),
  limit: Duration,
) {
  fixtures.create_store("s", model.rough(2, 2, 2, 0, 1), 2)
  keep_coming = 3s + limit
  start = Clock.monotonic()
  _ = tasks.all(
    () => tasks.map(crowd, regular => {
      pause(regular.delay)
      while Clock.monotonic() - start <= keep_coming { visit(regular) }
    }),
    () => {
      pause(30)
      latecomer()
      expect Clock.monotonic() - start <= keep_coming
    },
  )
}

fn read_for(time: Tenths) {
  _terrain = store.open("s")
  pause(time)
}

fn commit_edit() {
  expect editing.apply("s", :steps(script.parse("set 0,0 -5"))) is :committed(_, none)
}

test "an edit waits only for the readers that came before it" (crowd: [Regular; 4]) {
  expect_turn(crowd, reader => read_for(reader.stay), commit_edit, longest_stay(crowd) + 200ms)
}
