// Crowds a store with commands that take simulated time, and sees that each gets its turn.
import system { FakeDisk }
import tasks
import ./fixtures { apply_steps }
import ./model
import ./store

with Fs, Disk, FileInfo, FileControl = FakeDisk.new()

// Tenths of a second.
type Tenths = Int where 1 <= it <= 30

// Someone who comes after `delay`, and from then on keeps the store for `stay`, over and over.
data Regular { delay: Tenths, stay: Tenths }

fn pause(time: Tenths) { expect tasks.sleep(100ms * time) is :woke }

fn longest_stay(crowd: [Regular]) -> Duration {
  100ms * (crowd.map(each => each.stay).max() else 0)
}

// Expects `latecomer` to finish within `limit`, while each of `crowd` keeps making a `visit`.
fn expect_turn(
  crowd: [Regular],
  visit: concurrent fn(Regular),
  latecomer: concurrent fn(),
  limit: Duration,
) {
  fixtures.create_store("s", model.rough(2, 2, 2, 0, 1), 2)
  keep_coming = 3s + limit
  start = Clock.monotonic()
  _ = tasks.all(
    () => tasks.map(crowd, regular => {
      pause(regular.delay)
      while Clock.monotonic() - start <= keep_coming { visit(regular) }
    }),
    () => {
      pause(30)
      latecomer()
      expect Clock.monotonic() - start <= keep_coming
    },
  )
}

fn read_for(time: Tenths) {
  _reader = store.open("s")
  pause(time)
}

fn commit_edit() { expect apply_steps("s", "set 0,0 -5") is :committed(_, none) }

test "an edit waits only for the readers that came before it" (crowd: [Regular; 4]) {
  expect_turn(crowd, reader => read_for(reader.stay), commit_edit, longest_stay(crowd) + 200ms)
}

// Does what a script does that runs another command halfway through reading an export.
fn read_export(time: Tenths, meanwhile: fn()) {
  has_lingered = store.consult("s", reader => {
    pause(1)
    if not reader.turn.try_to_linger() { return false }
    pause(time)
    meanwhile()
    true
  })

  if has_lingered { return }
  pause(time)
  meanwhile()
}

test "scripts that read inside an export all finish, and don't keep an edit out" (
  crowd: [Regular; 4],
) {
  inner_export = each(false, true)
  visit_time = longest_stay(crowd) + 300ms
  expect_turn(
    crowd,
    script => read_export(script.stay, () => {
      if inner_export {
        read_export(1, () => {})
      } else {
        read_for(1)
      }
    }),
    commit_edit,
    visit_time + 500ms,
  )
}

fn edit_for(time: Tenths) {
  _editor = store.open_to_edit("s")
  pause(time)
}

test "a reader waits for just one edit, though others keep coming" (crowd: [Regular; 3]) {
  expect_turn(
    crowd,
    editor => edit_for(editor.stay),
    () => read_for(1),
    longest_stay(crowd) + 300ms,
  )
}

test "an edit gets its turn among readers, though other edits are in line too" (
  crowd: [Regular; 3],
) {
  expect_turn(
    crowd,
    reader => read_for(reader.stay),
    () => { _ = tasks.map_index(3, _ => edit_for(1)) },
    (longest_stay(crowd) + 300ms) * 3,
  )
}
