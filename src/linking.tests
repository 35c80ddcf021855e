// Edits copies of a store that share files through hard links. However they're linked, what's done
// in one folder mustn't show in any other.
import file_details
import io
import system { FakeDisk }
import ./catalog { Catalog }
import ./editing
import ./failures { Damaged, Refused }
import ./fixtures
import ./model
import ./script
import ./store

with Fs, Disk, FileInfo, FileControl = FakeDisk.new()

type Site = a | b | c

// Which of a copy's files are links. The rest are real copies.
data Links { tiles: Bool, catalog: Bool, log: Bool }

// How many changes the disk makes before one fails, which may leave a log behind.
type Changes = Int where 0 <= it < 20

type Action =
  | replace(Site, with_copy_of: Site, Links)
  | dig(Site, fault_after: Changes?)
  | fill(Site)

fn Site.path(self) -> Path { "./{@name}" }

fn Site.files(self) -> List<(Text, List<u8>)> {
  io.list_names(@path()).map(name => (name, io.read("{@path()}/{name}")))
}

fn Site.become_copy(self, original: Site, links: Links) {
  io.remove_tree(@path())
  io.make_folders(@path())
  for (name, is_link) in [("tiles", links.tiles), ("catalog", links.catalog), ("log", links.log)] {
    from: Path = "{original.path()}/{name}"
    to: Path = "{@path()}/{name}"
    if not io.exists(from) { continue }
    if is_link { file_details.make_hard_link(from, to) } else { io.copy_file(from, to) }
  }
}

// An edit has to be refused just if its tiles are another folder's too, and then change nothing.
fn Site.expect_edit_is_private(self, request: editing.Request) {
  others = Site.all.filter(other => other != self)
  (ours, theirs) = (@files(), others.map(other => other.files()))
  is_shared = others.any(other => io.is_same_file("{@path()}/tiles", "{other.path()}/tiles"))
  is_refused = {
    _ = editing.apply(@path(), request)
    false
  } catch failure {
    expect failure is not Damaged(_)
    failure is Refused(_)
  }

  expect others.map(other => other.files()) == theirs
  expect is_refused == is_shared
  if is_refused { expect @files() == ours }
}

test "an edit changes no file of another folder, however the two are linked" (
  actions: [Action; 8],
) {
  for site in Site.all {
    fixtures.create_store(site.path(), model.rough(4, 4, 2, 0, 1), 2)
  }

  for index, action in actions {
    match action {
      :replace(site, original, links) => if site != original { site.become_copy(original, links) }
      :dig(site, fault_after) => {
        if fault_after is some(changes) { Fs.failing_changes = [changes] }
        site.expect_edit_is_private(:steps(script.parse("set 1,1 -{index + 1}")))
        Fs.failing_changes = []
      }
      :fill(site) => site.expect_edit_is_private(:fill(100_000))
    }
  }
}

test "an edit isn't committed to tiles that were linked while it was worked out" {
  fixtures.create_store(Site.a.path(), model.rough(4, 4, 2, 0, 1), 2)
  editor = store.open_to_edit(Site.a.path())
  Site.b.become_copy(:a, Links { tiles: true, catalog: true, log: true })
  before = Site.b.files()
  next = Catalog { ..editor.store.catalog, edits: 1 }
  expect editor.commit(next, Map()) fails Refused { .. }
  expect Site.a.files() == before and Site.b.files() == before
}
