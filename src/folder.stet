// The folder that the chart's pages are saved in.
import io
import ./chart

// A page's name is already in use for somebody else's file.
pub data NameTaken { name: Text }

// An earlier run's pages are all removed first, since what they marked safe may not be any more. So
// a run that's cut short leaves pages missing, but never old ones among the new.
pub fn save_pages(folder: Path, pages: [Text]) {
  // Only this program's own pages are replaced or removed, and it only succeeds if every page was
  // saved.
  claim before io.save(file, _, _) {
    io.exists(file) returned false or is_ours(file) returned true
  }

  claim before io.remove(file, _) { is_ours(file) returned true }
  claim never uses files except [files.read, io.make_folders, io.lock, io.save, io.remove, io.sync]
  claim if succeeds {
    io.save.calls.size == pages.size and io.save never failed and io.remove never failed
  }

  // No page is saved until the old ones are gone for good, and a refusal changes nothing.
  claim before io.save(_, _, _) {
    any own_pages(listed) returned earlier {
      listed == folder and every file in earlier { io.remove(file) returned _ }
    }
  }

  claim before io.save(_, _, _) {
    after io.remove(_, _) returned _ { io.sync(folder) returned _ }
  }

  claim before io.remove(_, _) { io.save never called }
  claim if fails NameTaken(_) { io.remove never called and io.save never called }

  io.make_folders(folder)
  _lock = io.lock("{folder}/")

  // Every name is checked first, so that a refusal leaves the earlier chart whole.
  files = List<Path>.filled_by(pages.size, at => "{folder}/{page_name(at + 1)}")
  for at, file in files {
    invariant every i in 0..at {
      io.exists(files[i]) returned false or is_ours(files[i]) returned true
    }

    if io.exists(file) and not is_ours(file) { fail NameTaken { name: page_name(at + 1) } }
  }

  old_pages = own_pages(folder)
  for at, file in old_pages {
    invariant every i in 0..at { io.remove(old_pages[i]) returned _ }

    io.remove(file, durable: false)
  }

  io.sync(folder)

  for at, file in files { io.save(file, pages[at]) }
}

fn own_pages(folder: Path) -> List<Path> {
  var found = List<Path>()
  for name in io.list_names(folder) {
    file: Path = "{folder}/{name}"
    if is_page_name(name) and is_ours(file) { found.push(file) }
  }

  found
}

fn page_name(number: Int) -> Text { "page-{number.zero_pad(3)}.svg" }

fn is_page_name(name: Str) -> Bool {
  number = name.trim_prefix("page-").trim_suffix(".svg").to_int() else return false
  number >= 1 and name == page_name(number)
}

// Somebody else's picture may have a name like ours.
fn is_ours(file: Path) -> Bool { io.read(file).contains(chart.signature) }
