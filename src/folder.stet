// The folder that the chart's pages are saved in.
import io
import ./chart

// A page's name is already in use for somebody else's file.
pub data NameTaken { name: Text }

// Each page is replaced whole. Pages beyond the last are removed, since what an earlier draft
// marked safe may not be any more.
pub fn save_pages(folder: Path, pages: [Text]) {
  // Only this program's own pages are replaced or removed, and it only succeeds if every page was
  // saved.
  claim before io.save(file, _, _) {
    io.exists(file) returned false or is_ours(file) returned true
  }

  claim before io.remove(file, _) { is_ours(file) returned true }
  claim never uses files except [files.read, io.make_folders, io.lock, io.save, io.remove]
  claim if succeeds {
    io.save.calls.size == pages.size and io.save never failed and io.remove never failed
  }

  io.make_folders(folder)
  _lock = io.lock("{folder}/")

  // Every name is checked first, so that a refusal leaves the earlier chart whole.
  files = List<Path>.filled_by(pages.size, at => "{folder}/{page_name(at + 1)}")
  for at, file in files {
    invariant every i in 0..at {
      io.exists(files[i]) returned false or is_ours(files[i]) returned true
    }

    if io.exists(file) and not is_ours(file) { fail NameTaken { name: page_name(at + 1) } }
  }

  for at, file in files { io.save(file, pages[at]) }

  for name in io.list_names(folder) {
    file: Path = "{folder}/{name}"
    if page_number(name) is some(number) and number > pages.size and is_ours(file) {
      io.remove(file)
    }
  }
}

fn page_name(number: Int) -> Text { "page-{number.zero_pad(3)}.svg" }

fn page_number(name: Str) -> Int? {
  number = try name.trim_prefix("page-").trim_suffix(".svg").to_int()
  if name == page_name(number) { number } else { none }
}

// Somebody else's picture may have a name like ours.
fn is_ours(file: Path) -> Bool { io.read(file).contains(chart.signature) }
