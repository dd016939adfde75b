// Writes the editions into a folder.
import io
import ./editions/newspaper
import ./editions/online
import ./editions/screen_reader
import ./editions/solution
import ./setting { Crossword }

pub table Edition | file_name: Str {
  newspaper       | "newspaper.html"
  solution        | "solution.html"
  online          | "online.ipuz"
  screen_reader   | "screen-reader.txt"
}

pub fn Edition.path_in(self, folder: Path) -> Path { "{folder}/{@file_name}" }

fn Edition.render(self, crossword: Crossword) -> Text {
  match self {
    :newspaper => newspaper.render(crossword.puzzle)
    :solution => solution.render(crossword)
    :online => online.render(crossword)
    :screen_reader => screen_reader.render(crossword.puzzle)
  }
}

// The solver's editions are made from the puzzle alone, which setting.answers_are_hidden is about.
pub proof fn solver_sees_only_the_puzzle(edition: Edition, a: Crossword, b: Crossword) {
  require edition is :newspaper | :screen_reader
  require identical(a.puzzle, b.puzzle)
  claim if edition.render(a) returns first and edition.render(b) returns second { first == second }
}

// All the old editions are removed before any new one is saved. So if this is cut short, some may
// be missing, but a new page is never left beside an old solution.
pub fn replace_editions(crossword: Crossword, folder: Path) {
  claim before io.save(_, _, _) {
    every edition in Edition.all {
      any io.remove(path, _) returned _ { path == edition.path_in(folder) }
    }
  }

  // Each file gets its own edition of this one crossword, and none is left out.
  claim before io.save(path, contents, _) {
    any edition in Edition.all {
      path == edition.path_in(folder) and contents == edition.render(crossword).bytes
    }
  }

  claim if succeeds {
    every edition in Edition.all {
      any io.save(path, _, _) returned _ { path == edition.path_in(folder) }
    }
  }

  rendered = Edition.all.map(edition => (edition, edition.render(crossword)))
  io.make_folders(folder)
  _lock = io.lock("{folder}/")
  for edition in Edition.all { io.remove(edition.path_in(folder)) }
  for (edition, contents) in rendered { io.save(edition.path_in(folder), contents) }
}

// Whether publishing into this folder would replace the file.
pub fn would_replace(file: Path, folder: Path) -> Bool {
  Edition.all.any(edition => io.is_same_file(file, edition.path_in(folder)))
}
