// molcode [--kit KIT] [FILE...]
//
// Reads molecules from the named files, or standard input if there are none, and prints their cards
// and any duplicates. With a kit, it first checks that every atom fits, and it also counts boxes.
import cli
import io
import system
import ./card { Card }
import ./duplicates
import ./entries { Entry }
import ./fit { fits }
import ./kit { Kit, NoSticksLine }
import ./lines { Mistake, Source }
import ./report { misfit_text, report }

// Gives each molecule one code, however its atoms are numbered. Exits with 1 if two are the same.
data Options {
  files: List<cli.File>,  // the molecules; standard input if there are no files
  kit: cli.File?,         // what one box holds, to check the molecules against
}

Options is cli.Cli { files as "FILE", kit as "--kit KIT" }

table Trouble | exit_code: u8 {
  bad_input   | 2
  lost_output | 3
  misread     | 4
}

type Failure { trouble: Trouble, message: Text }
type MisfitsReported {}

fn read_kit(file: cli.File) -> Kit {
  Kit.parse(io.read(file.path())) catch e {
    message = match e {
      io.Error(error) => "kit: {error}"
      Mistake(mistake) => "kit {mistake}"
      NoSticksLine(_) => "kit: it has no sticks line"
    }

    fail Failure { trouble: :bad_input, message }
  }
}

// Reads standard input if there's no file. Places only name the file if it's one of several, since
// a line's number is otherwise enough.
fn read_entries(file: cli.File?, is_one_of_several: Bool, kit: Kit?) -> List<Entry> {
  claim if succeeds {
    every entry in result {
      entry.place.file_name == if is_one_of_several { file?.text() } else { none }
    }
  }

  bytes = io.reader_or_stdin(file?.path()).read_all() catch e {
    fail Failure { trouble: :bad_input, message: "{e}" }
  }

  name = if is_one_of_several { file?.text() } else { none }
  entries.parse(Source { bytes, name }, kit) catch mistake {
    fail Failure { trouble: :bad_input, message: "{mistake}" }
  }
}

// Each file is parsed alone, so a stray line at its top can't change the last molecule of the file
// before. It's also parsed before the next is opened, so the first mistake is the one that's found.
fn read_all_entries(files: [cli.File], kit: Kit?) -> List<Entry> {
  // Every file is read, in order, and all that's found is kept in that order.
  claim if succeeds { read_entries.calls.size == max(files.size, 1) }
  claim before read_entries(file, is_one_of_several, _) {
    file == files.get(read_entries.calls.size) and is_one_of_several == (files.size >= 2)
  }

  claim if succeeds {
    identical(result, read_entries.calls.flat_map(call => call.result else []))
  }

  if files.size < 2 {
    return read_entries(files.first(), is_one_of_several: false, kit: kit)
  }

  var entries = List<Entry>()
  for file in files {
    entries.append(read_entries(file, is_one_of_several: true, kit: kit))
  }

  entries
}

fn check_fit(entries: [Entry], kit: Kit) {
  claim succeeds == every entry in entries { fits(entry.molecule, kit) }

  var has_misfits = false
  for at, entry in entries {
    invariant has_misfits == not every done in entries[..at] { fits(done.molecule, kit) }

    misfits = fit.misfits(entry.molecule, kit)
    if not misfits.is_empty() { has_misfits = true }
    for misfit in misfits {
      // io.report would cut the line short after a long name, and lose the atom.
      io.print_error("molcode: {misfit_text(entry, misfit, kit)}")
    }
  }

  if has_misfits { fail MisfitsReported {} }
}

fn card_for(entry: Entry) -> Card {
  claim if succeeds { identical(result.molecule, entry.molecule) }

  Card(entry.molecule) catch e {
    message = "{entry.place}: the old reader misread the new code {e.code}: {e.reason}"
    fail Failure { trouble: :misread, message }
  }
}

// Returns true if there are duplicates.
fn run(options: Options) -> Bool {
  // A kit that's named is never ignored.
  claim before report(_, _, _, used) { (used is none) == (options.kit is none) }

  kit = options.kit.map(file => read_kit(file))
  entries = read_all_entries(options.files, kit)
  if kit is some(box) { check_fit(entries, box) }
  cards = entries.map(entry => card_for(entry))
  originals = duplicates.originals(cards)
  io.write_stdout(report(entries, cards, originals, kit)) catch e {
    fail Failure { trouble: :lost_output, message: "the output is incomplete: {e}" }
  }

  Set.of(originals).size < cards.size
}

fn main() -> u8 {
  options = cli.read<Options>("molcode", reject_repeats: true) catch e { return cli.report(e) }
  has_duplicates = run(options) catch e {
    return match e {
      // The prefix goes inside, or a file's name that begins like JSON would be escaped.
      Failure(failure) =>
        io.report(failure.trouble.exit_code, system.unquoted_line("molcode: {failure.message}"))
      MisfitsReported(_) => Trouble.bad_input.exit_code
    }
  }

  if has_duplicates { 1 } else { 0 }
}
