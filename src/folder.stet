// Saves a set of sheets in a folder that has nothing else.
import io

pub data NotEmpty {}

pub fn save_sheets(folder: Path, pictures: [Text]) {
  // Nothing is added to a folder that was found in use, and no file is replaced.
  claim before io.save_new(_, _, _) {
    any io.list_names(_) returned names { names.is_empty() }
  }

  claim before io.list_names(listed) { identical(listed, folder) }
  claim never uses files except [files.read, io.make_folders, io.save_new, io.remove]

  io.make_folders(folder)
  if not io.list_names(folder).is_empty() { fail NotEmpty {} }

  // If two runs both find the folder empty, it belongs to the one that saves sheet 1.
  for at, picture in pictures {
    io.save_new(sheet_path(folder, at + 1), picture) catch e {
      remove_sheets(folder, at)
      if e.reason is :exists { fail NotEmpty {} }
      fail e
    }
  }
}

// Part of a set would refer to sheets that aren't there, and would block the next try.
fn remove_sheets(folder: Path, count: Size) {
  for number in reverse 1..=count {
    io.remove(sheet_path(folder, number)) catch e {
      io.print_error("ownership: couldn't remove a sheet of the unfinished set: {e}")
    }
  }
}

fn sheet_path(folder: Path, number: Int) -> Path { "{folder}/sheet-{number.zero_pad(3)}.svg" }
