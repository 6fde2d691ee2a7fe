// Looks at the server's disk in a scene, and changes it behind the server's back.
import file_details
import io
import system { FileTime }
import time
import server/scenarios { main_host }

// Everything in the server's own folder, and not just in data/. Each path ends with a slash, and
// has the file's contents, or else its kind, such as "folder".
pub fn whole_disk() -> Map<Text, Text> {
  main_host().run_function(() => {
    {
      top = io.Folder.open_to_read(".")
      Map.of(top.walk(enter: _ => true), entry => {
        (
          "{entry.name}/",
          if entry.stat.kind is :file { top.read_text(entry.name) } else { entry.stat.kind.name },
        )
      })
    } catch e {
      panic("{e}")
    }
  })
}

// The contents of the files in a folder below data/.
pub fn contents_of(folder: Str) -> List<Text> {
  whole_disk()
    .filter((path, contents) => path.starts_with("data/{folder}/") and contents != "folder")
    .values()
    .sorted()
}

// Makes a folder below data/ if need be, and sets the time of its last change.
pub fn set_date(folder: Str, written: Str) {
  date = FileTime.of(time.parse(written) else panic("not a time"))
  main_host().run_function(() => {
    {
      top = io.Folder.open_or_create("data")
      top.make_folders(folder)
      file_details.set_metadata(top, folder, modified: date)
    } catch e {
      panic("{e}")
    }
  })
}

pub fn remove_folder(folder: Str) {
  main_host().run_function(() => {
    io.Folder.open_to_edit("data").remove_tree(folder) catch e { panic("{e}") }
  })
}

// Takes away all access to a folder below data/.
pub fn deny(folder: Str) { set_mode(folder, 0) }

pub fn set_mode(folder: Str, mode: Int) {
  main_host().run_function(() => {
    file_details.set_metadata(io.Folder.open_to_edit("data"), folder, mode: mode) catch e {
      panic("{e}")
    }
  })
}
