// How folders are dated, in MDTM and in LIST.
import file_details
import system { At }
import unix { FileInfo }
import server/scenarios { main_host, wait, write_file }
import ./helpers/client { sign_in }
import ./helpers/date_checks { expect_date, line_for, next_minute, start_and_wait }
import ./helpers/disk { deny, remove_folder, set_date }
import ./helpers/servers { Mount, start_server, with_config, write_config }
import ./main

const price_list_mounts: List<Mount> = [
  Mount { who: "ann", path: "/", folder: "home/", access: "read_write" },
  Mount { who: "ann", path: "/pub/prices/", folder: "shared/prices/", access: "read_only" },
  Mount { who: "ann", path: "/pub/docs/manuals/", folder: "manuals/", access: "read_only" },
  Mount { who: "bo", path: "/pub/docs/manuals/", folder: "manuals/", access: "read_only" },
  Mount { who: "cy", path: "/", folder: "shared/prices/", access: "read_write" },
]

// The scene is given the time that the server started.
fn with_price_lists(scene: fn(Text)) {
  with_config(price_list_mounts, () => {
    set_date("home/old", "2024-05-06T07:08:09Z")
    set_date("home", "2025-01-10T08:00:00Z")
    set_date("shared/prices", "2025-03-04T05:06:07Z")
    set_date("manuals", "2025-02-01T10:00:00Z")
    scene(start_and_wait())
  })
}

fn with_mounts(mounts: [Mount], scene: fn(Text)) {
  with_config(mounts, () => scene(start_and_wait()))
}

test "a folder takes the newest date of the attached folders that it leads to" with scenarios {
  with_price_lists(_ => {
    (ann, bo) = (sign_in("ann"), sign_in("bo"))
    expect_date(ann, ["/pub/prices", "/pub", "/"], "20250304050607")
    expect_date(ann, ["/pub/docs"], "20250201100000")
    expect_date(ann, ["/old"], "20240506070809")

    expect_date(bo, ["/", "/pub"], "20250201100000")
    expect bo.code("CWD /pub/docs") == 250
    expect_date(bo, ["."], "20250201100000")
  })
}

test "a listing has those dates, with or without a pattern" with scenarios {
  with_price_lists(_ => {
    ann = sign_in("ann")
    (public, docs) = (line_for("pub", "Mar 04  2025"), line_for("docs", "Feb 01  2025"))
    expect ann.fetch("LIST /") == line_for("old", "May 06  2024") + public
    expect ann.fetch("LIST /p*") == public
    expect ann.fetch("LIST /pub") == docs + line_for("prices", "Mar 04  2025")
    expect ann.code("CWD /pub/prices") == 250 and ann.fetch("LIST ../d*") == docs
  })
}

test "a change shows above an attached folder, and not above an ordinary one" with scenarios {
  with_price_lists(started => {
    (ann, bo, cy) = (sign_in("ann"), sign_in("bo"), sign_in("cy"))
    first_upload = next_minute()
    expect ann.upload("/old/a.txt", "a") == 226
    expect_date(ann, ["/old"], first_upload)
    expect_date(ann, ["/"], "20250304050607")

    second_upload = next_minute()
    expect cy.upload("/new.csv", "new") == 226
    expect_date(ann, ["/pub/prices", "/pub", "/"], second_upload)
    expect_date(ann, ["/pub/docs"], "20250201100000")
    expect_date(bo, ["/"], "20250201100000")

    remove_folder("manuals")
    expect_date(bo, ["/pub/docs/manuals", "/"], started)
    expect bo.code("MDTM /nothing") == 550 and bo.code("SIZE /pub") == 550
  })
}

test "a folder's own date counts for it, and for those above only if it's attached" with scenarios {
  with_price_lists(_ => {
    ann = sign_in("ann")
    set_date("home/pub", "2025-06-01T00:00:00Z")
    set_date("home", "2025-01-10T08:00:00Z")
    expect_date(ann, ["/pub"], "20250601000000")
    expect_date(ann, ["/"], "20250304050607")

    set_date("home", "2025-07-01T00:00:00Z")
    expect_date(ann, ["/"], "20250701000000")
    expect_date(ann, ["/pub"], "20250601000000")
  })
}

test "what an attachment hides gives it no date" with scenarios {
  with_price_lists(_ => {
    if each(true, false) {
      set_date("home/pub/docs/manuals", "2026-01-01T00:00:00Z")
      set_date("home/pub/docs", "2020-01-01T00:00:00Z")
    } else {
      write_file("data/home/pub/docs", "a file")
    }

    expect_date(sign_in("ann"), ["/pub/docs", "/pub/docs/manuals"], "20250201100000")
  })
}

test "a date on the disk is given as it is, however early or late" with scenarios {
  with_price_lists(_ => {
    (written, date) = each(
      ("1969-07-20T20:17:40Z", "19690720201740"),
      ("1970-01-01T00:00:00Z", "19700101000000"),
      ("2200-01-02T03:04:05Z", "22000102030405"),
    )
    set_date("manuals", written)
    expect_date(sign_in("bo"), ["/pub/docs/manuals", "/"], date)
  })
}

test "an attached folder that's gone or denied has the start time, and passes it up"
    with scenarios {
  with_price_lists(started => {
    match each("gone", "file", "file above", "link above", "denied") {
      "gone" => remove_folder("shared/prices")
      "file" => {
        remove_folder("shared/prices")
        write_file("data/shared/prices", "")
      }
      "file above" => {
        remove_folder("shared")
        write_file("data/shared", "")
      }
      "link above" => {
        remove_folder("shared")
        set_date("elsewhere/prices", "2200-01-01T00:00:00Z")
        main_host().run_function(() => {
          file_details.make_symlink("elsewhere", "data/shared") catch e { panic("{e}") }
        })
      }
      else => main_host().edit_disk(disk => disk.denied.push("data/shared/prices"))
    }

    ann = sign_in("ann")
    expect ann.ask("MDTM /pub/prices") == "213 {started}\r\n"
    expect_date(ann, ["/pub", "/"], started)
    expect ann.ask("MDTM /pub/docs") == "213 20250201100000\r\n"
  })
}

test "the start time is only for want of any other" with scenarios {
  mounts = [
    Mount { who: "ann", path: "/a/", folder: "outer/", access: each("read_only", "drop_box") },
    Mount { who: "ann", path: "/a/b/", folder: "inner/", access: "read_only" },
  ]
  with_mounts(mounts, started => {
    remove_folder("outer")
    set_date("inner", "2025-01-10T08:00:00Z")
    expect_date(sign_in("ann"), ["/a/b", "/a", "/"], "20250110080000")
    expect_date(sign_in("bo"), ["/"], started)  // He has no folders.
  })
}

test "a file that's left in a drop box moves no date, except for its collector" with scenarios {
  mounts = [
    Mount { who: "ann", path: "/", folder: "home/", access: "read_write" },
    Mount { who: "ann", path: "/in/box/", folder: "home/in/box/", access: "drop_box" },
    Mount { who: "bo", path: "/orders/", folder: "home/in/box/", access: "read_write" },
  ]
  with_mounts(mounts, started => {
    for folder in ["home", "home/in", "home/in/box"] { set_date(folder, "2025-01-10T08:00:00Z") }
    (ann, bo) = (sign_in("ann"), sign_in("bo"))
    expect_date(ann, ["/in/box", "/in", "/"], started)
    uploaded = next_minute()
    expect ann.upload("/in/box/order", "") == 226
    expect_date(ann, ["/in/box", "/in", "/"], started)
    expect_date(bo, ["/orders", "/"], uploaded)
  })
}

// From a set time on, it can't read the price lists' folder.
data FailingDisk { from: Moment }

FailingDisk is FileInfo {
  forward stat_of, id_of, open_parent, read_folder, read_names, read_link_in, disk_space
  forward get_attribute, read_attributes, check_access, has_writer_in, real_path_of, take_cause
  forward forget_causes, are_new_files_private

  fn stat(self, at: At, follow: Bool) -> FileInfo.stat {
    if Clock.now() >= @from and at is :below(_, below) and below.ends_with("prices") {
      return :failed(:other)
    }

    FileInfo.stat(at, follow)
  }
}

test "a disk that fails gives no wrong date, and only stops what would show one" with scenarios {
  from = Clock.now() + 1h
  scenarios.run(
    () => with FileInfo = FailingDisk { from } { main.main() },
    autostart: false,
    () => {
      write_config(price_list_mounts)
      start_server()
      wait(1h, jumps: 4)
      ann = sign_in("ann")
      for line in ["MDTM /", "MDTM /pub", "LIST /", "LIST /p*"] {
        _ = ann.open_port()
        expect ann.code(line) == 451
      }

      expect ann.code("MDTM /pub/docs") == 213 and ann.fetch("LIST /*.csv") == ""
      expect ann.list("/") == ["/pub"] and ann.code("CWD /pub") == 250
    },
  )
}

test "an attached folder that the server is denied is listed, though it can't be read"
    with scenarios {
  mounts = [
    Mount { who: "ann", path: "/", folder: "ann/", access: "read_write" },
    Mount { who: "ann", path: "/sh/", folder: "sh/", access: "read_write" },
    Mount { who: "ann", path: "/in/", folder: "ann/in/", access: "drop_box" },
    Mount { who: "ann", path: "/reports/", folder: "finance/reports/", access: "read_only" },
  ]
  with_mounts(mounts, started => {
    ann = sign_in("ann")
    expect ann.upload("/mine", "") == 226
    set_date("finance/reports", "2025-01-10T08:00:00Z")
    deny("finance")
    expect ann.list("/") == ["/in", "/mine", "/reports", "/sh"]
    expect_date(ann, ["/reports"], started)
    expect ann.fetch("LIST /m*") == ann.fetch("LIST /mine")
    for line in ["LIST /reports", "NLST /reports", "LIST /reports/*"] {
      _ = ann.open_port()
      expect ann.code(line) == 451
    }
  })
}
