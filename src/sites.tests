// A backup folder belongs to one site, and no other site's backup changes it.
import io
import system
import server/scenarios { remove_file, run_command, start_command, write_file }
import ./commands { copy_log_to, files_in, ok, on_the_machine, refused, with_tables }

test "a drill's backup doesn't spoil the main site's" with scenarios {
  with_tables(() => {
    _ = ok("backup db saved")
    _ = ok("trim db")
    copy_log_to("drill")
    _ = ok("restore drill supplies archive --from saved")
    _ = ok("run drill", "put supplies gauze 0")
    _ = run_command("backup drill saved")

    remove_file("db/pages/supplies.0")
    _ = ok("restore db supplies --from saved")
    expect ok("scan db supplies") == "gauze = 40\n"
  })
}

const another_sites = "that backup folder is another site's, so use a new one"

fn expect_refused(site: Str, folder: Str) {
  commands.expect_refusal("backup {site} {folder}", another_sites, folder: folder)
}

fn start_drill() {
  copy_log_to("drill")
  _ = ok("restore drill supplies archive")
}

// Makes a backup as the program did before there were sites, with only page files.
fn make_older_backup(folder: Str) {
  for name, contents in files_in("db/pages") { write_file("{folder}/{name}", contents) }
}

// The annex is another database, with no tables.
type Site = hospital | mounted | drill | annex

// Renaming gives the folders a new suffix.
fn Site.folder(self, suffix: Str) -> Text {
  match self {
    :hospital => "db{suffix}"
    :mounted => "db{suffix}/site"
    :drill | :annex => "{@name}{suffix}"
  }
}

type Step = back_up(Site, is_older: Bool) | put(Site) | lose_pages(Site) | rename_all
type Steps = List<Step> where it.size <= 12

test "a folder takes every backup of its first site, and no other's" (steps: Steps) with scenarios {
  with_tables(() => {
    make_older_backup("older")
    start_drill()
    commands.share_log()
    _ = ok("init annex")

    var owners = Map<Text, Site>(), suffix = ""
    for at, step in steps {
      match step {
        :back_up(site, is_older) => {
          (from, to) = (site.folder(suffix), if is_older { "older" } else { "new" })
          if owners.get_or_insert(to, site) == site {
            _ = ok("backup {from} {to}")
          } else {
            expect_refused(from, to)
          }
        }
        :put(:annex) | :lose_pages(:annex) => {}
        :put(site) => _ = ok("run {site.folder(suffix)}", "put supplies gauze {at}")
        :lose_pages(site) => {
          folder = site.folder(suffix)
          on_the_machine(() => io.remove_tree(system.any_path("{folder}/pages")))
          _ = ok("restore {folder} supplies archive")
        }
        :rename_all => {
          for top in ["db", "drill", "annex"] {
            on_the_machine(() => io.rename("./{top}{suffix}", "./{top}{at}"))
          }

          suffix = "{at}"
        }
      }
    }
  })
}

test "whatever stops a first backup, only one site ever writes to the folder" with scenarios {
  with_tables(() => {
    start_drill()
    _ = simulate(() => run_command("backup db saved"))
    if files_in("saved").any((name, _) => name.starts_with("supplies")) {
      scenarios.power_loss()  // A later one would drop a draft, which isn't the drill's doing.
      expect_refused("drill", "saved")
    }

    _ = ok("backup db saved")
    scenarios.power_loss()
    expect_refused("drill", "saved")
    _ = ok("backup db saved")
  })
}

test "of two sites that back up to one folder at once, only one gets it" with scenarios {
  with_tables(() => {
    start_drill()
    _ = ok("run drill", "put supplies gauze 0")
    scenarios.check_concurrent("backup db saved", "backup drill saved", reads: [
      "trim db", "trim drill",
    ])
  })
}

test "two sites never both write to a folder, even if they're killed as they race" with scenarios {
  sites = ["db", "drill"]
  with_tables(() => {
    start_drill()
    _ = ok("run drill", "put supplies gauze 0\nput archive 2019 lost\nput archive 2020 lost")
    simulate(() => {
      for racing in sites.map(site => start_command("backup {site} saved")) {
        _ = racing.wait_for_exit(1m)
      }
    })

    left = files_in("saved")
    winners = sites.filter(site => run_command("backup {site} saved").exit_code == 0)
    expect winners.size == 1
    for name, contents in files_in("{winners[0]}/pages") {
      if not name.starts_with("restoring/") and left.get(name) is some(copied) {
        expect copied == contents
      }
    }
  })
}

test "a backup that's refused counts for nothing, and any site may still restore" with scenarios {
  with_tables(() => {
    _ = ok("backup db saved")
    copy_log_to("drill")
    expect_refused("drill", "saved")
    _ = ok("restore drill supplies archive --from saved")
    _ = ok("run drill", "put supplies gauze 0")
    log = files_in("drill/log")
    expect_refused("drill", "saved")
    expect files_in("drill/log") == log
  })
}

test "a backup that an older folder refuses doesn't change it, or take it" with scenarios {
  has_files = each(false, true)
  with_tables(() => {
    copy_log_to("drill")
    _ = ok("run db", "put archive 2020 only at the main site")
    make_older_backup("older")
    before = files_in("older")
    if has_files {
      _ = ok("restore drill supplies archive")
      _ = ok("run drill", "put supplies gauze 0")
    }

    expect run_command("backup drill older")
      == if has_files {
        refused(
          "the backup's archive.1 may hold rows that exist nowhere else, so move it away first"
        )
      } else {
        refused("the backup lacks supplies.0, archive.0, archive.1", exit_code: 4)
      }

    expect files_in("older") == before
    _ = ok("backup db older")
  })
}

test "a backup of no tables takes a folder, and is refused another site's" with scenarios {
  with_tables(() => {
    _ = ok("backup db saved")
    _ = ok("init annex")
    expect_refused("annex", "saved")
    expect ok("backup annex empty") == ""
    expect_refused("db", "empty")
    _ = ok("backup db saved")
  })
}
