// Finding the logs in folders and behind links, and naming the places that can't be read.
import file_details
import system
import server/scenarios { main_host, run_command, write_file }
import ../main { with_tool }
import ../sample_logs { ground_log }

test "a folder that can't be read hides nothing in the logs beside it" with scenarios {
  with_tool(() => {
    write_file("logs/a.csv", ground_log(0, [(0, "2800,200,200")]))
    write_file("logs/lost+found/x", "")
    main_host().edit_disk(disk => { disk.denied = ["logs/lost+found"] })
    result = run_command("--limits limits.csv logs")
    expect result.exit_code == 2 and result.stdout.contains(" 2800 ")
    expect result.stdout.ends_with("logs\n  logs/lost+found: access is denied\n")
  })
}

// What a mechanic may take for a place with logs in it.
type Place = log | folder | denied_log | denied_folder | unsearchable_folder | empty_folder

// Returns its path. Any log that it has is from `day`, and has an rpm of 2800 + `day`.
fn make_place(place: Place, parent: Str, day: Int) -> Text {
  log = ground_log(day, [(0, "{2800 + day},200,200")])
  path = if place is :log | :denied_log { "{parent}/{day}_.csv" } else { "{parent}/{day}_" }
  match place {
    :log | :denied_log => write_file(path, log)
    :folder | :denied_folder | :unsearchable_folder => write_file("{path}/a.csv", log)
    :empty_folder => write_file("{path}/readme.txt", "")
  }

  if place is :denied_log | :denied_folder { main_host().edit_disk(disk => disk.denied.push(path)) }
  if place is :unsearchable_folder { file_details.chmod("./{parent}/{day}_", 0o444) }
  path
}

test "each place's violations are listed, or else it's named as a problem" (
  places: List<(Place, Bool)>,
) with scenarios {
  with_tool(() => {
    write_file("logs/sound.csv", ground_log(-1, [(0, "900,200,200")]))
    var command = "--limits limits.csv logs", paths = List<Text>()
    for day, (place, is_named) in places {
      paths.push(make_place(place, if is_named { "more" } else { "logs" }, day))
      if is_named { command.add(" {paths[day]}") }
    }

    (findings, problems) = run_command(command).stdout.cut_text("Problems with the logs\n")
    expect findings.contains("Limit violations")
    for day, (place, is_named) in places {
      is_readable = place is :log | :folder
      is_harmless = place is :empty_folder and not is_named
      expect findings.count(" {2800 + day} ") == Int(is_readable)
      expect (problems else "").count(paths[day]) == Int(not is_readable and not is_harmless)
    }
  })
}

test "a link's logs are read once, or else the link is named, wherever it leads" with scenarios {
  link = each("march", "old/march", "march.txt")
  (target, is_inside) = each(
    ("logs", true),
    ("logs/old", true),
    ("logs/old/a.csv", true),
    ("card", false),
    ("card/b.csv", false),
    ("unplugged", false),
  )
  with_tool(() => {
    write_file("logs/old/a.csv", ground_log(0, [(0, "2800,200,200")]))
    write_file("card/b.csv", ground_log(1, [(0, "2801,200,200")]))
    file_details.make_symlink(system.any_path("/here/{target}"), system.any_path("logs/{link}"))
    result = run_command("--limits limits.csv logs")
    expect result.stdout.count(" 2800 ") == 1 and not result.stdout.contains(" 2801 ")
    expect result.stdout.contains("  logs/{link}: ") == not is_inside
    expect result.exit_code == if is_inside { 1 } else { 2 }
  })
}
