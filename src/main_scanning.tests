// Tests how the processes, and what happens during a scan, bear on the plan.
import file_details
import io
import server/scenarios { run_command }
import ./fake_files { write }
import ./fake_machine { deny }
import ./workshop { in_workshop, plan_during, refusal }

test "a reader at byte 0 is only trusted on request" with scenarios {
  in_workshop(() => {
    write("list", "/srv/parts.csv")
    expect run_command("list").stdout.starts_with("ready    rename ")
    expect run_command("list --trust-positions").stdout.starts_with("ready    overwrite ")
  })
}

test "a process that can't be examined blocks the plan, and is listed even if skipped"
    with scenarios {
  in_workshop(() => {
    deny("/proc/40/task/40/maps")
    listed = "  viewer (pid 40): \"/proc/40/task/40/maps\": access is denied\n"
    strict = run_command("-", input: "/srv/notice.txt")
    expect strict.exit_code == 1 and strict.stdout.starts_with("blocked  check first ")
    lenient = run_command("- --skip-unreadable", input: "/srv/notice.txt")
    expect lenient.exit_code == 0 and lenient.stdout.starts_with("ready    overwrite ")
    expect strict.stdout.contains(listed) and lenient.stdout.contains(listed)
  })
}

test "no process is listed as unreadable if the update has no existing file" with scenarios {
  in_workshop(() => {
    io.remove_tree("/proc/1")
    deny("/proc/40/task/40/maps")
    (update, options) = ("codes.db\n+ new\n/srv\n", each("", "--pid 40", "--skip-unreadable"))
    plan = run_command("- {options}", input: update).stdout
    expect plan.ends_with("\n1 ready, 2 blocked\n") and not plan.contains("examined")
    expect run_command("- {options}", input: "{update}/srv/notice.txt").stdout.contains("examined")
    expect run_command("- {options} --pid 41", input: update) == refusal("there's no process 41")
  })
}

type Disturbance = append | rewrite | replace | remove | relink | swap_folder | nothing

test "a file is only ready if its path led to it, unchanged, all through the scan" with scenarios {
  disturbance = each(Disturbance.all)
  in_workshop(() => {
    write("/srv/logs/today", "old")
    write("/srv/spare/today", "old")
    file_details.make_symlink("/srv/logs/today", "/srv/log")
    update = "/srv/notice.txt\n[logs]\n/srv/log\n/srv/pump.idx"
    options = each("", "--skip-unreadable")
    plan = plan_during(update, options, "/proc/locks", () => match disturbance {
      :append => io.append_lines("/srv/logs/today", "new\n")
      :rewrite => io.open_to_write("/srv/logs/today").write_at(0, "new")
      :replace => io.rename("/srv/spare/today", "/srv/logs/today")
      :remove => io.remove("/srv/logs/today")
      :relink => {
        io.remove("/srv/log")
        file_details.make_symlink("/srv/spare/today", "/srv/log")
      }
      :swap_folder => {
        io.rename("/srv/logs", "/srv/old_logs")
        io.rename("/srv/spare", "/srv/logs")
      }
      :nothing => {}
    }).stdout

    if disturbance == :nothing {
      expect plan.ends_with("\n3 ready, 0 blocked\n")
    } else {
      expect plan.contains("blocked  check first  /srv/log\n")
      expect plan.contains("- it was changed or replaced during the scan\n")
      expect plan.ends_with("\n1 ready, 2 blocked\n") and not plan.contains("examined")
    }
  })
}
