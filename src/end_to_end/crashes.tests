// Commands that are cut off by a kill, a power cut or a failing disk.
import io
import tasks
import server/scenarios {
  check_all_or_nothing, main_host, power_loss, run_command, start_command, wait,
}
import ../main {
  add_steps, failed, printed, record, records_folder, save, steps_file, stored, with_machine,
  with_store,
}
import ./stores {
  OldRecordCommand, looks, remedy_commands, retyped_step, with_old_record, with_steps_deleted,
  with_stuck_records,
}

test "whatever fails, a command happens completely or not at all" with scenarios {
  set_time_limit(120s)
  command: OldRecordCommand = each(:read, :save_over, :save_new, :add_step, :withdraw_step)
  with_old_record(() => check_all_or_nothing(command.arguments, reads: looks))
}

test "whatever fails, a remedy is added, withdrawn or used completely or not at all"
    with scenarios {
  set_time_limit(120s)
  command = each(remedy_commands + ["read mill", "withdraw-step 1"])
  with_stuck_records(() => check_all_or_nothing(command, reads: looks))
}

test "whatever fails in init, running it again makes a store" with scenarios {
  with_machine(() => check_all_or_nothing("init", reads: ["list"]))
}

test "whatever fails, --lost makes a whole steps.json or none" with scenarios {
  with_steps_deleted(() => check_all_or_nothing(retyped_step))
}

test "whatever fails while three runs read a record, its depth is converted once" with scenarios {
  upgraded = record(2, `{"depth":10.16}`)
  with_old_record(() => {
    for reader in simulate(() => tasks.map_index(3, _ => run_command("read mill"))) {
      if reader.exit_code == 0 { expect reader.stdout == upgraded }
    }

    expect stored("mill") == record(0, `{"depth":4}`) or stored("mill") == upgraded
    expect run_command("read mill") == printed(upgraded)
  })
}

test "whatever fails while three runs read a record, a nested value is in just one place"
    with scenarios {
  flat = `{"depth":4,"type":"wool"}`
  upgraded = record(2, `{"loft":{"depth":4,"type":"wool"}}`)
  with_store(() => {
    save("mill", 0, flat)
    add_steps(["nest depth loft depth", "nest type loft type"])
    for reader in simulate(() => tasks.map_index(3, _ => run_command("read mill"))) {
      if reader.exit_code == 0 { expect reader.stdout == upgraded }
    }

    power_loss()
    expect stored("mill") == record(0, flat) or stored("mill") == upgraded
    expect run_command("read mill") == printed(upgraded)
  })
}

test "a remedy's command that was cut off can be retried, and then outlasts a power cut"
    with scenarios {
  set_time_limit(120s)
  (command, remedies) =
    each((remedy_commands[0], "  takes true as 4\n  takes null as 0\n"), (remedy_commands[1], ""))
  with_stuck_records(() => {
    _ = simulate(() => run_command(command))
    _ = run_command(command)
    power_loss()
    expect run_command("steps") == printed("1: convert depth from inch to mm\n{remedies}")
  })
}

test "a record never outlasts a step whose registration was cut off" with scenarios {
  with_old_record(() => {
    _ = simulate(() => run_command("add-step 3 convert depth cm m"))
    reader = run_command("read mill")
    expect reader.exit_code == 0
    power_loss()
    expect run_command("read mill") == reader
  })
}

test "a saved record never outlasts a step whose registration was cut off" with scenarios {
  with_old_record(() => {
    _ = simulate(() => run_command("add-step 3 convert depth cm m"))
    newest = record(3, `{"depth":0.5}`)
    reply = run_command("save barn", input: newest)
    power_loss()
    if run_command("steps").stdout.contains("3: ") {
      expect reply == printed("saved barn at version 3\n")
      expect run_command("read barn") == printed(newest)
    } else {
      expect reply == failed(1, "barn is at version 3, but the store's latest version is 2")
      expect stored("barn") is none
    }
  })
}

test "a record never comes back at the version of a withdrawn step" with scenarios {
  with_old_record(() => {
    expect run_command("read mill").exit_code == 0
    _ = simulate(() => run_command("save mill new.json"))
    _ = run_command("withdraw-step 2")
    power_loss()
    expect run_command("read mill").exit_code == 0
  })
}

// Someone whose command was cut off will look at the store, and take what they see as saved.
test "what a command shows after one that was cut off outlasts a power cut" with scenarios {
  set_time_limit(120s)
  (cut_off, look) = each(
    (OldRecordCommand.add_step, "steps"),
    (OldRecordCommand.withdraw_step, "steps"),
    (OldRecordCommand.save_over, "inspect mill"),
    (OldRecordCommand.save_over, "read mill"),
    (OldRecordCommand.save_new, "list"),
    (OldRecordCommand.read, "inspect mill"),
  )
  with_old_record(() => {
    _ = simulate(() => run_command(cut_off.arguments))
    shown = run_command(look)
    power_loss()
    expect run_command(look) == shown
  })
}

test "an init that waited for another, which was cut off, leaves a lasting store" with scenarios {
  with_machine(() => {
    // This plays the other init, which is killed between its rename and its last sync.
    waiting = main_host().run_function(() => {
      io.make_folders(records_folder)
      _lock = io.lock("survey-store/")
      second = start_command("init")
      wait(1s)
      io.save(steps_file, `{"steps":[]}`, durable: false)
      io.sync(steps_file)
      second
    })

    expect waiting.wait_for_exit(1s) == 0
    power_loss()
    expect run_command("steps") == printed("")
  })
}

test "a store can be looked at on a disk that can't sync a folder" with scenarios {
  with_old_record(() => {
    main_host().edit_disk((edit disk) => disk.can_sync_folders = false)
    expect run_command("inspect mill") == printed(record(0, `{"depth":4}`))
  })
}
