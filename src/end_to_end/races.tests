// Commands that run at the same time.
import tasks
import server/scenarios { CommandResult, check_concurrent, run_command }
import ../main { printed, with_machine }
import ./stores {
  OldRecordCommand, looks, remedy_commands, retyped_step, with_old_record, with_steps_deleted,
  with_stuck_records,
}

test "two commands at once act as if one ran after the other" with scenarios {
  set_time_limit(120s)
  first = each(OldRecordCommand.all)
  second = each(OldRecordCommand.all)
  with_old_record(() => check_concurrent(first.arguments, second.arguments, reads: looks))
}

test "a conversion and its reconversion at once act as if in turn" with scenarios {
  (first, second) = each((3, 4), (4, 3))
  step = "convert depth cm m"
  with_old_record(() => {
    check_concurrent("add-step {first} {step}", "add-step {second} {step}", reads: looks)
  })
}

test "a remedy's command and another at once act as if one ran after the other" with scenarios {
  set_time_limit(120s)
  first = each(remedy_commands)
  second = each("add-remedy 1 null 1", "withdraw-step 1", "read mill", "values depth")
  with_stuck_records(() => check_concurrent(first, second, reads: looks))
}

test "making steps.json with --lost and another command at once act as if in turn" with scenarios {
  set_time_limit(120s)
  other = each("add-step 1 remove depth --lost", "add-step 1 remove depth", "init", "read barn")
  (first, second) = each((retyped_step, other), (other, retyped_step))
  with_steps_deleted(() => check_concurrent(first, second, reads: looks))
}

test "a slow init never empties the steps that another run has registered" with scenarios {
  with_machine(() => {
    replies = simulate(only: [], () => tasks.map_index(3, index => {
      expect run_command("init") == CommandResult {}
      run_command("add-step 1 remove field{index}")
    }))

    winner = replies.find_where(reply => reply.exit_code == 0) else panic("nobody registered one")
    expect replies.map(reply => reply.exit_code).sorted() == [0, 1, 1]
    expect run_command("steps") == printed("1: remove field{winner}\n")
  })
}
