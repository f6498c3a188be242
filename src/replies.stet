// What a command prints, and the code that it exits with.
//
// A name or a value may have a control character in it, which is shown in one of three ways:
// - Records, values and the reply to a remedy's command keep it, since their JSON is for reuse.
// - Lines about steps and the lines of `list` mask it as U+FFFD, since standard output has no
//   escapes. So do the schema's refusals and the warning, to show a step just as `steps` does.
// - Any other error spells it out, as in `\x0a`, which is how standard error escapes it.
import printf
import system
import ./schema { Refusal, Schema, StepNumber, describe_remedy }
import ./steps { Step }
import ./store { Problem, Registration, Store }

pub table Exit | code: u8 {
  success      | 0
  refused      | 1
  bad_input    | 2
  misfit       | 3
  storage      | 4
}

pub data Reply { output: Text, warning: Text? = none, exit: Exit = :success }

// What's said in place of a reply, when a command fails.
pub data Complaint { exit: Exit, message: Text }

pub fn for_registration(number: StepNumber, step: Step, registration: Registration) -> Reply {
  registered = masked_line("registered step {number}: {step}")
  match registration {
    :added => Reply { output: registered }
    :added_in_vain => Reply {
      output: registered,
      warning: masked(
        "step {number} finds no {step.field} to work on in any record. "
          + "If that's misspelled, run withdraw-step {number} before a record is read"
      ),
    }
    :already_there => Reply { output: masked_line("step {number} was already registered: {step}") }
  }
}

// Goes on past a record that can't be read, and ends with the gravest exit code.
pub fn for_list(surveys: Store) -> Reply {
  var reply = Reply { output: "" }
  for id in surveys.ids() {
    line = match surveys.status(id) {
      :readable(version) => "{id} is at version {version} of {surveys.schema.latest()}"
      :unreadable(problem) => {
        if exit_for(problem).code > reply.exit.code { reply.exit = exit_for(problem) }
        "{problem}"
      }
    }

    reply.output.add(masked_line(line))
  }

  reply
}

pub fn for_steps(registered: Schema) -> Reply {
  var output = ""
  for index, step in registered.steps {
    output.add(masked_line("{index + 1}: {step}"))
    for remedy in registered.remedies_for(index + 1).pairs {
      output.add(masked_line("  {describe_remedy(remedy)}"))
    }
  }

  Reply { output }
}

pub fn for_refusal(refusal: Refusal) -> Complaint {
  Complaint { exit: :refused, message: masked("{refusal}") }
}

pub fn for_problem(problem: Problem) -> Complaint {
  Complaint { exit: exit_for(problem), message: "{problem}" }
}

fn exit_for(problem: Problem) -> Exit {
  match problem {
    :not_a_store(_) | :no_record(_) | :unknown_version(_, _, _) => :refused
    :stuck(_, _, _, _) | :too_large(_, _) | :too_deep(_, _) => :misfit
    :steps_missing(_) | :inaccessible(_) | :damaged(_, _) => :storage
  }
}

pub fn error_line(message: Str) -> LogLine { "surveys: {spelled_out(message)}" }
pub fn warning_line(warning: Str) -> LogLine { "surveys: warning: {spelled_out(warning)}" }

fn masked(text: Str) -> Text { printf.replace_control_chars(text) }
fn masked_line(text: Str) -> Text { "{masked(text)}\n" }
fn spelled_out(text: Str) -> LogLine { system.unquoted_line(text) }
