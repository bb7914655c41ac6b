// Words what was found. Every value and every line of output is masked on its way through here.
import shlex
import system
import ./launch { Launch, Setting, bound_text }
import ./secrets { Secrets }

pub data Report { working: Launch, failing: Launch, secrets: Secrets }

pub fn Report.differences(self, settings: [Setting]) -> Text {
  entries = settings.map(setting => @difference(setting))
  "The launches have {settings.size.with_noun("difference", "differences")}.\n{entries.join("")}"
}

fn Report.difference(self, setting: Setting) -> Text {
  "\n  {title(setting)}\n"
    + "    working:  {@value(@working, setting)}\n"
    + "    failing:  {@value(@failing, setting)}\n"
}

pub fn title(setting: Setting) -> Text {
  match setting {
    :variable(name) => "variable {printable(name)}"
    :limit(resource) => "limit {resource.name} ({resource.label.lower_ascii()})"
    :umask => "umask"
    :signal(_) => "signal {setting.name()}"
  }
}

fn Report.value(self, from: Launch, setting: Setting) -> Text {
  match setting {
    :variable(name) => {
      value = from.variables.get(name) else return "(unset)"
      printable(shlex.quote(@secrets.mask_variable(name, value)))
    }
    :limit(resource) => {
      limit = from.limit(resource)
      "soft {bound_text(limit.soft)}, hard {bound_text(limit.hard)}"
    }
    :umask => from.umask.to_radix(8, 4)
    :signal(signal) => if from.ignored.has(signal) { "ignored" } else { "not ignored" }
  }
}

// Keeps a value on one line, and keeps it from steering the terminal.
fn printable(text: Str) -> Text { "{system.unquoted_line(text)}" }
