// The working and the failing launch, and what trials make of them: narrow's mixtures of the two,
// and fix's changes to the failing one.
import error
import ./launch { Launch, Limit, Resource, Setting }
import ./lists

pub data Launches { working: Launch, failing: Launch }

pub fn Launches.differences(self) -> List<Setting> { launch.differences(@working, @failing) }

// The launches as a search takes them, with the same PWD in both. Every trial has the same folder,
// so which one a capture was made in is no difference.
pub fn Launches.as_tried(take self) -> Launches {
  Launches { working: (take @working).in_folder("."), failing: (take @failing).in_folder(".") }
}

// Returns the launches without the differences that have these names, which the failing one then
// has as the working one does.
pub fn Launches.holding(self, names: [Text]) -> Launches {
  claim succeeds == every name in names {
    any setting: Setting {
      setting.name() == name and not @working.agrees_with(@failing, setting)
    }
  }

  claim if succeeds {
    identical(result.working, @working) and every setting: Setting {
      from = if names.has(setting.name()) { @working } else { @failing }
      result.failing.agrees_with(from, setting)
    }
  }

  differences = @differences()
  for name in names {
    if not differences.any(setting => setting.name() == name) {
      fail error.other("--hold: the launches have no difference named {name}")
    }
  }

  held = differences.filter(setting => names.has(setting.name()))
  Launches { working: @working, failing: launch.mix(@failing, @working, held) }
}

// Says whether `under` is the working launch, with just `mixture` taken from the failing one.
pub spec fn Launches.is_mixed_as(self, under: Launch, mixture: [Setting]) -> Bool {
  every setting: Setting {
    under.agrees_with(if mixture.has(setting) { @failing } else { @working }, setting)
  }
}

pub fn Launches.mixed(self, mixture: [Setting]) -> Launch {
  claim @is_mixed_as(result, mixture)

  launch.mix(@working, @failing, mixture)
}

// What a fix may do to the failing launch. A change only says what to take from the working launch,
// so it has no way to bring in a value of its own.
pub type Change =
  | whole(Setting)
  | in_front(name: Text, chosen: Set<Text>)  // some entries of a list
  | soft_bound(Resource)

pub fn Change.setting(self) -> Setting {
  match self {
    :whole(setting) => setting
    :in_front(name, _) => :variable(name)
    :soft_bound(resource) => :limit(resource)
  }
}

// The entries of a list's working value, in order, without empty or repeated ones.
pub fn Launches.entries(self, name: Str) -> List<Text> {
  claim every entry in result {
    entry != "" and @working.variables.get(name) is some(value) and value.parts(':').has(entry)
  }

  value = @working.variables.get(name) else return []
  var entries = Set<Text>()
  for entry in value.split(':') {
    if not entry.is_empty() { entries.add(entry) }
  }

  entries.keys()
}

// What goes in front of a list.
pub fn Launches.front(self, name: Str, chosen: Set<Text>) -> Text {
  // It brings in no entry that the working value lacks, and no empty one, which would stand for
  // the current folder.
  claim result == "" or every entry in result.parts(':') {
    entry != "" and @working.variables.get(name) is some(value) and value.parts(':').has(entry)
  }

  entries = @entries(name).filter(entry => chosen.has(entry))
  proof lists.splits_back(entries, ':')
  entries.join(":")
}

// The working soft bound, as far as the failing hard bound allows.
pub fn Launches.capped_soft_bound(self, resource: Resource) -> u64 {
  min(@working.limit(resource).soft, @failing.limit(resource).hard)
}

// Says whether `under` has the setting of `change` as that change makes it.
pub spec fn Launches.has_made(self, under: Launch, change: Change) -> Bool {
  match change {
    :whole(setting) => under.agrees_with(@working, setting)
    :in_front(name, chosen) => {
      own = @failing.variables.get(name) else ""
      if not (@front(name, chosen) returns _) { return false }
      front = @front(name, chosen)
      if front == "" {
        under.agrees_with(@failing, :variable(name))
      } else {
        under.variables.get(name) is some(value)
          and if own == "" { value == front } else { value == front + ":" + own }
      }
    }
    :soft_bound(resource) => {
      limit = under.limit(resource)
      limit.hard == @failing.limit(resource).hard
        and limit.soft == min(@working.limit(resource).soft, limit.hard)
    }
  }
}

// Says whether `under` is the failing launch with these changes and no others.
pub spec fn Launches.is_changed_as(self, under: Launch, changes: [Change]) -> Bool {
  every setting: Setting {
    if changes.any(change => change.setting() == setting) {
      any change in changes { change.setting() == setting and @has_made(under, change) }
    } else {
      under.agrees_with(@failing, setting)
    }
  }
}

pub fn Launches.changed(self, changes: [Change]) -> Launch {
  claim @is_changed_as(result, changes)

  // Each bound is one that a capture has for that limit.
  claim every resource: Resource {
    (working, failing) = (@working.limit(resource), @failing.limit(resource))
    limit = result.limit(resource)
    (limit.hard == working.hard or limit.hard == failing.hard)
      and (limit.soft == working.soft or limit.soft == failing.soft or limit.soft == failing.hard)
  }

  var under = copy @failing
  for change in changes { @make(edit under, change) }
  under
}

fn Launches.make(self, edit under: Launch, change: Change) {
  claim @has_made(under, change)
  claim every other: Setting {
    other == change.setting() or under.agrees_with(old under, other)
  }

  match change {
    :whole(setting) => under.take_setting(@working, setting)
    :in_front(name, chosen) => {
      front = @front(name, chosen)
      if front.is_empty() { return under.take_setting(@failing, :variable(name)) }
      own = @failing.variables.get(name) else ""
      under.variables[name] = if own.is_empty() { front } else { "{front}:{own}" }
    }
    :soft_bound(resource) => {
      hard = @failing.limit(resource).hard
      under.limits[Int(resource)] = Limit { soft: @capped_soft_bound(resource), hard }
    }
  }
}
